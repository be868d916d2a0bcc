// What a route takes in its body and its query string, and what it refuses there.
import keys
import server/scenarios { anonymous }
import ./helpers {
  Sample, admin, body_for, expect_bad, fields, for_each_route, test_keys, with_last_year,
  with_one_sale,
}

with scenarios
with Keys, keys.KeyChecks = test_keys()

// ## Bodies

test "a void takes no fields" {
  with_last_year(shop => {
    expect_bad(shop.clerk.post("/entries/2/void", `{"units": 1}`), "units")
    for body in ["not json", "[]", "null"] {
      expect shop.clerk.post("/entries/2/void", body).status() == 400
    }

    expect shop.cost_of(2) == "40.00" and shop.explanations("").is_empty()
    expect shop.accountant.post("/entries/2/void", `{"units": 1}`).status() == 403

    voided = shop.clerk.post("/entries/2/void", `{}`)
    expect voided.status() == 200 and voided.int_at("corrections") == 1
    expect shop.void(3).status() == 200
  })
}

test "a closing takes no fields, and nor does a request for a token" {
  with_last_year(shop => {
    expect_bad(shop.accountant.post("/months/2026-02/close", `{"dry_run": true}`), "dry_run")
    expect shop.closed_through() == "null"
    expect_bad(admin().post("/accounts/2/token", `{"role": "admin"}`), "role")
    expect shop.clerk.get("/products").status() == 200
  })
}

test "a write takes no fields but its own, and no body that isn't an object" {
  set_time_limit(5m)
  for_each_route((_, _, good) => {
    if good.method == "GET" { return }

    rest = if good.body == `{}` { "}" } else { ",{good.body[1..]}" }
    for name in ["units", "note", "role", "dry_run", "id", "Name"] {
      // An amendment takes units, though its sample has none.
      if good.body.contains(name) or (name == "units" and good.path.ends_with("/amend")) {
        continue
      }

      for value in ["1", "null", `{}`] {
        expect_bad(Sample { ..good, body: "\{\"{name}\":{value}{rest}" }.refusal(), name)
      }
    }

    for body in [
      "units=1",
      " ",
      "[]",
      "null",
      "0",
      `""`,
      "\{",
      "[{good.body}]",
      good.body.repeat(2),
    ] {
      expect Sample { ..good, body }.refusal().status() == 400
    }

    expect good.send().status() is 200 | 201
  })
}

// ## Query parameters

test "a filter that doesn't exist is refused" {
  with_last_year(shop => {
    for (path, field) in [
      ("/stock?product_id=2", "product_id"),
      ("/stock?limit=5", "limit"),
      ("/products/1/stock?date=2026-01-01", "date"),
      ("/entries?kind=sale&customer=2", "customer"),
      ("/corrections?product_id=2", "product_id"),
      ("/months/2026-02/margins?customer_id=1", "customer_id"),
    ] {
      expect_bad(shop.accountant.get(path), field)
    }

    expect_bad(shop.clerk.post("/purchases?dry_run=1", body_for("/purchases")), "dry_run")
    expect shop.totals() == "120.00 40.00 80.00"

    listed = shop.clerk.get("/entries?kind=sale&customer_id=1&limit=5&after=")
    expect fields(listed, "size 0.id", under: "items.") == "1 2"
    expect anonymous().get("/healthz?probe=1").status() == 200
    expect anonymous().get("/stock?product_id=2").status() == 401
  })
}

// As README.md gives them.
fn parameters_of(route: Str) -> Str {
  match route {
    "GET /entries" => "limit after kind product_id customer_id from through"
    "GET /corrections" => "limit after month own_month customer_id entry_id cause_id"
    "GET /products" | "GET /customers" | "GET /products/:id/lots" => "limit after"
    "GET /entries/:id/amendments" | "GET /months/:month/margins" => "limit after"
    else => ""
  }
}

test "each route takes its own query parameters, and no others" {
  set_time_limit(5m)
  pairs = """
    limit=5 after= kind=sale product_id=1 customer_id=1 from=2026-01-01 through=2026-12-31
    month=2026-02 own_month=2026-02 entry_id=1 cause_id=1 id=2 units=1 Limit=5 limits= dry_run
    """
  for_each_route((_, route, good) => {
    (taken, others) = (parameters_of(route).words().list(), pairs.words().list())
    query = others.filter(pair => taken.has(pair.cut('=').0)).join("&")
    for at, pair in others.filter(pair => not taken.has(pair.cut('=').0)) {
      path = if at % 2 == 0 { "{good.path}?{pair}&{query}" } else { "{good.path}?{query}&{pair}" }
      expect_bad(Sample { ..good, path }.refusal(), pair.cut('=').0)
    }

    expect Sample { ..good, path: "{good.path}?{query}" }.send().status() is 200 | 201
  })
}

test "however a filter is written, it's either applied or refused" {
  with_last_year(shop => {
    for query in ["%6Bind=sale", "&&kind=sale&", "kind=%73ale"] {
      expect shop.clerk.get("/entries?{query}").int_at("items.size") == 1
    }

    for query in [
      "kind%3Dsale", "kind+=sale", "kind%5B%5D=sale", "?kind=sale", "=sale", "%FF=sale",
      "limit=5;kind=sale", "kind=&kind=sale",
    ] {
      expect shop.clerk.get("/entries?{query}").status() == 400
    }
  })
}

test "a blank filter is no filter, and a GET's body is ignored" {
  with_one_sale(shop => {
    for listed in [
      shop.clerk.get("/entries?customer_id=&kind="),
      shop.clerk.call("GET", "/entries", `{"kind": "sale"}`),
    ] {
      expect fields(listed, "size 0.id 1.id", under: "items.") == "2 1 2"
    }
  })
}

test "a page has from 1 to 500 entries, or up to 100 corrections" {
  with_one_sale(shop => {
    for path in ["/entries?limit=500", "/corrections?limit=100"] {
      expect shop.accountant.get(path).status() == 200
    }

    for path in ["/entries?limit=0", "/entries?limit=501", "/corrections?limit=101"] {
      expect_bad(shop.accountant.get(path), "limit")
    }
  })
}
