// A write that's sent again under its idempotency key.
import keys
import server/scenarios { kill, start }
import ./helpers {
  Sample, Shop, add_account, add_name, all_rows, expect_conflict, expect_taken, for_each_route,
  new_shop, test_keys, with_last_year, with_one_sale, with_server, with_shop, with_typo,
}
import ./older_databases { books_with_an_early_date, older_key, with_older_database }

with scenarios
with Keys, keys.KeyChecks = test_keys()

// ## Soon afterward

test "a sale that's sent again under its key is recorded once, whatever fails" {
  set_time_limit(5m)
  with_shop(shop => {
    _ = shop.buy("2027-01-05", 10, "20")
    keyed = shop.keyed()
    _ = simulate(() => keyed.sell("2027-01-06", 1, "5"))
    expect keyed.sell("2027-01-06", 1, "5").status() == 201
    expect shop.totals() == "20.00 2.00 18.00"
  })
}

test "an amendment is saved whole, with its record, or not at all, whatever fails" {
  set_time_limit(5m)
  with_shop(shop => {
    _ = shop.buy("2026-11-02", 10, "100")
    _ = shop.sell("2026-11-10", 4, "80")
    _ = shop.take_back(2, "2026-11-12", 1)
    keyed = shop.keyed()
    _ = simulate(() => keyed.amend(2, `"units":5`))
    expect keyed.amend(2, `"units":5`).int_at("corrections") == 2
    expect shop.record_of(2) == [`{"units":4} {"units":5}`]
    expect shop.margins("2026-11") == "1 64.00 40.00 24.00 0.00 2"
  })
}

test "a name that's sent again under its key is added once, whatever fails" {
  set_time_limit(5m)
  with_server(() => {
    clerk = add_account("cy", "clerk")
    keyed = clerk.with_header("idempotency-key", "k")
    _ = simulate(() => add_name(keyed, "customer", "Deli"))
    id = add_name(keyed, "customer", "Deli").int_at("id")
    expect_taken(add_name(clerk, "customer", "deli"), "customer {id}")
    expect clerk.get("/customers").int_at("items.size") == 1
  })
}

test "a rename is saved with its key, or not at all, whatever fails" {
  set_time_limit(5m)
  with_shop(shop => {
    keyed = shop.keyed()
    _ = simulate(() => keyed.rename("customer", 1, "Bar"))
    expect keyed.rename("customer", 1, "Bar").status() == 200
    expect_taken(add_name(shop.clerk, "customer", "bar"), "customer 1")
    expect add_name(shop.clerk, "customer", "deli").status() == 201
  })
}

test "a rename's retry undoes no later one, even if it changed nothing" {
  name = each("Sea salt", "Salt")
  with_typo(shop => {
    keyed = shop.keyed()
    first = keyed.rename("product", 2, name)
    expect first.status() == 200 and shop.rename("product", 2, "Rock salt").status() == 200
    expect keyed.rename("product", 2, name).body == first.body
    expect shop.names_of("product") == "1 Rice, 2 Rock salt"
  })
}

test "a refusal doesn't use up a key" {
  with_one_sale(shop => {
    keyed = shop.keyed()
    expect_conflict(keyed.sell("2026-02-20", 8, "160.00"), "out_of_stock")
    _ = shop.buy("2026-02-15", 5, "60.00")

    sale = keyed.sell("2026-02-20", 8, "160.00")
    expect sale.status() == 201 and sale.json_at("cost") == "84.00"
    again = keyed.sell("2026-02-20", 8, "160.00")
    expect again.status() == 201 and again.body == sale.body
    expect shop.rice_on_hand() == "3 36.00"
  })
}

test "two clerks who use one key each get their own reply" {
  with_one_sale(shop => {
    clerks = [shop.keyed(), Shop { ..shop, clerk: add_account("bo", "clerk") }.keyed()]
    firsts = clerks.map(clerk => clerk.buy("2026-03-03", 5, "20.00"))
    for at, clerk in clerks {
      expect firsts[at].status() == 201 and firsts[at].int_at("id") == 3 + at
      again = clerk.buy("2026-03-03", 5, "20.00")
      expect again.status() == 201 and again.body == firsts[at].body
    }

    expect shop.clerk.get("/products/1/stock").json_at("purchased") == "140.00"
  })
}

// ## Days later

test "a purchase that's retried 3 or 29 days later is recorded once" {
  with_last_year(shop => {
    keyed = shop.keyed()
    expect keyed.buy("2026-03-05", 6, "18").int_at("id") == 4
    for days in [3, 26] {
      scenarios.wait(scenarios.day * days)
      again = keyed.buy("2026-03-05", 6, "18")
      expect again.status() == 201 and again.int_at("id") == 4
      kill()
      start([])
    }

    expect_conflict(keyed.buy("2026-03-05", 7, "18"), "key_reused")
    expect shop.clerk.get("/products/1/stock").json_at("purchased") == "118.00"
  })
}

// A request for a token ignores its key, since no token is stored.
test "every write's key is answered for 30 days as on its first, and is then free" {
  set_time_limit(5m)
  for_each_route((_, route, good) => {
    if good.method == "GET" or route == "POST /accounts/:id/token" { return }

    keyed = Sample { ..good, client: good.client.with_header("idempotency-key", "k") }
    first = keyed.send()
    expect first.status() is 200 | 201
    saved = all_rows()

    // Expired keys are swept each hour.
    for gap in [0s, 23h, scenarios.day * 10, scenarios.day * 18 + 20h - 1m] {
      scenarios.move_clock(gap)
      scenarios.wait(75m)
      again = keyed.send()
      expect again.status() == first.status() and again.body == first.body
      expect_conflict(Sample { ..keyed, body: "{good.body} " }.send(), "key_reused")
      expect all_rows() == saved
    }

    scenarios.move_clock(2m)
    expect Sample { ..keyed, body: "[]" }.send().status() == 400
  })
}

test "a key that's used again once it has expired has another 30 days" {
  with_shop(shop => {
    keyed = shop.keyed()
    for id in 1..=2 {
      expect keyed.buy("2027-01-05", 1, "1").int_at("id") == id
      scenarios.move_clock(scenarios.day * 30 - 1m)
      expect keyed.buy("2027-01-05", 1, "1").int_at("id") == id
      scenarios.move_clock(2m)
    }
  })
}

test "a key that an older build saved gets its first reply, even to what's now refused" {
  with_older_database(:before_early_dates, [books_with_an_early_date, older_key], () => {
    shop = new_shop()
    keyed = shop.keyed()
    for gap in [0s, 22h] {
      scenarios.wait(gap)
      again = keyed.buy("0026-12-20", 4, "200")
      expect again.status() == 201 and again.int_at("id") == 4
    }

    expect_conflict(keyed.buy("2026-12-20", 4, "200"), "key_reused")
    expect shop.totals() == "320.00 200.00 120.00"
  })
}
