// Which requests wait for which, and for how long.
import keys
import sql
import tasks
import server/scenarios { TestClient, anonymous }
import ./helpers {
  Shop, add_account, add_name, admin, body_for, new_shop, test_keys, while_books_are_held,
  while_held, with_server, with_shop,
}

with scenarios
with Keys, keys.KeyChecks = test_keys()

// ## Waiting for a long change

fn Shop.patient(self) -> Shop {
  Shop { clerk: @clerk.with_timeout(10m), accountant: @accountant.with_timeout(10m) }
}

// Runs the scene while this many purchases wait their turn. None of them may be lost.
fn while_clerks_wait(shop: Shop, count: Size, scene: fn()) {
  while_books_are_held(50s, () => {
    _ = tasks.map_index(count + 1, task => {
      if task < count {
        expect shop.patient().buy("2027-01-07", 1, "1").status() == 201
      } else {
        _ = tasks.sleep(1s)
        scene()
      }
    })
  })
}

test "closing a month waits for a change that takes 40 s" {
  with_shop(shop => while_books_are_held(40s, () => {
    expect shop.close("2027-01").status() == 200
  }))
}

test "each kind of change to the books waits for as long as another may take" {
  with_shop(hasty => {
    shop = hasty.patient()
    _ = shop.buy("2027-01-05", 10, "20")
    for _ in 0..2 { _ = shop.sell("2027-01-06", 1, "5") }
    while_books_are_held(295s, () => {
      statuses = tasks.map_index(6, kind => match kind {
        0 => shop.buy("2027-01-07", 1, "3").status()
        1 => shop.sell("2027-01-07", 4, "20").status()
        2 => shop.take_back(2, "2027-01-07", 1).status()
        3 => shop.void(3).status()
        4 => shop.amend(2, `"amount":6`).status()
        else => shop.close("2027-01").status()
      })

      expect statuses == [201, 201, 201, 200, 200, 200]
    })

    expect shop.totals() == "23.00 8.00 15.00"
  })
}

test "the accountant reads a month while 20 clerks wait their turn" {
  with_shop(shop => while_clerks_wait(shop, 20, () => {
    expect shop.accountant.get("/months/2027-01").status() == 200
  }))
}

test "nothing but a change to the books waits for one, however many do" {
  set_time_limit(5m)
  count = each(1, 16, 40, 600)  // The server runs 512 ordinary requests at once.
  with_shop(shop => {
    _ = shop.buy("2027-01-05", 10, "20")
    while_clerks_wait(shop, count, () => {
      began = Clock.monotonic()
      paths = """
        /months /months/2027-01 /months/2027-01/margins /corrections /products /customers /entries
        /entries/1 /entries/1/amendments /stock /products/1/stock /products/1/lots
        """
      for path in paths.words() { expect shop.accountant.get(path).status() == 200 }
      for path in ["/products", "/customers"] {
        expect shop.clerk.post(path, `{"name":"New"}`).status() == 201
      }

      expect add_account("bo", "clerk").get("/products").status() == 200
      expect Clock.monotonic() - began < 1s
    })
  })
}

test "a rename doesn't wait for a long change, even to its own product and customer" {
  with_shop(shop => {
    _ = shop.buy("2027-01-05", 10, "20")

    // This holds up a sale after it has saved its entry.
    while_held("lock lot in share mode", 60s, () => tasks.each_index(2, task => {
      if task == 0 {
        expect shop.patient().sell("2027-01-06", 1, "5").status() == 201
      } else {
        _ = tasks.sleep(1s)
        hasty = Shop { ..shop, clerk: shop.clerk.with_timeout(1s) }
        for kind in ["customer", "product"] {
          expect hasty.rename(kind, 1, "New").end is :status(200)
        }
      }
    }))

    expect shop.totals() == "20.00 2.00 18.00" and shop.names_in("2027-01") == "New"
  })
}

test "a new product doesn't wait for the customers, nor a new customer for the products" {
  (kind, lock): (Str, sql.Statement) = if each(true, false) {
    ("product", "lock customer")
  } else {
    ("customer", "lock product")
  }

  with_server(() => {
    clerk = add_account("cy", "clerk").with_timeout(1s)
    while_held(lock, 70s, () => { expect add_name(clerk, kind, "New").end is :status(201) })
  })
}

test "neither a stranger nor a body that's slow to arrive gets a place in the queue" {
  with_shop(shop => {
    began = Clock.monotonic()
    slow = Shop { ..shop, clerk: shop.clerk.with_slow_body(40s) }
    _ = tasks.map_index(9, task => {
      if task < 8 {
        expect slow.buy("2027-01-05", 1, "1").status() == 201
      } else {
        _ = tasks.sleep(10s)
        expect shop.buy("2027-01-05", 1, "1").status() == 201
        expect Clock.monotonic() - began < 11s
      }
    })

    while_clerks_wait(shop, 8, () => {
      expect anonymous().with_timeout(1s).post("/purchases", "").status() == 401
    })
  })
}

test "a change is saved though its token is replaced while it waits" {
  with_shop(shop => {
    while_clerks_wait(shop, 6, () => {
      expect admin().post("/accounts/2/token", "").status() == 201
    })

    expect shop.totals() == "6.00 0.00 6.00"
  })
}

// ## Time limits

test "a purchase and a closing wait 4 minutes for the books, and a new product doesn't" {
  with_shop(shop => while_books_are_held(4m, () => {
    statuses = tasks.map_index(3, kind => match kind {
      0 => shop.patient().buy("2027-01-07", 1, "3").status()
      1 => shop.patient().close("2027-01").status()
      else => {
        _ = tasks.sleep(1m)
        shop.clerk.with_timeout(1s).post("/products", `{"name":"Tea"}`).status()
      }
    })

    expect statuses == [201, 200, 201]
  }))
}

test "a change gives up after 5 minutes, wherever it is in the queue" {
  with_shop(shop => {
    while_books_are_held(6m, () => tasks.each_index(6, _ => {
      began = Clock.monotonic()
      expect shop.patient().buy("2027-01-07", 1, "3").status() == 503
      expect 295s < Clock.monotonic() - began < 305s
    }))

    expect shop.totals() == "0.00 0.00 0.00"
  })
}

fn expect_to_time_out(client: TestClient, method: Str, path: Str, body: Str = "") {
  began = Clock.monotonic()
  expect client.with_timeout(10m).call(method, path, body).status() is 503 | 504
  expect 29s < Clock.monotonic() - began < 35s
}

test "while customers and postings are locked, what needs them fails after 30 s" {
  with_server(() => {
    shop = new_shop()
    reads = ["/months/2026-12", "/corrections", "/customers"]
    while_held("lock customer, posting", 70s, () => tasks.each_index(4, task => {
      if task < 3 {
        return expect_to_time_out(shop.accountant, "GET", reads[task])
      }

      expect_to_time_out(shop.clerk, "POST", "/customers", `{"name":"Deli"}`)
    }))

    for path in reads { expect shop.accountant.get(path).status() == 200 }
    expect shop.clerk.get("/customers").int_at("items.size") == 0
  })
}

// This finds the routes itself, so it covers any that are added.
test "every request but a change to the books has 30 s, counting the check of its token" {
  set_time_limit(5m)
  token_check = each(0s, 20s, 60s)
  exempt =
    "/purchases /sales /returns /entries/:id/void /entries/:id/amend /months/:month/close /healthz"
  with_shop(shop => {
    routes = scenarios.served_routes().filter(((_, pattern)) => not exempt.words().has(pattern))
    expect routes.size >= 15
    for (method, pattern) in routes {
      path = pattern.replace(":id", "9").replace(":month", "2027-01")
      (client, body, lock): (TestClient, Str, sql.Statement) = if path.starts_with("/accounts") {
        (admin(), body_for(pattern), "lock account")
      } else if method == "GET" {
        (shop.accountant, "", "lock books, product, customer, entry, posting")
      } else {
        (shop.clerk, `{"name":"New"}`, "lock product, customer")
      }

      while_held(lock, 70s, () => {
        if path.starts_with("/accounts") { return expect_to_time_out(client, method, path, body) }
        while_held(
          "lock account",
          token_check,
          () => expect_to_time_out(client, method, path, body),
        )
      })
    }
  })
}
