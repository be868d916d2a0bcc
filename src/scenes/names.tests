// The names of products and customers. src/names.tests has more on which names are the same.
import keys
import sql
import tasks
import server/db
import server/scenarios { anonymous, kill, start }
import server/test_db
import ../ledger { all_months }
import ./helpers {
  Shop, add_account, add_name, admin, expect_bad, expect_taken, fields, new_shop, no_truncating,
  not_unique, refusal_of, refusal_to_amend, test_keys, while_held, with_server, with_shop,
  with_typo,
}
import ./older_databases {
  books_before_amendments, books_with_look_alikes, cafe_and_clerk, older_bakeries,
  with_older_database,
}

with scenarios
with Keys, keys.KeyChecks = test_keys()

// ## Adding

test "a clerk adds a product, once" {
  with_server(() => {
    (clerk, accountant) = (add_account("cy", "clerk"), add_account("ada", "accountant"))
    expect accountant.post("/products", `{"name":"Rice"}`).status() == 403
    expect add_name(accountant, "product", "x".repeat(70_000)).status() == 403
    expect clerk.post("/products", `{"name":"Rice"}`).status() == 201
    expect clerk.post("/products", `{"name":"Rice"}`).text_at("code") == "name_taken"
    expect clerk.post("/products", `{"name":" "}`).status() == 400
    expect accountant.get("/products").json_at("items") == `[{"id":1,"name":"Rice"}]`
  })
}

test "customers are listed a page at a time" {
  with_server(() => {
    clerk = add_account("cy", "clerk")
    expect clerk.post("/customers", `{"name":"Deli"}`).status() == 201
    expect clerk.post("/customers", `{"name":"Cafe"}`).status() == 201
    expect clerk.post("/customers", `{"name":"Deli"}`).text_at("code") == "name_taken"

    first = clerk.get("/customers?limit=1")
    expect first.json_at("items") == `[{"id":1,"name":"Deli"}]`
    expect clerk.get("/customers?after={first.text_at("next")}").text_at("items.0.name") == "Cafe"
  })
}

test "a product's look-alikes are refused, but a customer or an account may have its name" {
  with_server(() => {
    clerk = add_account("cy", "clerk")
    expect add_name(clerk, "product", "Rice").int_at("id") == 1
    for name in ["Rice", "rice", "RICE", " Rice", "Rice "] {
      expect_taken(add_name(clerk, "product", name), "product 1")
    }

    expect clerk.get("/products").json_at("items") == `[{"id":1,"name":"Rice"}]`
    expect add_name(clerk, "customer", "rice").status() == 201
    for name in ["Rice", "CY", "cy"] {
      expect add_account(name, "clerk").get("/products").status() == 200
    }
  })
}

test "a name is kept as it was typed, and compared without regard to its spacing" {
  kind = each("product", "customer")
  with_server(() => {
    clerk = add_account("cy", "clerk")
    expect add_name(clerk, kind, " Corner  Deli").body == `{"id":1,"name":" Corner  Deli"}`
    expect clerk.get("/{kind}s").text_at("items.0.name") == " Corner  Deli"
    for name in ["corner deli", "Corner\tDeli", "Corner\u{a0}Deli"] {
      expect_taken(add_name(clerk, kind, name), "{kind} 1")
    }

    for name in ["CornerDeli", "Corner Deli."] {
      expect add_name(clerk, kind, name).status() == 201
    }
  })
}

test "accents count in a name, but not their encoding, nor case in any alphabet" {
  kind = each("product", "customer")
  with_server(() => {
    clerk = add_account("cy", "clerk")
    for (name, alikes) in [
      ("Caf\u{e9}", "Cafe\u{301} CAFÉ"),
      ("Cafe", "CAFE"),
      ("Берёзка", "БЕРЁЗКА"),
      ("Kır", "KIR"),
      ("Kir", "KİR"),
    ] {
      id = add_name(clerk, kind, name).int_at("id")
      for alike in alikes.words() { expect_taken(add_name(clerk, kind, alike), "{kind} {id}") }
    }

    expect_taken(add_name(clerk, kind, "KIR"), "{kind} 4")
  })
}

test "of eight look-alikes that are sent at once, one is added" {
  kind = each("product", "customer")
  with_server(() => {
    clerk = add_account("cy", "clerk")
    alikes = ["Deli", "deli", "DELI", "Deli ", " Deli", "dELI", "DeLi", "deli "]

    // This holds up the inserts, so that each request has had its chance to look first.
    while_held("lock product, customer in share mode", 5s, () => {
      replies = tasks.map(alikes, name => add_name(clerk, kind, name))
      [added] = replies.filter(reply => reply.status() == 201) else panic("one is added")
      for reply in replies.filter(reply => reply.status() != 201) {
        expect_taken(reply, "{kind} {added.int_at("id")}")
      }
    })

    expect clerk.get("/{kind}s").int_at("items.size") == 1
  })
}

test "look-alikes that were saved earlier stay apart, and no more are added" {
  with_older_database(:before_name_keys, [books_with_look_alikes], () => {
    shop = new_shop()
    sale = shop.sell("2026-12-01", 1, "15", customer: 2)
    expect sale.status() == 201 and sale.json_at("cost") == "10.00"
    expect shop.buy("2026-12-01", 1, "1", product: 2).status() == 201

    for _ in 0..2 {
      expect_taken(add_name(shop.clerk, "customer", "DELI "), "customer 1")
      expect_taken(add_name(shop.clerk, "customer", "deli"), "customer 1")
      expect_taken(add_name(shop.clerk, "product", "rice"), "product 1")

      report = shop.accountant.get("/months/2026-11/margins")
      expect report.int_at("items.size") == 2
      expect fields(report, "0.name 0.margin 1.name 1.margin", under: "items.")
        == `"Deli" 10.00 "deli" 30.00`
      expect shop.figures("2026-11") == "0.00 100.00 50.00 50.00 90.00 40.00"
      kill()
      start([])
    }
  })
}

test "the database refuses a name from an older build, which wouldn't look for its like" {
  with_server(() => {
    rule = "new_name_has_a_key"
    rice: sql.Statement = "insert into product (id, name) values (1, 'Rice')"
    expect refusal_of([rice]) == rule
    expect refusal_of([rice, "insert into name_key values ('customer', 1, 'rice')"]) == rule
    expect refusal_of([rice, "insert into name_key values ('product', 1, 'rice')"]) == "accepted"
    expect refusal_of(["insert into customer (id, name) values (1, 'Deli')"]) == rule
  })
}

// ## Renaming

test "a renamed customer keeps their one row of margins" {
  with_typo(shop => {
    renamed = shop.rename("customer", 1, "Corner Deli")
    expect renamed.status() == 200 and renamed.body == `{"id":1,"name":"Corner Deli"}`
    expect shop.names_of("customer") == "1 Corner Deli, 2 Cafe"
    expect shop.names_in("2026-12") == "Corner Deli"
    expect shop.margins("2026-12") == "1 80.00 40.00 40.00 0.00 0"

    _ = shop.sell("2026-12-11", 1, "20")
    expect shop.margins("2026-12") == "1 100.00 50.00 50.00 0.00 0"
  })
}

test "a customer can't take another's name, but can respell their own" {
  with_typo(shop => {
    expect_taken(shop.rename("customer", 1, " CAFE "), "customer 2")
    for _ in 0..2 {
      expect shop.rename("customer", 2, " CAFE ").status() == 200
      expect shop.names_of("customer") == "1 Conrer Deli, 2  CAFE "
    }
  })
}

test "a customer's old name is free at once" {
  with_typo(shop => {
    _ = shop.rename("customer", 1, "Corner Deli")
    expect_taken(add_name(shop.clerk, "customer", "corner  deli"), "customer 1")
    expect shop.rename("customer", 2, "Conrer Deli").status() == 200
    expect add_name(shop.clerk, "customer", "Cafe").status() == 201
  })
}

test "a renamed product keeps its stock, and may take a customer's name" {
  with_typo(shop => {
    renamed = shop.rename("product", 1, "Basmati rice")
    expect renamed.status() == 200 and renamed.body == `{"id":1,"name":"Basmati rice"}`
    expect shop.names_of("product") == "1 Basmati rice, 2 Salt"
    expect fields(shop.clerk.get("/products/1/stock"), "purchased cost_of_sales value_on_hand")
      == "100.00 40.00 60.00"
    expect shop.rename("product", 2, "Cafe").status() == 200
    expect shop.names_of("customer") == "1 Conrer Deli, 2 Cafe" and shop.explanations("").is_empty()
  })
}

test "a product's rename takes its new name, and frees its old one" {
  with_typo(shop => {
    expect_taken(shop.rename("product", 1, " SALT "), "product 2")
    for _ in 0..2 { expect shop.rename("product", 2, " SALT ").status() == 200 }
    expect shop.names_of("product") == "1 Rice, 2  SALT "

    expect shop.rename("product", 2, "Sea salt").status() == 200
    expect_taken(add_name(shop.clerk, "product", "sea  salt"), "product 2")
    expect add_name(shop.clerk, "product", "Salt").status() == 201
  })
}

test "a rename is refused with the lowest other id that has the name" {
  kind = each("product", "customer")
  with_server(() => {
    shop = new_shop()
    for name in ["Kır", "Kir", "Tea"] { _ = add_name(shop.clerk, kind, name) }

    // This is the same as both of the first two, which differ from each other.
    for (id, holder) in [(1, 2), (2, 1), (3, 1)] {
      expect_taken(shop.rename(kind, id, "KIR"), "{kind} {holder}")
    }
  })
}

test "an older look-alike keeps its name, and is in the way of any other spelling" {
  kind = each("product", "customer")
  with_older_database(:before_name_keys, [older_bakeries], () => {
    shop = new_shop()
    expect shop.rename(kind, 4, "bakery").body == `{"id":4,"name":"bakery"}`
    expect_taken(shop.rename(kind, 1, "bakery"), "{kind} 3")
    expect_taken(shop.rename(kind, 3, "BAKERY"), "{kind} 4")
    expect shop.rename(kind, 3, "North Bakery").status() == 200
    expect_taken(add_name(shop.clerk, kind, "Bakery"), "{kind} 4")
    expect_taken(shop.rename(kind, 3, "Bakery"), "{kind} 4")
  })
}

test "a rename that makes no sense is refused, and changes no name" {
  kind = each("product", "customer")
  with_typo(shop => {
    before = shop.names_of(kind)
    expect_bad(shop.clerk.post("/{kind}s/1/rename", `{}`), "name")
    for name in ["", " ", "é".repeat(201)] { expect_bad(shop.rename(kind, 1, name), "name") }
    expect_bad(shop.clerk.post("/{kind}s/1/rename", `{"name":"Good","id":1}`), "id")
    expect shop.rename(kind, 1, "a\u{0}").status() == 400  // Postgres can't store this character.
    for name in ["Good", "Salt", "Cafe"] { expect shop.rename(kind, 99, name).status() == 404 }
    for other in [shop.accountant, admin()] {
      expect Shop { ..shop, clerk: other }.rename(kind, 1, "Good").status() == 403
    }

    expect shop.names_of(kind) == before
    expect shop.rename(kind, 1, "é".repeat(200)).status() == 200
  })
}

test "of two renames and a new name that are alike and sent at once, one succeeds" {
  (kind, first) = (each("product", "customer"), each(0..3))
  with_shop(shop => {
    // This holds up the writes, so that each request has had its chance to look first.
    while_held("lock product, customer in share mode", 5s, () => {
      replies = tasks.map_index(3, task => {
        if task != first { _ = tasks.sleep(1s) }
        if task == 2 { return add_name(shop.clerk, kind, "market") }
        shop.rename(kind, task + 1, ["Market", "MARKET"][task])
      })

      for task, reply in replies {
        if task != first { expect_taken(reply, "{kind} {replies[first].int_at("id")}") }
      }
    })

    expect shop.names_of(kind).lower_ascii().count("market") == 1
  })
}

test "when clerks rename one customer at once, only the name that it's left with is taken" {
  with_shop(shop => {
    tried = ["North", "South", "West"]
    while_held("lock customer in share mode", 5s, () => {
      expect tasks.map(tried, name => shop.rename("customer", 1, name).status()) == [200, 200, 200]
    })

    kept = shop.clerk.get("/customers").text_at("items.0.name")
    for name in tried {
      expect add_name(shop.clerk, "customer", name.lower_ascii()).status()
        == if name == kept { 409 } else { 201 }
    }
  })
}

test "the database refuses exactly the name that another has" {
  with_shop(_ => {
    expect refusal_of(["update product set name = 'Salt' where id = 1"]) == not_unique
    expect refusal_of(["update customer set name = 'Cafe' where id = 1"]) == not_unique
  })
}

test "the database refuses a rename that its look-alikes couldn't find" {
  with_shop(_ => {
    rule = "rename_has_a_key"
    tea: sql.Statement = "update product set name = 'Tea' where id = 1"
    expect refusal_of([tea]) == rule
    expect refusal_of([tea, "insert into name_key values ('product', 1, 'tea')"]) == "accepted"

    bar: sql.Statement = "update customer set name = 'Bar' where id = 1"
    expect refusal_of([bar]) == rule
    expect refusal_of([bar, "insert into name_key values ('customer', 1, 'bar')"]) == "accepted"
  })
}

// ## The names that closed months and corrections keep

test "a rename changes no word of a closed month" {
  with_typo(shop => {
    _ = shop.amend(2, `"customer_id":2`)
    _ = shop.sell("2027-01-05", 1, "20")
    _ = shop.close("2026-12")
    december = shop.all_about("2026-12")

    expect shop.rename("customer", 1, "Corner Deli").status() == 200
    expect shop.rename("customer", 2, "Conrer Deli").status() == 200
    expect shop.rename("product", 1, "Basmati rice").status() == 200
    _ = shop.close("2027-01")
    _ = shop.rename("customer", 1, "Market")
    _ = shop.sell("2026-12-11", 1, "20")

    expect shop.all_about("2026-12") == december
    expect all_months[2..].map(month => shop.names_in(month)).join("; ")
      == "Conrer Deli, Cafe; Corner Deli; Market"
  })
}

test "a rename that's under way as a sale is amended and its month closed changes neither" {
  with_typo(shop => {
    // This holds up the rename after it has set the name.
    while_held("lock name_key in share mode", 10s, () => {
      seen = tasks.map_index(2, task => {
        if task == 0 {
          expect shop.rename("customer", 1, "Corner Deli").status() == 200
        } else {
          _ = tasks.sleep(1s)
          expect shop.amend(2, `"customer_id":2`).status() == 200
          expect shop.close("2026-12").status() == 200
        }

        shop.all_about("2026-12").join("")
      })

      expect seen[0] == seen[1] and not seen[0].contains("Corner Deli")
    })
  })
}

fn closed_names() -> Text {
  with db.Pool = db.new_pool(), db.Db = test_db.of_scene() {
    db.all<Text>("select concat_ws(' ', month, customer_id, name) from closed_name order by 1")
      .join(", ")
  }
}

test "each month that's closed keeps its own customers' names, for good" {
  with_shop(shop => {
    _ = shop.buy("2026-10-02", 10, "100")
    for (month, customer) in [("2026-10", 1), ("2026-11", 2), ("2026-12", 1), ("2027-01", 2)] {
      for _ in 0..2 { _ = shop.sell("{month}-10", 1, "20", customer) }
    }

    for month in all_months[..3] { expect shop.close(month).status() == 200 }
    expect closed_names() == "2026-10 1 Deli, 2026-11 2 Cafe, 2026-12 1 Deli"
    expect refusal_of(["update closed_name set name = 'Bar'"]) == "closed_name_is_never_changed"
    expect refusal_of([
      """
        with gone as (delete from closed_name returning *)
        insert into closed_name select month, customer_id, 'Bar' from gone
        """,
    ]) == "closed_name_is_never_deleted"
    expect refusal_of(["truncate closed_name"]) == no_truncating
  })
}

test "a month that an older build closed keeps its customers' names" {
  with_older_database(:before_name_keys, [books_with_look_alikes], () => {
    expect closed_names() == "2026-11 1 Deli, 2026-11 2 deli"
    shop = new_shop()
    expect shop.rename("customer", 2, "Bar").status() == 200
    expect shop.names_in("2026-11") == "Deli, deli"
  })
}

test "a correction names customers as they were when it was made" {
  with_typo(shop => {
    _ = shop.rename("customer", 1, "Corner Deli")
    _ = shop.rename("customer", 2, "Harbour Cafe")
    expect shop.amend(2, `"customer_id":2`).int_at("corrections") == 2
    first = shop.explanations("")
    expect first.count(words => words.contains("from 1 (Corner Deli) to 2 (Harbour Cafe)")) == 2

    _ = shop.rename("customer", 2, "Bar")
    _ = shop.amend(2, `"customer_id":1`)
    all = shop.explanations("")
    expect all[..2] == first
    expect all.count(words => words.contains("from 2 (Bar) to 1 (Corner Deli)")) == 2
  })
}

test "the names that an amendment keeps are never changed" {
  with_typo(shop => {
    expect shop.amend(2, `"customer_id":2`).status() == 200
    expect refusal_of(["update amendment_name set name = 'Bar'"])
      == "amendment_name_is_never_changed"
    expect refusal_of(["delete from amendment_name"]) == "amendment_name_is_never_deleted"
    expect refusal_of(["truncate amendment_name"]) == no_truncating
  })
}

test "a correction that an older build made still names its customers" {
  rows = [books_before_amendments, cafe_and_clerk]
  with_older_database(:before_renames, rows, autostart: false, () => {
    expect refusal_to_amend(2, `{"customer_id":2}`) == "accepted"
    start([])  // This doesn't wait for the migrations.
    expect scenarios.becomes_true(30s, () => anonymous().get("/healthz").end is :status(200))
    shop = new_shop()
    expect shop.rename("customer", 2, "Bar").status() == 200
    expect shop.explanations("month=2027-02")[0].contains("from 1 (Deli) to 2 (Cafe)")
  })
}
