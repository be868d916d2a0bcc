// Accounts, their tokens, and what each role may do.
import json
import keys
import sql
import server/access_test
import server/scenarios { TestClient, anonymous }
import server/test_db
import ./helpers {
  Shop, add_account, admin, expect_bad, test_keys, with_one_sale, with_server, with_shop,
  with_token,
}
import ./older_databases { with_older_database }

with scenarios
with Keys, keys.KeyChecks = test_keys()

test "an account has a name of up to 100 characters, and one of the three roles" {
  with_server(() => {
    body = json.object().put("role", "clerk")
    expect admin().post("/accounts", body.put("name", "é".repeat(100)).finish()).status() == 201
    expect_bad(admin().post("/accounts", body.put("name", "é".repeat(101)).finish()), "name")
    expect_bad(admin().post("/accounts", `{"name":"Bo","role":"owner"}`), "role")
  })
}

// ## Tokens

test "only an admin hands out tokens, and a new token ends the last one" {
  with_server(() => {
    ann = add_account("ann", "clerk")
    expect ann.get("/products").status() == 200 and anonymous().get("/products").status() == 401
    expect ann.post("/accounts/2/token", "").status() == 403
    expect admin().post("/accounts/2/token", "").status() == 201
    expect ann.get("/products").status() == 401
  })
}

test "the first admin's token is only changed by its setting" {
  with_server(() => {
    reply = admin().post("/accounts/1/token", "")
    expect reply.status() == 409 and reply.text_at("code") == "token_is_a_setting"
  })
}

test "no account ever has two tokens that work" {
  id = each(1..=4)
  with_server(() => {
    firsts = [admin()] + ["clerk", "accountant", "admin"].map(role => add_account(role, role))
    var holders: List<TestClient> = [firsts[id - 1]]
    for _ in 0..2 {
      reply = admin().post("/accounts/{id}/token", "")
      if reply.status() == 201 { holders.push(with_token("next", reply.text_at("token"))) }
      expect holders.filter(holder => holder.get("/products").status() == 200).size == 1
    }
  })
}

test "a token that was stored for the first admin is ended" {
  stored: Sql = "update account set token_hash = 'leaked' where id = 1"
  with_older_database(:before_one_admin_token, [stored], () => {
    expect test_db.rows("select id from account where token_hash is not null").is_empty()
  })
}

// ## Roles

test "a clerk who asks which months are closed is told that it's the wrong role" {
  with_one_sale(shop => {
    reply = shop.clerk.get("/months")
    expect reply.status() == 403 and reply.text_at("code") == "wrong_role"
  })
}

test "each route is only for its own role" {
  with_shop(shop => {
    callers = [("clerk", shop.clerk), ("accountant", shop.accountant), ("admin", admin())]
    for (allowed, method, paths) in [
      ("admin", "POST", "/accounts /accounts/9/token"),
      ("clerk", "POST", "/products /customers /purchases /sales /returns /entries/9/void"),
      ("clerk", "POST", "/entries/9/amend /products/9/rename /customers/9/rename"),
      ("accountant", "POST", "/months/2027-01/close"),
      ("accountant", "GET", "/months /months/2027-01 /months/2027-01/margins /corrections"),
      ("anyone", "GET", "/products /customers /entries /entries/9 /entries/9/amendments"),
      ("anyone", "GET", "/stock /products/1/stock /products/1/lots"),
    ] {
      for path in paths.words() {
        expect status_of(anonymous(), method, path) == 401
        for (role, client) in callers {
          expect (status_of(client, method, path) != 403)
            == (allowed == role or allowed == "anyone")
        }
      }
    }
  })
}

fn status_of(client: TestClient, method: Str, path: Str) -> Int {
  if method == "GET" { client.get(path).status() } else { client.post(path, "").status() }
}

// Unlike the list above, this finds the routes itself, so it covers any that are added.
test "no route lets another role write in the books, or read their reports" {
  set_time_limit(5m)
  access_test.run(with_server, set_up_roles, [:shared("/*")], read_rows: test_db.rows)
}

fn set_up_roles(name: Str) -> access_test.Customer {
  shop = Shop {
    clerk: add_account("{name} clerk", "clerk"),
    accountant: add_account("{name} accountant", "accountant"),
  }

  named = json.object().put("name", name).finish()
  product = shop.clerk.post("/products", named).int_at("id")
  customer = shop.clerk.post("/customers", named).int_at("id")
  _ = shop.buy("2027-01-05", 20, "40", product)
  sale_id = shop.sell("2027-01-10", 5, "25", customer, product).int_at("id")
  _ = shop.take_back(sale_id, "2027-01-11", 1)
  _ = shop.buy("2027-01-01", 2, "1", product)
  _ = shop.void(shop.buy("2027-01-25", 1, "1", product).int_at("id"))
  _ = shop.amend(sale_id, `"amount":26`)
  _ = shop.close(if name == access_test.names[0] { "2026-10" } else { "2026-11" })
  _ = shop.accountant.get("/corrections?entry_id={sale_id}")

  // Each of these lists gets a second page, so that `after` is tried.
  spare = json.object().put("name", "{name} spare").finish()
  for path in ["/products", "/customers"] { _ = shop.clerk.post(path, spare) }
  _ = shop.rename("product", product, "{name} renamed")
  _ = shop.rename("customer", customer, "{name} renamed")
  _ = shop.buy("2027-01-20", 1, "1", product)
  _ = shop.amend(sale_id, `"amount":27`)
  for path in [
    "/products",
    "/customers",
    "/products/{product}/lots",
    "/entries/{sale_id}/amendments",
  ] {
    next = shop.clerk.get("{path}?limit=1").text_at("next")
    expect shop.clerk.get("{path}?after={next}").status() == 200
  }

  open_to_all = "/products/* /customers /entries/* /stock /healthz"
  access_test.Customer {
    people: [shop.clerk, shop.accountant],
    staff: [admin()],
    staff_only: ["/accounts/*"],
    refused: [
      (shop.clerk, "GET /* except {open_to_all}"),
      (admin(), "GET /* except {open_to_all}"),
    ],
    never_changes: [
      ([shop.accountant, admin()], "select * from entry"),
      ([shop.accountant, admin()], "select * from posting"),
      ([shop.accountant, admin()], "select * from amendment"),
      ([shop.accountant, admin()], "select * from product"),
      ([shop.accountant, admin()], "select * from customer"),
      ([shop.clerk, admin()], "select * from books"),
    ],
  }
}
