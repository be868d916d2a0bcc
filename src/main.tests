// These tests run the real server beside an empty database, on a simulated network and clock.
import json
import keys { FakeKeys }
import tasks
import server/db { Schema }
import server/scenarios {
  Reply, TestClient, anonymous, as_user, becomes_true, day, kill, start, wait,
}
import server/test_db

with scenarios

const admin_token: Str = "the admin's token for tests"

// The test database accepts any client, so its password is empty.
with Keys, KeyChecks =
  FakeKeys.with_keys([("DATABASE_URL", "".bytes), ("ADMIN_TOKEN", admin_token.bytes)])

fn with_server(scene: fn()) { test_db.run(main, database.Migrations.steps, scene) }

fn with_token(name: Str, token: Str) -> TestClient {
  as_user(name).with_header("authorization", "Bearer {token}")
}

fn admin() -> TestClient { with_token("admin", admin_token) }

fn add_account(name: Str, role: Str) -> TestClient {
  body = json.object().text("name", name).text("role", role).finish()
  id = admin().post("/accounts", body).int_at("id")
  with_token(name, admin().post("/accounts/{id}/token", "").text_at("token"))
}

test "only an admin hands out tokens, and a new token ends the last one" {
  with_server(() => {
    ann = add_account("ann", "clerk")
    expect ann.get("/products").status() == 200 and anonymous().get("/products").status() == 401
    expect ann.post("/accounts/2/token", "").status() == 403
    expect admin().post("/accounts/2/token", "").status() == 201
    expect ann.get("/products").status() == 401
  })
}

test "a clerk adds a product, once" {
  with_server(() => {
    (clerk, accountant) = (add_account("cy", "clerk"), add_account("ada", "accountant"))
    expect accountant.post("/products", `{"name":"Rice"}`).status() == 403
    expect clerk.post("/products", `{"name":"Rice"}`).status() == 201
    expect clerk.post("/products", `{"name":"Rice"}`).text_at("code") == "name_taken"
    expect clerk.post("/products", `{"name":" "}`).status() == 400
    expect accountant.get("/products").json_at("items") == `[{"id":1,"name":"Rice"}]`
  })
}

test "customers are listed a page at a time" {
  with_server(() => {
    clerk = add_account("cy", "clerk")
    expect clerk.post("/customers", `{"name":"Deli"}`).status() == 201
    expect clerk.post("/customers", `{"name":"Cafe"}`).status() == 201
    expect clerk.post("/customers", `{"name":"Deli"}`).text_at("code") == "name_taken"

    first = clerk.get("/customers?limit=1")
    expect first.json_at("items") == `[{"id":1,"name":"Deli"}]`
    expect clerk.get("/customers?after={first.text_at("next")}").text_at("items.0.name") == "Cafe"
  })
}

// ## Entries

// The clock starts on 2027-03-01. The shop has products 1 and 2, and customers 1 and 2.
type Shop { clerk: TestClient, accountant: TestClient }

fn with_shop(scene: fn(Shop)) {
  with_server(() => {
    clerk = add_account("cy", "clerk")
    for name in ["Rice", "Salt"] { _ = clerk.post("/products", `{"name":"` + name + `"}`) }
    for name in ["Deli", "Cafe"] { _ = clerk.post("/customers", `{"name":"` + name + `"}`) }
    scene(Shop { clerk, accountant: add_account("ada", "accountant") })
  })
}

fn Shop.buy(self, date: Str, units: Int, amount: Str, product: Int = 1) -> Reply {
  @clerk.post(
    "/purchases",
    "\{\"product_id\":{product},\"date\":\"{date}\",\"units\":{units},\"amount\":{amount}}",
  )
}

test "a purchase is recorded with who entered it" {
  with_shop(shop => {
    body = `{"product_id":1,"date":"2027-01-05","units":3,"amount":10,"reference":"DN 7"}`
    expect shop.accountant.post("/purchases", body).status() == 403
    expect admin().post("/purchases", body).status() == 403
    expect shop.clerk.post("/purchases", body).status() == 201

    entry = shop.accountant.get("/entries/1")
    expect entry.text_at("kind") == "purchase" and entry.text_at("reference") == "DN 7"
    expect entry.json_at("cost") == "10.00" and entry.int_at("recorded_by") == 2
    expect shop.clerk.get("/entries/2").status() == 404
  })
}

test "a purchase that makes no sense is refused" {
  with_shop(shop => {
    expect shop.buy("2027-01-05", 0, "1").text_at("field") == "units"
    expect shop.buy("2027-01-05", 1_000_000_001, "1").text_at("field") == "units"
    for amount in ["-1", "1.005", "1000000000.01"] {
      expect shop.buy("2027-01-05", 1, amount).text_at("field") == "amount"
    }

    for date in ["2027-02-29", "0000-01-01", "2027-03-02", "9999-12-31"] {
      expect shop.buy(date, 1, "1").text_at("field") == "date"
    }

    expect shop.buy("2027-01-05", 1, "1", product: 9).text_at("field") == "product_id"
    expect shop.buy("2027-03-01", 1, "0").int_at("id") == 1
    expect shop.buy("0001-01-01", 1, "1").text_at("date") == "0001-01-01"
  })
}
