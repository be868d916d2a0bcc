// These tests run the real server beside an empty database, on a simulated network and clock.
import json
import keys { FakeKeys }
import tasks
import server/db { Schema }
import server/scenarios {
  Reply, TestClient, anonymous, as_user, becomes_true, day, kill, start, wait,
}
import server/test_db

with scenarios

const admin_token: Str = "the admin's token for tests"

// The test database accepts any client, so its password is empty.
with Keys, KeyChecks =
  FakeKeys.with_keys([("DATABASE_URL", "".bytes), ("ADMIN_TOKEN", admin_token.bytes)])

fn with_server(scene: fn()) { test_db.run(main, database.Migrations.steps, scene) }

fn with_token(name: Str, token: Str) -> TestClient {
  as_user(name).with_header("authorization", "Bearer {token}")
}

fn admin() -> TestClient { with_token("admin", admin_token) }

fn add_account(name: Str, role: Str) -> TestClient {
  body = json.object().text("name", name).text("role", role).finish()
  id = admin().post("/accounts", body).int_at("id")
  with_token(name, admin().post("/accounts/{id}/token", "").text_at("token"))
}

test "only an admin hands out tokens, and a new token ends the last one" {
  with_server(() => {
    ann = add_account("ann", "clerk")
    expect ann.get("/products").status() == 200 and anonymous().get("/products").status() == 401
    expect ann.post("/accounts/2/token", "").status() == 403
    expect admin().post("/accounts/2/token", "").status() == 201
    expect ann.get("/products").status() == 401
  })
}

test "a clerk adds a product, once" {
  with_server(() => {
    (clerk, accountant) = (add_account("cy", "clerk"), add_account("ada", "accountant"))
    expect accountant.post("/products", `{"name":"Rice"}`).status() == 403
    expect clerk.post("/products", `{"name":"Rice"}`).status() == 201
    expect clerk.post("/products", `{"name":"Rice"}`).text_at("code") == "name_taken"
    expect clerk.post("/products", `{"name":" "}`).status() == 400
    expect accountant.get("/products").json_at("items") == `[{"id":1,"name":"Rice"}]`
  })
}

test "customers are listed a page at a time" {
  with_server(() => {
    clerk = add_account("cy", "clerk")
    expect clerk.post("/customers", `{"name":"Deli"}`).status() == 201
    expect clerk.post("/customers", `{"name":"Cafe"}`).status() == 201
    expect clerk.post("/customers", `{"name":"Deli"}`).text_at("code") == "name_taken"

    first = clerk.get("/customers?limit=1")
    expect first.json_at("items") == `[{"id":1,"name":"Deli"}]`
    expect clerk.get("/customers?after={first.text_at("next")}").text_at("items.0.name") == "Cafe"
  })
}
