// What the scenes share. A scene is a test that runs the real server beside a database of its own,
// on a simulated network and clock. Each other file here has the scenes of one subject.
import json { Json }
import keys { FakeKeys }
import sql
import tasks
import server/db { Schema }
import server/scenarios { Reply, TestClient, anonymous, as_user }
import server/test_db
import ../database
import ../ledger { Margin }
import ../main

// ## The server and its accounts

const admin_token: Str = "the admin's token for tests"

// The test database accepts any client, so its password is empty.
pub fn test_keys() -> FakeKeys {
  FakeKeys.with_keys([("DATABASE_URL", "".bytes), ("ADMIN_TOKEN", admin_token.bytes)])
}

pub fn with_server(scene: fn()) { test_db.run(main.main, database.Migrations.steps, scene) }

pub fn with_token(name: Str, token: Str) -> TestClient {
  as_user(name).with_header("authorization", "Bearer {token}")
}

pub fn admin() -> TestClient { with_token("admin", admin_token) }

pub fn add_account(name: Str, role: Str) -> TestClient {
  body = json.object().text("name", name).text("role", role).finish()
  id = admin().post("/accounts", body).int_at("id")
  with_token(name, admin().post("/accounts/{id}/token", "").text_at("token"))
}

// ## Books to start from

pub data Shop { clerk: TestClient, accountant: TestClient }

pub fn new_shop() -> Shop {
  Shop { clerk: add_account("cy", "clerk"), accountant: add_account("ada", "accountant") }
}

// The clock starts on 2027-03-01. The shop has products 1 and 2, and customers 1 and 2.
pub fn with_shop(first_customer: Str = "Deli", scene: fn(Shop)) {
  with_server(() => {
    shop = new_shop()
    for name in ["Rice", "Salt"] { _ = add_name(shop.clerk, "product", name) }
    for name in [first_customer, "Cafe"] { _ = add_name(shop.clerk, "customer", name) }
    scene(shop)
  })
}

// Purchase 1 is 10 of Rice for 100.00, and sale 2 is 4 of those to "Conrer Deli" for 80.00.
pub fn with_typo(scene: fn(Shop)) {
  with_shop("Conrer Deli", shop => {
    _ = shop.buy("2026-12-02", 10, "100")
    expect shop.sell("2026-12-10", 4, "80").int_at("id") == 2
    scene(shop)
  })
}

// For statements that no route would send. Entry 1 buys 20 units for 40.00, entry 2 sells 5 of them
// for 25.00, and entry 3 is a return of one. They're all in January, which is closed.
pub fn with_closed_january(scene: fn()) {
  with_shop(shop => {
    _ = shop.buy("2027-01-05", 20, "40")
    _ = shop.sell("2027-01-10", 5, "25")
    _ = shop.take_back(2, "2027-01-11", 1)
    expect shop.close("2027-01").status() == 200
    scene()
  })
}

// It's 12:30 UTC on 2027-01-07. Purchase 1 is 10 of Rice for 100.00 on 2026-02-02, and sale 2 is 4
// of those for 80.00 on 2026-02-10.
pub fn with_one_sale(scene: fn(Shop)) {
  with_shop(shop => {
    scenarios.move_clock(scenarios.day * -53 + 210m)
    _ = shop.buy("2026-02-02", 10, "100")
    expect shop.sell("2026-02-10", 4, "80").text_at("recorded_at").starts_with("2027-01-07T12:30")
    scene(shop)
  })
}

// Those books, and purchase 3, which is 5 of Salt for 20.00 in March.
pub fn with_last_year(scene: fn(Shop)) {
  with_one_sale(shop => {
    expect shop.buy("2026-03-03", 5, "20", product: 2).int_at("id") == 3
    scene(shop)
  })
}

// ## Sending changes

// Returns the same shop, with a clerk who sends every request under the key "k".
pub fn Shop.keyed(self) -> Shop {
  Shop { ..self, clerk: @clerk.with_header("idempotency-key", "k") }
}

pub fn add_name(clerk: TestClient, kind: Str, name: Str) -> Reply {
  clerk.post("/{kind}s", json.object().put("name", name).finish())
}

pub fn Shop.rename(self, kind: Str, id: Int, name: Str) -> Reply {
  @clerk.post("/{kind}s/{id}/rename", json.object().put("name", name).finish())
}

// `amount` is sent just as it's written.
fn with_goods(take body: json.Writer, date: Str, units: Int, amount: Str) -> Text {
  body.put("date", date).put("units", units).finish().trim_suffix("}") + `,"amount":` + amount + "}"
}

pub fn Shop.buy(self, date: Str, units: Int, amount: Str, product: Int = 1) -> Reply {
  @clerk.post(
    "/purchases",
    with_goods(json.object().put("product_id", product), date, units, amount),
  )
}

pub fn Shop.sell(
  self,
  date: Str,
  units: Int,
  amount: Str,
  customer: Int = 1,
  product: Int = 1,
) -> Reply {
  body = json.object().put("product_id", product).put("customer_id", customer)
  @clerk.post("/sales", with_goods(body, date, units, amount))
}

pub fn Shop.take_back(self, sale_id: Int, date: Str, units: Int) -> Reply {
  body = json.object().put("sale_id", sale_id).put("date", date).put("units", units)
  @clerk.post("/returns", body.finish())
}

pub fn Shop.void(self, id: Int) -> Reply { @clerk.post("/entries/{id}/void", "") }

// `changes` is JSON, without its braces.
pub fn Shop.amend(self, id: Int, changes: Str, note: Str = "Slip") -> Reply {
  separator = if changes.is_empty() { "" } else { "," }
  @clerk.post("/entries/{id}/amend", "\{\"note\":{json.quote(note)}{separator}{changes}}")
}

pub fn Shop.close(self, month: Str) -> Reply { @accountant.post("/months/{month}/close", "") }

// ## Reading the books

// Returns the JSON of some of a reply's fields, with spaces between.
pub fn fields(reply: Reply, names: Str, under: Str = "") -> Text {
  names.words().map(name => reply.json_at("{under}{name}")).join(" ")
}

// Reads every page of a list. The path has to have a query.
pub fn Shop.list<T: Json + Owned>(self, path: Str) -> List<T> {
  var items = List<T>(), after = ""
  loop {
    page = json.parse(@accountant.get("{path}{after}").body)
    items.append(page.at("items").decode<List<T>>())
    after = "&after={page.at("next").opt_text() else return items}"
  }
}

data Listed is Json { id: Int, name: Text }

pub fn Shop.names_of(self, kind: Str) -> Text {
  @list<Listed>("/{kind}s?limit=9").map(each => "{each.id} {each.name}").join(", ")
}

pub fn Shop.cost_of(self, id: Int) -> Text { @clerk.get("/entries/{id}").json_at("cost") }

// Returns each amendment's `before` and `after`.
pub fn Shop.record_of(self, id: Int) -> List<Text> {
  listed =
    @list<json.RawJson>("/entries/{id}/amendments?limit=2").map(each => json.parse(each.text()))
  listed.map(each => "{each.at("before").json()} {each.at("after").json()}")
}

// Returns the purchase cost, the cost of sales and the value on hand.
pub fn Shop.totals(self) -> Text {
  fields(@accountant.get("/stock"), "purchased cost_of_sales value_on_hand")
}

// Returns the units of Rice on hand, and their value.
pub fn Shop.rice_on_hand(self) -> Text {
  fields(@clerk.get("/products/1/stock"), "units_on_hand value_on_hand")
}

pub fn Shop.closed_through(self) -> Text { @accountant.get("/months").json_at("closed_through") }

pub fn Shop.figures(self, month: Str) -> Text {
  report = @accountant.get("/months/{month}")
  fields(report, "opening_value purchased cost_of_sales closing_value revenue margin")
}

pub fn Shop.margins(self, month: Str) -> Text {
  report = @accountant.get("/months/{month}/margins")
  var lines = List<Text>()
  for i in 0..report.int_at("items.size") {
    names = "customer_id revenue cost_of_sales margin margin_from_closed_months corrections"
    lines.push(fields(report, names, under: "items.{i}."))
  }

  lines.join(", ")
}

pub fn Shop.margin(self, month: Str, customer: Int) -> Text {
  margins = @list<Margin>("/months/{month}/margins?limit=9")
  found = margins.first_where(each => each.customer_id == customer) else return "none"
  "{found.margin}"
}

pub fn Shop.names_in(self, month: Str) -> Text {
  @list<Margin>("/months/{month}/margins?limit=9").map(each => each.name).join(", ")
}

pub fn Shop.explanations(self, query: Str) -> List<Text> {
  report = @accountant.get("/corrections?{query}")
  List.filled_by(report.int_at("items.size"), i => report.text_at("items.{i}.explanation"))
}

pub fn Shop.all_about(self, month: Str) -> List<Text> {
  ["/months/{month}", "/months/{month}/margins", "/corrections?month={month}"].map(
    path => "{@accountant.get(path).body}"
  )
}

// ## Expecting a refusal

pub fn expect_bad(reply: Reply, field: Str) {
  expect reply.status() == 400 and reply.text_at("field") == field
}

pub fn expect_early(reply: Reply) {
  expect_bad(reply, "date")
  expect reply.text_at("code") == "early_date"
}

pub fn expect_conflict(reply: Reply, code: Str) {
  expect reply.status() == 409 and reply.text_at("code") == code
}

pub fn expect_taken(reply: Reply, by: Str) {
  expect reply.status() == 409 and reply.text_at("code") == "name_taken"
  expect reply.text_at("error") == "{by} has that name"
}

pub fn expect_to_close_first(reply: Reply, month: Str) {
  expect_conflict(reply, "earlier_month_open")
  expect reply.text_at("error") == "close {month} first"
}

// ## Every route

// A request that `with_last_year`'s books accept, and someone whose role may not send it.
pub data Sample { client: TestClient, method: Text, path: Text, body: Text, outsider: TestClient? }

// A route that's added later is found here, and fails the tests until its sample works.
fn Shop.sample(self, method: Str, pattern: Str) -> Sample {
  path = pattern.replace(":id", "2").replace(":month", "2026-02")
  (client, outsider): (TestClient, TestClient?) = if path.starts_with("/accounts") {
    (admin(), @clerk)
  } else if path.starts_with("/months") or path == "/corrections" {
    (@accountant, @clerk)
  } else if method == "GET" {
    (@clerk, none)
  } else {
    (@clerk, @accountant)
  }

  Sample {
    client,
    method,
    path,
    body: if method == "GET" { "" } else { body_for(pattern) },
    outsider,
  }
}

pub fn body_for(pattern: Str) -> Str {
  match pattern {
    "/accounts" => `{"name":"Bo","role":"clerk"}`
    "/products" | "/customers" | "/products/:id/rename" | "/customers/:id/rename" =>
      `{"name":"New"}`
    "/purchases" => `{"product_id":1,"date":"2026-03-05","units":6,"amount":18}`
    "/sales" => `{"product_id":1,"customer_id":1,"date":"2026-03-05","units":1,"amount":18}`
    "/returns" => `{"sale_id":2,"date":"2026-03-05","units":1}`
    "/entries/:id/amend" => `{"note":"Slip","date":"2026-03-05"}`
    else => `{}`
  }
}

pub fn Sample.send(self) -> Reply { @client.call(@method, @path, @body) }

// Checks that strangers and the wrong role are told nothing else, and that nothing is saved.
pub fn Sample.refusal(self) -> Reply {
  before = all_rows()
  expect anonymous().call(@method, @path, @body).status() == 401
  if @outsider is some(other) { expect other.call(@method, @path, @body).status() == 403 }
  reply = @client.with_header("idempotency-key", "refused").call(@method, @path, @body)
  expect all_rows() == before
  reply
}

pub fn all_rows() -> List<List<Text?>> {
  test_db.rows("""
    select to_jsonb(account) from account union all select to_jsonb(books) from books
    union all select to_jsonb(product) from product union all select to_jsonb(customer) from customer
    union all select to_jsonb(entry) from entry union all select to_jsonb(posting) from posting
    union all select to_jsonb(key) from acted_once
    order by 1
    """)
}

// Runs the scene on new books for each route but the health check, including any that are added.
pub fn for_each_route(scene: fn(Shop, Str, Sample)) {
  number = each(0..30)
  with_last_year(shop => {
    routes = scenarios.served_routes().filter(((_, pattern)) => pattern != "/healthz")
    expect 24 <= routes.size <= 30
    (method, pattern) = routes.get(number) else return
    scene(shop, "{method} {pattern}", shop.sample(method, pattern))
  })
}

// ## Holding up the database

// Runs the scene while another copy of the server is busy with a change that takes this long.
pub fn while_books_are_held(length: Duration, scene: fn()) {
  while_held("select id from books for update", length, scene)
}

pub fn while_held(lock: sql.Statement, length: Duration, scene: fn()) {
  _ = tasks.map_index(2, task => {
    if task == 0 { return hold(lock, length) }
    _ = tasks.sleep(1s)
    scene()
  })
}

fn hold(lock: sql.Statement, length: Duration) {
  var patient = test_db.of_scene()
  patient.idle_transaction_timeout = none
  with db.Pool = db.new_pool(), db.Db = patient {
    db.transaction_no_retry(tx => {
      _ = tx.execute_and_count(lock)
      _ = tasks.sleep(length)
    })
  }
}

// ## Statements that no route would send

// Sends the statements in one transaction. Returns the rule or the trigger that refused it, or else
// Postgres's code.
pub fn refusal_of(statements: [sql.Statement]) -> Text {
  with db.Pool = db.new_pool(), db.Db = test_db.of_scene() {
    db.transaction(tx => for statement in statements { tx.execute(statement) }) catch e {
      if e.code == "P0001" { return trigger_that_refuses(statements) }
      return "{e}".strip_prefix("it broke the rule ") else "code {e.code}"
    }
  }

  "accepted"
}

// Postgres has one code for whatever a trigger raises, and the library hides the message. So this
// sends the statements again, and then fires the triggers that wait for the commit one at a time.
fn trigger_that_refuses(statements: [sql.Statement]) -> Text {
  deferred: List<(Text, sql.Statement)> = [
    ("totals_are_what_was_posted", "set constraints totals_are_what_was_posted immediate"),
    ("new_name_has_a_key", "set constraints new_name_has_a_key immediate"),
    ("rename_has_a_key", "set constraints rename_has_a_key immediate"),
  ]

  var firing = "entry_is_restated"  // It's the only one that doesn't wait.
  db.transaction_no_retry(tx => {
    for statement in statements { _ = tx.execute_and_count(statement) }
    for (trigger, fire) in deferred {
      firing = trigger
      _ = tx.execute_and_count(fire)
    }

    firing = "some other trigger"
  }) catch e {
    expect e.code == "P0001"
  }

  firing
}

pub const no_truncating: Str = "code 55000"
pub const no_writing_the_tally: Str = "code 42501"
pub const not_unique: Str = "code 23505"

// A posting for an entry of January 2027. Its goods before and after are each from `purchases`
// purchases, and its cause is its own entry unless another is given.
pub fn posting_of(
  entry_id: Int,
  reason: Str = "entered",
  cause_id: Int? = none,
  month: Str = "2027-02",
  purchased: Int = 0,
  cost_of_sales: Int = 0,
  purchases: Int = 0,
) -> sql.Statement {
  """
    insert into posting
      (month, own_month, reason, entry_id, cause_id, purchased, revenue, cost_of_sales, before, after)
    select {month}, '2027-01', {reason}, {entry_id}, {cause_id else entry_id},
      {purchased}, 0, {cost_of_sales}, coalesce(jsonb_agg(goods), '[]'), coalesce(jsonb_agg(goods), '[]')
    from (
      select generate_series(1, {purchases}) as purchase_id, '2027-01-05' as bought_on,
        1 as units, 2 as cost) goods
    """
}

pub fn amendment_of(id: Int) -> sql.Statement {
  """
    insert into amendment (after_posting_id, entry_id, note, amended_by)
    select max(id), {id}, 'Slip', 2 from posting
    """
}

// It's part of the latest amendment. `lie` is merged into what the entry said before.
pub fn restatement_of(id: Int, changes: Str, lie: Str = `{}`) -> sql.Statement {
  """
    insert into restatement
    select id, (select max(after_posting_id) from amendment),
      details || {lie}::text::jsonb, details || {changes}::text::jsonb
    from entry, jsonb_build_object('date', date, 'units', units, 'amount', amount,
      'customer_id', customer_id, 'reference', reference) details
    where id = {id}
    """
}

pub fn refusal_to_amend(id: Int, changes: Str, also: sql.Statement? = none) -> Text {
  var statements: List<sql.Statement> = [amendment_of(id), restatement_of(id, changes)]
  if also is some(statement) { statements.push(statement) }
  refusal_of(statements + [posting_of(id, "amended")])
}
