// Databases as older builds left them, for the scenes that upgrade one.
import sql
import server/db { Schema }
import server/test_db
import ../database
import ../main

// Each has this many of the migrations in src/database.stet.
pub table Build          | migrations: Size {
  before_the_tally       | 19
  before_one_admin_token | 22
  before_name_keys       | 26
  before_amendments      | 28
  before_renames         | 37
  before_early_dates     | 50  // This is also before keys lasted 30 days.
}

// Runs today's server on that build's tables and these rows. It migrates them as it starts.
pub fn with_older_database(build: Build, rows: [Sql], autostart: Bool = true, scene: fn()) {
  steps = database.Migrations.steps[..build.migrations]
  test_db.run(main.main, steps, autostart, inserts: rows, scene)
}

// Purchase 1 was voided, and sale 3 took 5 units of purchase 2.
pub const books_before_the_tally: Sql = """
  insert into product (name) values ('Rice'), ('Salt');
  insert into customer (name) values ('Deli');
  insert into entry (kind, product_id, date, units, amount, customer_id, recorded_by, voided_at)
  values ('purchase', 1, '2027-01-05', 20, 400, null, 1, now()),
    ('purchase', 1, '2027-01-05', 20, 40, null, 1, null),
    ('sale', 1, '2027-01-10', 5, 25, 1, 1, null);
  with left_over as (insert into lot values (2, 1, '2027-01-05', 15, 30))
  update product set purchased = 40, cost_of_sales = 10 where id = 1;
  insert into posting
    (month, own_month, reason, entry_id, cause_id, purchased, revenue, cost_of_sales, before, after)
  select '2027-01', '2027-01', 'entered', id, id, purchased, 0, sold, '[]', '[]'
  from (values (1, 400, 0), (1, -400, 0), (2, 40, 0), (3, 0, 10)) posted (id, purchased, sold)
  """

// Purchase 1 is of 10 units for 100.00. Each customer has a sale from it, and November is closed.
pub const books_with_look_alikes: Sql = """
  insert into product (name) values ('Rice'), ('rice');
  insert into customer (name) values ('Deli'), ('deli');
  with entered as (
      insert into entry (kind, product_id, date, units, amount, customer_id, recorded_by)
      values ('purchase', 1, '2026-11-02', 10, 100, null, 1),
        ('sale', 1, '2026-11-10', 2, 30, 1, 1),
        ('sale', 1, '2026-11-10', 3, 60, 2, 1)
      returning *),
    left_over as (insert into lot values (1, 1, '2026-11-02', 5, 50)),
    costed as (
      insert into costing
      select id, units * 10, jsonb_build_array(jsonb_build_object(
        'purchase_id', 1, 'bought_on', '2026-11-02', 'units', units, 'cost', units * 10))
      from entered returning *),
    posted as (
      insert into posting (month, own_month, reason, entry_id, cause_id, customer_id,
        purchased, revenue, cost_of_sales, before, after)
      select '2026-11', '2026-11', 'entered', id, id, customer_id, purchased, revenue, sold, '[]', goods
      from (values (1, null, 100, 0, 0), (2, 1, 0, 30, 20), (3, 2, 0, 60, 30))
        figures (id, customer_id, purchased, revenue, sold) join costed on entry_id = id)
  update product set purchased = 100, cost_of_sales = 50 where id = 1;
  update books set closed_through = '2026-11'
  """

// Products 3 and 4 look alike, and so do customers 3 and 4.
pub const older_bakeries: Sql = """
  insert into customer (name) values ('Conrer Deli'), ('Cafe'), ('Bakery'), ('bakery');
  insert into product (name) values ('Rice'), ('Salt'), ('Bakery'), ('bakery')
  """

// Purchase 1 is 20 units for 40.00, and sale 2 is 5 of those for 25.00. Purchase 3, of 6 for 18.00,
// was entered late and changed that sale's cost. They're all in November 2026, which is closed.
pub const books_before_amendments: Sql = """
  insert into name_key values ('product', 1, 'rice'), ('customer', 1, 'deli');
  insert into product (name) values ('Rice');
  insert into customer (name) values ('Deli');
  with entered as (
      insert into entry (kind, product_id, date, units, amount, customer_id, reference, recorded_by)
      values ('purchase', 1, '2026-11-05', 20, 40, null, null, 1),
        ('sale', 1, '2026-11-10', 5, 25, 1, null, 1),
        ('purchase', 1, '2026-11-02', 6, 18, null, 'DN 7', 1)
      returning *),
    goods as (
      select number, cost, jsonb_build_array(jsonb_build_object(
        'purchase_id', id, 'bought_on', date, 'units', drawn.units, 'cost', cost)) as list
      from (values (0, 1, 5, 10), (1, 1, 20, 40), (2, 3, 5, 15), (3, 3, 6, 18))
        drawn (number, id, units, cost) join entered using (id)),
    left_over as (insert into lot values (1, 1, '2026-11-05', 20, 40), (3, 1, '2026-11-02', 1, 3)),
    costed as (insert into costing select number, cost, list from goods where number > 0),
    posted as (
      insert into posting (month, own_month, reason, entry_id, cause_id, customer_id,
        purchased, revenue, cost_of_sales, before, after)
      select '2026-11', '2026-11', reason, entry_id, cause_id, customer_id, purchased, revenue, sold,
        coalesce((select list from goods where number = had), '[]'),
        (select list from goods where number = has)
      from (values ('entered', 1, 1, null, 40, 0, 0, null, 1), ('entered', 2, 2, 1, 0, 25, 10, null, 0),
          ('entered', 3, 3, null, 18, 0, 0, null, 3), ('recosted_by_entry', 2, 3, 1, 0, 0, 5, 0, 2))
        figures (reason, entry_id, cause_id, customer_id, purchased, revenue, sold, had, has))
  update product set purchased = 58, cost_of_sales = 15;
  update books set closed_through = '2026-11'
  """

// Adds customer 2 and account 2 to those books, so that sale 2 can be amended.
pub const cafe_and_clerk: Sql = """
  insert into name_key values ('customer', 2, 'cafe');
  insert into customer (name) values ('Cafe');
  insert into account (name, role) values ('bo', 'clerk')
  """

// What the build before early dates were refused saved for `with_last_year`'s entries, and then for
// purchase 4, which is 4 of Rice for 200.00 on 0026-12-20.
pub const books_with_an_early_date: Sql = """
  insert into name_key values ('product', 1, 'rice'), ('product', 2, 'salt'), ('customer', 1, 'deli');
  insert into product (name) values ('Rice'), ('Salt');
  insert into customer (name) values ('Deli');
  with entered as (
      insert into entry (kind, product_id, date, units, amount, customer_id, recorded_by)
      values ('purchase', 1, '2026-02-02', 10, 100, null, 1), ('sale', 1, '2026-02-10', 4, 80, 1, 1),
        ('purchase', 2, '2026-03-03', 5, 20, null, 1), ('purchase', 1, '0026-12-20', 4, 200, null, 1)
      returning *),
    goods as (
      select number, cost, jsonb_build_array(jsonb_build_object(
        'purchase_id', id, 'bought_on', date, 'units', drawn.units, 'cost', cost)) as list
      from (values (0, 1, 4, 40), (1, 1, 10, 100), (2, 4, 4, 200), (3, 3, 5, 20), (4, 4, 4, 200))
        drawn (number, id, units, cost) join entered using (id)),
    left_over as (insert into lot values (1, 1, '2026-02-02', 10, 100), (3, 2, '2026-03-03', 5, 20)),
    costed as (insert into costing select number, cost, list from goods where number > 0),
    posted as (
      insert into posting (month, own_month, reason, entry_id, cause_id, customer_id,
        purchased, revenue, cost_of_sales, before, after)
      select month, month, reason, entry_id, cause_id, customer_id, purchased, revenue, sold,
        coalesce((select list from goods where number = had), '[]'),
        (select list from goods where number = has)
      from (values ('2026-02', 'entered', 1, 1, null, 100, 0, 0, null, 1),
          ('2026-02', 'entered', 2, 2, 1, 0, 80, 40, null, 0),
          ('2026-03', 'entered', 3, 3, null, 20, 0, 0, null, 3),
          ('0026-12', 'entered', 4, 4, null, 200, 0, 0, null, 4),
          ('2026-02', 'recosted_by_entry', 2, 4, 1, 0, 0, 160, 0, 2))
        figures (month, reason, entry_id, cause_id, customer_id, purchased, revenue, sold, had, has))
  update product set purchased = case id when 1 then 300 else 20 end,
    cost_of_sales = case id when 1 then 200 else 0 end
  """

// The row that the build before 30-day keys saved for purchase 4 of `books_with_an_early_date`,
// which account 2 sent under the key "k". `key` and `sum` are hashes of that key and of the
// request, and `response` is the reply, encrypted under both. To make it again:
// 1. Build commit 87a686a, and run it on an empty database.
// 2. Add a clerk, and have them enter those products, the customer and the first three entries.
// 3. Have them send POST /purchases with `idempotency-key: k` and exactly the bytes that `Shop.buy`
//    sends, which are {"product_id":1,"date":"0026-12-20","units":4,"amount":200}.
// 4. In psql, run `select key, encode(sum, 'hex'), encode(response, 'hex') from acted_once`.
// The hashes come out the same each time, and the response doesn't.
pub const older_key: Sql = """
  insert into acted_once (who, key, sum, status, rank, response)
  values ('2', repeat(chr(10), 2) || '5cc9ea7d9d58c026ab3ccd865299e3dba4aebecd44a5e2844426fe9b1281464e',
    decode('36c7e14b99b672f4274d3c01c072e404d520c08781ed51195c039ab4dcaa4677', 'hex'), 201, 0, decode('
    6b657074316dac2e62b454a18f9491af71eeff2477fc2e4deb46ddd88838b9b65359c1c6f8f71781c01f08cf
    64201337d30983f4186dc5e406878fee1beb44d6044349227d84a9090ba90b6e99010dcef25cda0dd8b82e0b
    8a2808a1f368ce81dba060b5cd9c98a098b5594b6be07fc590a185d94f6de8be756ce4e5918f70151c71fa46
    ca0e638bb76cbc8f5d2f1404fbe574e738c7963488ef6f3a27cd47758a13da04de31ec26231754b39a67cb88
    f81136ef35cac29deca55ff4b0aab84c0dd278d42e11ddd1a9b1c1a7fb515e4683e09d86b19e6b469e2efce9
    e10c936a8652e27043cb14d9554f4591d0b29819395e2664ae3155baf4b34c7cb10a5731646f9aee035b7d95
    61d42007b7448f289762dbc22a54dc1e2fcc68f5032ba921e6560dfbc5b1a9854a7afd58e2c926af36e93e6d
    260db88262baad800cfbd36b959143e2f4bcad6d7223842e3be222def4d204a738287a5f12c2ec64082907d7
    aa78dc9abe7e0beeb1d7ee904c27940adbead99f0da399da295819fd09d3
    ', 'hex'))
  """
