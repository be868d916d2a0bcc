// The routes by which clerks record purchases, sales and returns.
import error
import format
import json { Json }
import sql { Row }
import time { Date }
import server/db { Page, Tx }
import server/http { Created, SignedIn }
import server/row
import server/row_ids { Id }
import ./access { Clerk, Entries, Turn }
import ./books { Change }
import ./details { Details }
import ./limits { Paging }
import ./portions { Money, Portion }
import ./postings { Cause }
import ./queueing
import ./refunds { Kept }
import ./routes
import ./stock { Entry, Kind }

pub fn add_routes(edit router: http.Router<Text>) {
  router.with(limits.for_large_entries(), group => {
    queueing.add_change(edit group, "POST /purchases", record_purchase)
    queueing.add_change(edit group, "POST /sales", record_sale)
    queueing.add_change(edit group, "POST /returns", record_return)
    queueing.add_change(edit group, "POST /entries/:id/void", void_entry)
    routes.query(edit group, "GET /entries/:id", show_entry)
  })

  routes.read(edit router, "GET /entries", list_entries)
}

// What a clerk may type.
pub type Quantity = Int where 1 <= it <= 1_000_000_000
pub type Amount = Money where 0 <= it <= 1_000_000_000
pub type Reference = Text where it.char_count() <= 200

// An entry, and its cost as things stand.
pub data EntryView is Json, Row {
  id: Id<Entries>,
  kind: Kind,
  product_id: Int,
  customer_id: Int?,
  sale_id: Int?,
  date: Date,
  units: Int,
  amount: Money,
  cost: Money,
  reference: Text?,
  recorded_by: Int,
  recorded_at: Moment,
  voided_by: Int?,
  voided_at: Moment?,
}

data Detail is Row { entry: EntryView, goods: json.AsText<List<Portion>> }

// `goods` says which purchases its units are from, and `corrections` how many the request caused.
pub data EntryReply is Json {
  entry: format.Flat<EntryView>,
  goods: List<Portion>,
  corrections: Int?,
}

pub fn reply_for(edit tx: Tx, id: Int, corrections: Int? = none) -> EntryReply {
  found = error.found(tx.one<Detail>("""
    select * from {access.entries()} join {access.costings()} on entry_id = id where id = {id}
    """))
  EntryReply { entry: format.Flat(found.entry), goods: found.goods.value, corrections }
}

fn show_entry(_: SignedIn<Text>, edit tx: Tx, id: Int) -> EntryReply { reply_for(edit tx, id) }

type Day = Date where it.year >= 1  // Postgres has no year 0.

data Filter is http.Query {
  kind: Kind? = none,
  product_id: Int? = none,
  customer_id: Int? = none,
  from: Day? = none,
  through: Day? = none,
}

// In the order that they were entered.
fn list_entries(_: SignedIn<Text>, filter: Filter, paging: Paging) -> Page<EntryView> {
  var rows: sql.Rows<EntryView> =
    "select entry.*, cost from {access.entries()} join {access.costings()} on entry_id = id"
  if filter.kind is some(kind) { rows = rows.where("kind = {kind}") }
  if filter.product_id is some(id) { rows = rows.where("product_id = {id}") }
  if filter.customer_id is some(id) { rows = rows.where("customer_id = {id}") }
  if filter.from is some(date) { rows = rows.where("date >= {date}") }
  if filter.through is some(date) { rows = rows.where("date <= {date}") }
  db.page<EntryView>(rows, "id", paging.page())
}

data NewEntry {
  kind: Kind,
  product_id: Int,
  date: Date,
  units: Int,
  amount: Money,
  reference: Text?,
  customer_id: Int? = none,
  sale_id: Int? = none,
}

// This catches a year that's mistyped, such as 0026, though not a plausible one.
fn check_not_early(date: Date) {
  if date.year < 2000 {
    fail error.with_field(error.bad_request("that's before 2000-01-01", code: "early_date"), "date")
  }
}

// No clerk's calendar is more than 14 hours ahead of UTC.
fn check_not_future(date: Date) {
  if date > time.date(Clock.now() + 14h) {
    fail error.with_field(
      error.bad_request("that date hasn't come yet", code: "future_date"),
      "date",
    )
  }
}

pub fn check_date(date: Date) {
  check_not_early(date)
  check_not_future(date)
}

fn check_product(edit tx: Tx, id: Int) {
  product = tx.one<Int>("select id from {access.products()} where id = {id}")
  _ = error.check_field("product_id", product, "names no product")
}

pub fn check_customer(edit tx: Tx, id: Int) {
  customer = tx.one<Int>("select id from {access.customers()} where id = {id}")
  _ = error.check_field("customer_id", customer, "names no customer")
}

// Saves an entry whose fields have been checked. It's still refused if the stock would run short.
fn record(edit tx: Tx, turn: Turn, new: NewEntry) -> Created<EntryReply> {
  entry = row.required(tx.execute_one<Entry>("""
    insert into {turn.entries()}
      (kind, product_id, date, units, amount, reference, customer_id, sale_id, recorded_by)
    values ({new.kind}, {new.product_id}, {new.date}, {new.units}, {new.amount}, {new.reference},
      {new.customer_id}, {new.sale_id}, {turn.clerk.account_id})
    returning *
    """))
  change = Change { was: entry.voided(), now: entry }
  corrections =
    books.settle(edit tx, turn, new.product_id, Cause { id: entry.id, action: :entered }, [change])
  Created(reply_for(edit tx, entry.id, corrections))
}

data NewPurchase is Json {
  product_id: Int,
  date: Date,
  units: Quantity,
  amount: Amount,
  reference: Reference?,
}

fn record_purchase(clerk: Clerk, edit tx: Tx, new: NewPurchase) -> Created<EntryReply> {
  turn = access.take_turn(edit tx, clerk)
  NewPurchase { product_id, date, units, amount, reference } = new
  check_date(date)
  check_product(edit tx, product_id)
  record(edit tx, turn, NewEntry { kind: :purchase, product_id, date, units, amount, reference })
}

data NewSale is Json {
  product_id: Int,
  customer_id: Int,
  date: Date,
  units: Quantity,
  amount: Amount,
  reference: Reference?,
}

fn record_sale(clerk: Clerk, edit tx: Tx, new: NewSale) -> Created<EntryReply> {
  check_customer(edit tx, new.customer_id)
  turn = access.take_turn(edit tx, clerk)
  NewSale { product_id, customer_id, date, units, amount, reference } = new
  check_date(date)
  check_product(edit tx, product_id)
  sale = NewEntry { kind: :sale, product_id, date, units, amount, reference, customer_id }
  record(edit tx, turn, sale)
}

data NewReturn is Json { sale_id: Int, date: Date, units: Quantity, reference: Reference? }
data Sale is Row { product_id: Int, customer_id: Int?, date: Date, kept: Kept }

fn load_sale(edit tx: Tx, sale_id: Int) -> Sale? {
  tx.one<Sale>("""
    select sale.product_id, sale.customer_id, sale.date,
      (sale.units - coalesce(sum(back.units), 0))::bigint as units,
      sale.amount - coalesce(sum(back.amount), 0) as paid
    from {access.entries()} sale
      left join {access.entries()} back on back.sale_id = sale.id and not back.is_void
    where sale.id = {sale_id} and sale.kind = 'sale' and not sale.is_void
    group by sale.product_id, sale.customer_id, sale.date, sale.units, sale.amount
    """)
}

// The refusals come in this order. An early date is first, as it would also be before the sale.
fn record_return(clerk: Clerk, edit tx: Tx, new: NewReturn) -> Created<EntryReply> {
  turn = access.take_turn(edit tx, clerk)
  NewReturn { sale_id, date, units, reference } = new
  check_not_early(date)
  sale = error.check_field("sale_id", load_sale(edit tx, sale_id), "names no sale")
  if date < sale.date {
    fail error.conflict("that's before the sale", code: "before_sale")
  }

  amount = refunds.refund(sale.kept, units) else fail error.conflict(
    "the customer has {sale.kept.units} of that sale left to return",
    code: "not_with_customer",
  )
  check_not_future(date)

  Sale { product_id, customer_id, .. } = sale
  record(edit tx, turn, NewEntry {
    kind: :customer_return,
    product_id,
    date,
    units,
    amount,
    reference,
    customer_id,
    sale_id,
  })
}

// An entry as it's saved, for a void or an amendment to change.
pub data Stored is Row { product_id: Int, entry: Entry, reference: Text? }

pub fn Stored.details(self) -> Details {
  Entry { date, units, amount, customer_id, .. } = @entry
  Details { date, units, amount, customer_id, reference: @reference }
}

pub fn load_stored(edit tx: Tx, id: Int) -> Stored {
  error.found(tx.one<Stored>("select * from {access.entries()} where id = {id}"))
}

// Takes a mistaken entry out of the books. It stays on record, since postings refer to it.
fn void_entry(clerk: Clerk, edit tx: Tx, id: Int) -> EntryReply {
  turn = access.take_turn(edit tx, clerk)
  stored = load_stored(edit tx, id)
  if stored.entry.is_void {
    fail error.conflict("that entry is void already", code: "already_void")
  }

  tx.must_change("""
    update {turn.entries()} set voided_by = {turn.clerk.account_id}, voided_at = now() where id = {id}
    """)
  change = Change { was: stored.entry, now: stored.entry.voided() }
  corrections =
    books.settle(edit tx, turn, stored.product_id, Cause { id, action: :voided }, [change])
  reply_for(edit tx, id, corrections)
}
