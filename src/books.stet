// Loads what a changed entry affects, and saves the plan for it. This is the only code that writes
// costings, lots and postings.
import error
import json
import sql { Row }
import server/db { Tx }
import server/row
import ./access { Turn }
import ./limits
import ./portions { Money, Portion, total_cost }
import ./postings { Cause, Posting }
import ./rework { Costed, History, Revision }
import ./spelling { spelled_date }
import ./stock { Entry, Refusal }

// A new entry counted for nothing until now, so its `was` is void.
pub data Change { was: Entry, now: Entry }

// Brings a product's books up to date with the changes that have just been saved to its entries.
// Returns how many corrections that took.
pub fn settle(edit tx: Tx, turn: Turn, product_id: Int, cause: Cause, changes: [Change]) -> Int {
  history = load_history(edit tx, product_id, changes)
  allow_time_for(edit tx, history)
  plan = postings.plan(history, cause, turn.closed_through) catch refusal { fail refused(refusal) }

  save_costings(edit tx, turn, plan.revisions)
  save_lots(edit tx, turn, product_id, history.lots, plan.lots)
  save_postings(edit tx, turn, product_id, plan.postings)
  plan.postings.count(posting => posting.reason != :entered)
}

// Postings are numbered in the order of the turns, so this marks a point in the books' history.
pub fn last_posting_id(edit tx: Tx, turn: Turn) -> Int {
  row.required(tx.one<Int>("select id from {turn.postings()} order by id desc limit 1"))
}

// Postgres ends a transaction that's idle for 3 s, so that a server that freezes can't hold the
// books. But one is also idle while its plan is worked out, so a large history gets longer.
fn allow_time_for(edit tx: Tx, history: History) {
  size = history.lots.size
    + history.tail.sum(each => each.goods.size)
    + history.earlier.sum(each => each.goods.size)
  if size < 1000 { return }

  ms = "{(limits.cpu_time * 2).ms()}"  // A busy machine takes longer than the CPU time.
  _ = tx.execute_one<Text>("select set_config('idle_in_transaction_session_timeout', {ms}, true)")
}

fn refused(refusal: Refusal) -> error.Error {
  match refusal {
    :out_of_stock(sale) => error.conflict(
      "too little would be in stock on {spelled_date(sale.date)} for a sale of {sale.units}",
      code: "out_of_stock",
    )
    :not_with_customer(entry) => error.conflict(
      "the customer wouldn't have {entry.units} of that sale to return on {spelled_date(entry.date)}",
      code: "not_with_customer",
    )
  }
}

// These only label fragments of SQL. `stet test` checks a statement with every fragment of the type
// that it takes, so a condition needs a different type from the part that goes inside it.
type EntryCondition {}
type TailCondition {}

data CostedRow is Row { entry: Entry, goods: json.AsText<List<Portion>>? }

// Returns entries in the order that they're costed. Only one that has just been added has no
// costing.
fn load_costed(edit tx: Tx, condition: sql.Fragment<EntryCondition>) -> List<Costed> {
  rows = tx.all<CostedRow>("""
    select entry.*, goods
    from {access.entries()} left join {access.costings()} on entry_id = id
    where {condition}
    order by date, kind <> 'purchase', id
    """)
  rows.map(each => Costed { entry: each.entry, goods: each.goods?.value else [] })
}

// A day's purchases come first, so that a delivery can supply any sale of its own date.
fn load_history(edit tx: Tx, product_id: Int, changes: [Change]) -> History {
  lots = tx.all<Portion>("""
    select * from {access.lots()} where product_id = {product_id} order by bought_on, purchase_id
    """)
  places = changes.map(
    each => (min(each.was.date, each.now.date), each.now.kind != :purchase, each.now.id)
  )
  (date, is_after_purchases, id) = places.min() else panic("some entry has changed")
  in_tail: sql.Fragment<TailCondition> =
    "(date, kind <> 'purchase', id) >= ({date}, {is_after_purchases}, {id})"
  var tail = load_costed(edit tx, "product_id = {product_id} and {in_tail}")
  formers = Map.of(changes, each => (each.was.id, each.was))
  for edit costed in tail { costed.was = formers.get(costed.entry.id) }

  sale_ids = tail.filter_map(each => each.entry.sale_id)
  earlier =
    load_costed(edit tx, "(id = any({sale_ids}) or sale_id = any({sale_ids})) and not ({in_tail})")
  History { lots, tail, earlier }
}

data CostingRow is Row { entry_id: Int, cost: Money, goods: json.AsText<List<Portion>> }

fn save_costings(edit tx: Tx, turn: Turn, revisions: [Revision]) {
  rows = revisions.map(revision => CostingRow {
    entry_id: revision.entry.id,
    cost: total_cost(revision.after),
    goods: json.AsText(revision.after),
  })

  _ = tx.insert_all(
    turn.costings(),
    rows,
    "(entry_id) do update set cost = excluded.cost, goods = excluded.goods",
  )
}

data LotRow is Row { product_id: Int, lot: Portion }

fn save_lots(edit tx: Tx, turn: Turn, product_id: Int, before: [Portion], after: [Portion]) {
  (had, has) = (Set.of(before), Set.of(after))
  stale_ids = before.filter(lot => not has.has(lot)).map(lot => lot.purchase_id)
  fresh = after.filter(lot => not had.has(lot)).map(lot => LotRow { product_id, lot })
  tx.execute("delete from {turn.lots()} where purchase_id = any({stale_ids})")
  _ = tx.insert_all(turn.lots(), fresh)
}

// At the commit, the database checks the product's totals against its lots.
fn save_postings(edit tx: Tx, turn: Turn, product_id: Int, new: [Posting]) {
  _ = tx.insert_all(turn.postings(), new)
  tx.must_change("""
    update {access.products_for(turn.clerk)}
    set purchased = purchased + {new.sum(posting => posting.purchased)},
      cost_of_sales = cost_of_sales + {new.sum(posting => posting.cost_of_sales)}
    where id = {product_id}
    """)
}
