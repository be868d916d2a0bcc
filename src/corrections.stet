// Lists the postings that correct something, and says in words why each was made.
import json { Json }
import sql { Row }
import time { Date, YearMonth }
import server/db { Page, Tx }
import server/http
import ./access { Accountant }
import ./details { Details }
import ./limits { CorrectionPaging }
import ./portions { Money, Portion, total_cost }
import ./postings { Posting, Reason }
import ./routes
import ./stock { Kind }

pub fn add_routes(edit router: http.Router<Text>) {
  router.with(
    limits.for_large_entries(),
    group => routes.query(edit group, "GET /corrections", list_corrections),
  )
}

// `month` is where a correction is booked, and `own_month` is the one that it corrects.
data Filter is http.Query {
  month: YearMonth? = none,
  own_month: YearMonth? = none,
  customer_id: Int? = none,
  entry_id: Int? = none,
  cause_id: Int? = none,
}

// An entry as it was when a correction was made, since a closed month's corrections never change.
data Mention is Json, Row {
  id: Int,
  kind: Kind,
  product_id: Int,
  date: Date,
  units: Int,
  reference: Text?,
}

data Posted is Row { id: Int, posted_at: Moment, posting: Posting }

data Correction is Json {
  id: Int,
  explanation: Text,
  reason: Reason,
  month: YearMonth,
  own_month: YearMonth,
  posted_at: Moment,
  customer_id: Int?,
  entry: Mention,
  cause: Mention,
  purchased: Money,
  revenue: Money,
  cost_of_sales: Money,
  margin: Money,
  goods_before: List<Portion>,
  goods_after: List<Portion>,
}

fn list_corrections(
  accountant: Accountant,
  edit tx: Tx,
  filter: Filter,
  paging: CorrectionPaging,
) -> Page<Correction> {
  var rows = accountant.postings().where("reason <> 'entered'")
  if filter.month is some(month) { rows = rows.where("month = {month}") }
  if filter.own_month is some(month) { rows = rows.where("own_month = {month}") }
  if filter.customer_id is some(id) { rows = rows.where("customer_id = {id}") }
  if filter.entry_id is some(id) { rows = rows.where("entry_id = {id}") }
  if filter.cause_id is some(id) { rows = rows.where("cause_id = {id}") }
  wanted = shortened_to_fit(edit tx, rows, paging.page())
  page = tx.page<Posted>(rows, "id", wanted)

  ids = page.items.map(item => item.id)
  mentions = load_mentions(edit tx, accountant, ids)
  amended = load_amendments(edit tx, accountant, ids)
  Page { items: page.items.map(item => correction(item, mentions, amended)), next: page.next }
}

fn Mention.saying(self, details: Details) -> Mention {
  Mention { ..self, date: details.date, units: details.units, reference: details.reference }
}

data MentionRow is Row { posting_id: Int, now: Mention, former: json.AsText<Details>? }

// Returns each posting's entry and cause, by the posting's id and theirs. If one has been restated
// since, the first such record has what it said then.
fn load_mentions(
  edit tx: Tx,
  accountant: Accountant,
  posting_ids: [Int],
) -> Map<(Int, Int), Mention> {
  rows = tx.all<MentionRow>("""
    select posting.id as posting_id, entry.*, (
        select restatement.before from {access.restatements()}
        where restatement.entry_id = entry.id and after_posting_id >= posting.id
        order by after_posting_id limit 1) as former
    from {accountant.postings()} join {access.entries()} on entry.id = any(array[entry_id, cause_id])
    where posting.id = any({posting_ids})
    """)
  Map.of(rows, row => {
    mention = if row.former is some(former) { row.now.saying(former.value) } else { copy row.now }
    ((row.posting_id, mention.id), mention)
  })
}

// The amendment behind a correction. It has the customers' names as they were then, if it changed
// the customer. The refunds are those of the corrected entry, if it's a return whose refund
// changed.
data Amended is Row {
  posting_id: Int,
  note: Text,
  before: json.AsText<Details>,
  after: json.AsText<Details>,
  old_customer: Text?,
  new_customer: Text?,
  old_refund: Money?,
  new_refund: Money?,
}

// A posting's amendment is the last one before it. Nothing that this reads ever changes.
fn load_amendments(edit tx: Tx, accountant: Accountant, posting_ids: [Int]) -> Map<Int, Amended> {
  rows = tx.all<Amended>("""
    select posting.id as posting_id, note, own.before, own.after,
      (select name from {access.amendment_names()} kept
        where (kept.after_posting_id, kept.customer_id)
          = (own.after_posting_id, (own.before ->> 'customer_id')::bigint)) as old_customer,
      (select name from {access.amendment_names()} kept
        where (kept.after_posting_id, kept.customer_id)
          = (own.after_posting_id, (own.after ->> 'customer_id')::bigint)) as new_customer,
      (back.before ->> 'amount')::numeric as old_refund,
      (back.after ->> 'amount')::numeric as new_refund
    from {accountant.postings()}
      join {access.entries()} on entry.id = posting.entry_id
      join {access.amendments()} on amendment.after_posting_id = (
        select max(after_posting_id) from {access.amendments()} where after_posting_id < posting.id)
      join {access.restatements()} own
        on (own.entry_id, own.after_posting_id) = (posting.cause_id, amendment.after_posting_id)
      left join {access.restatements()} back
        on (back.entry_id, back.after_posting_id) = (entry.id, amendment.after_posting_id)
          and entry.kind = 'customer_return' and back.before -> 'amount' <> back.after -> 'amount'
    where posting.id = any({posting_ids}) and reason in ('amended', 'recosted_by_amendment')
    """)
  Map.of(rows, row => (row.posting_id, row))
}

// These come to about 1.5 MB of JSON.
const max_portions_per_page = 20_000

data Numbered is Row { id: Int }

// A correction lists every purchase that its entry drew on, so a full page could be too large to
// read. The first correction always stays, however large it is.
fn shortened_to_fit(
  edit tx: Tx,
  rows: sql.Rows<access.Postings>,
  wanted: db.PageRequest,
) -> db.PageRequest {
  ids = tx.page<Numbered>(rows, "id", wanted).items.map(item => item.id)
  running_totals = tx.all<Int>("""
    select sum(jsonb_array_length(before) + jsonb_array_length(after)) over (order by id)
    from {rows} where id = any({ids})
    """)
  db.PageRequest {
    ..wanted,
    limit: max(running_totals.count(total => total <= max_portions_per_page), 1),
  }
}

fn correction(
  posted: Posted,
  mentions: Map<(Int, Int), Mention>,
  amended: Map<Int, Amended>,
) -> Correction {
  posting = posted.posting
  entry = mentions.get((posted.id, posting.entry_id)) else panic("a foreign key keeps the entry")
  cause = mentions.get((posted.id, posting.cause_id)) else panic("a foreign key keeps the cause")
  Correction {
    id: posted.id,
    explanation: explain(posted, entry, cause, amended.get(posted.id)),
    reason: posting.reason,
    month: posting.month,
    own_month: posting.own_month,
    posted_at: posted.posted_at,
    customer_id: posting.customer_id,
    entry,
    cause,
    purchased: posting.purchased,
    revenue: posting.revenue,
    cost_of_sales: posting.cost_of_sales,
    margin: margin_of(posting),
    goods_before: posting.before.value,
    goods_after: posting.after.value,
  }
}

fn margin_of(posting: Posting) -> Money { posting.revenue - posting.cost_of_sales }

// ## Wording

// Closed months show these words, so they can't be changed for corrections that have been made.
fn explain(posted: Posted, entry: Mention, cause: Mention, amendment: Amended?) -> Text {
  posting = posted.posting
  var text = "On {time.date(posted.posted_at)}, {described(cause)} was {verb(posting.reason)}."
  if amendment is some(amended) {
    text.add(" {changes_in(amended, cause.kind)}. The note says \"{amended.note}\".")
    text.add(effects_of(amended, posting, entry))
  } else if entry.id != cause.id {
    text.add(cost_change(posting, entry))
  }

  text.add(
    if entry.kind == :purchase {
      " Purchase cost {moved_by(posting.purchased)}."
    } else {
      " The margin {moved_by(margin_of(posting))}."
    }
  )

  if posting.month != posting.own_month {
    text.add(" {posting.own_month} was closed, so this is booked in {posting.month}.")
  }

  text
}

fn cost_change(posting: Posting, entry: Mention) -> Text {
  (before, after) = (total_cost(posting.before.value), total_cost(posting.after.value))
  " That changed the cost of {described(entry)} from {before} to {after}."
}

fn changes_in(amended: Amended, kind: Kind) -> Text {
  (before, after) = (amended.before.value, amended.after.value)
  changed = after.unlike(before, kind)
  var changes = List<Text>()
  if changed.date is not none { changes.push("date went from {before.date} to {after.date}") }
  if changed.units is not none {
    changes.push("units went from {before.units} to {after.units}")
  }

  if changed.amount is not none {
    changes.push("amount went from {before.amount} to {after.amount}")
  }

  if changed.customer_id is not none {
    was = customer_named(before.customer_id, amended.old_customer)
    changes.push(
      "customer went from {was} to {customer_named(after.customer_id, amended.new_customer)}"
    )
  }

  if changed.reference is not none {
    changes.push("reference went from {quoted(before.reference)} to {quoted(after.reference)}")
  }

  "Its {changes.join(", and its ")}"
}

fn customer_named(id: Int?, name: Text?) -> Text {
  "{id else panic("a sale has a customer")} ({name else panic("its amendment keeps the name")})"
}

fn quoted(reference: Text?) -> Text {
  if reference is some(words) { "\"{words}\"" } else { "none" }
}

// An entry that isn't void has goods. So a posting only lacks them, before or after, if it's one of
// the two that move an entry.
fn effects_of(amended: Amended, posting: Posting, entry: Mention) -> Text {
  var text = ""
  if amended.old_refund is some(before) and amended.new_refund is some(after) {
    text.add(" That changed the refund of {described(entry)} from {before} to {after}.")
  }

  customer = if posting.customer_id is some(id) { " for customer {id}" } else { "" }
  place = "{posting.own_month}{customer}"
  if posting.after.value.is_empty() {
    text.add(" This takes the old figures of {noun(entry.kind)} {entry.id} out of {place}.")
  } else if posting.before.value.is_empty() {
    text.add(" This puts the new figures of {noun(entry.kind)} {entry.id} into {place}.")
  } else if posting.cost_of_sales != 0 {
    text.add(cost_change(posting, entry))
  }

  text
}

table verb(reason: Reason) -> Str {
  :entered or :entered_late or :recosted_by_entry => "entered"
  :voided or :recosted_by_void                    => "voided"
  :amended or :recosted_by_amendment              => "amended"
}

table noun(kind: Kind) -> Str {
  :purchase        => "purchase"
  :sale            => "sale"
  :customer_return => "return"
}

fn described(entry: Mention) -> Text {
  reference = if entry.reference is some(words) { ", {words}" } else { "" }
  "{noun(entry.kind)} {entry.id} ({entry.units.with_noun("unit", "units")} on {entry.date}{reference})"
}

fn moved_by(change: Money) -> Text {
  if change == 0 { return "is unchanged" }
  if change > 0 { "rose by {change}" } else { "fell by {-change}" }
}
