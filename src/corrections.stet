// Lists the postings that correct something, and says in words why each was made.
import json { Json }
import sql { Row }
import time { Date, YearMonth }
import server/db { Page, Tx }
import server/http
import server/owned
import server/verbs { Verbs }
import ./access { Accountant }
import ./books
import ./details { Details }
import ./portions { Money, Portion, total_cost }
import ./postings { Posting, Reason }
import ./stock { Kind }

pub fn add_routes(edit router: http.Router<Text>) {
  router.with(books.route_limits(), group => group.query("GET /corrections", list_corrections))
}

// `month` is where a correction is booked, and `own_month` is the one that it corrects.
data Filter is http.Query {
  month: YearMonth? = none,
  own_month: YearMonth? = none,
  customer_id: Int? = none,
  entry_id: Int? = none,
  cause_id: Int? = none,
}

// An entry as it was when a correction was made, since a closed month's corrections never change.
data Mention is Json, Row {
  id: Int,
  kind: Kind,
  product_id: Int,
  date: Date,
  units: Int,
  reference: Text?,
}

data Posted is Row { id: Int, posted_at: Moment, posting: Posting }

data Correction is Json {
  id: Int,
  explanation: Text,
  reason: Reason,
  month: YearMonth,
  own_month: YearMonth,
  posted_at: Moment,
  customer_id: Int?,
  entry: Mention,
  cause: Mention,
  purchased: Money,
  revenue: Money,
  cost_of_sales: Money,
  margin: Money,
  goods_before: List<Portion>,
  goods_after: List<Portion>,
}

fn list_corrections(
  accountant: Accountant,
  edit tx: Tx,
  filter: Filter,
  paging: owned.Wanted<100>,
) -> Page<Correction> {
  var rows = accountant.postings().where("reason <> 'entered'")
  if filter.month is some(month) { rows = rows.where("month = {month}") }
  if filter.own_month is some(month) { rows = rows.where("own_month = {month}") }
  if filter.customer_id is some(id) { rows = rows.where("customer_id = {id}") }
  if filter.entry_id is some(id) { rows = rows.where("entry_id = {id}") }
  if filter.cause_id is some(id) { rows = rows.where("cause_id = {id}") }
  wanted = shortened_to_fit(edit tx, rows, paging.page())
  page = tx.page<Posted>(rows, "id", wanted)

  mentions = load_mentions(edit tx, accountant, page.items.map(item => item.id))
  Page { items: page.items.map(item => correction(item, mentions)), next: page.next }
}

fn Mention.saying(self, details: Details) -> Mention {
  Mention { ..self, date: details.date, units: details.units, reference: details.reference }
}

data MentionRow is Row { posting_id: Int, now: Mention, former: json.AsText<Details>? }

// Returns each posting's entry and cause, by the posting's id and theirs. If one has been restated
// since, the first such record has what it said then.
fn load_mentions(
  edit tx: Tx,
  accountant: Accountant,
  posting_ids: [Int],
) -> Map<(Int, Int), Mention> {
  rows = tx.all<MentionRow>("""
    select posting.id as posting_id, entry.*, (
        select restatement.before from {access.restatements()}
        where restatement.entry_id = entry.id and after_posting_id >= posting.id
        order by after_posting_id limit 1) as former
    from {accountant.postings()} join {access.entries()} on entry.id = any(array[entry_id, cause_id])
    where posting.id = any({posting_ids})
    """)
  Map.of(rows, row => {
    mention = if row.former is some(former) { row.now.saying(former.value) } else { copy row.now }
    ((row.posting_id, mention.id), mention)
  })
}

// These come to about 1.5 MB of JSON.
const max_portions_per_page = 20_000

data Numbered is Row { id: Int }

// A correction lists every purchase that its entry drew on, so a full page could be too large to
// read. The first correction always stays, however large it is.
fn shortened_to_fit(
  edit tx: Tx,
  rows: sql.Rows<access.Postings>,
  wanted: db.PageRequest,
) -> db.PageRequest {
  ids = tx.page<Numbered>(rows, "id", wanted).items.map(item => item.id)
  running_totals = tx.all<Int>("""
    select sum(jsonb_array_length(before) + jsonb_array_length(after)) over (order by id)
    from {rows} where id = any({ids})
    """)
  db.PageRequest {
    ..wanted,
    limit: max(running_totals.count(total => total <= max_portions_per_page), 1),
  }
}

fn correction(posted: Posted, mentions: Map<(Int, Int), Mention>) -> Correction {
  posting = posted.posting
  entry = mentions.get((posted.id, posting.entry_id)) else panic("a foreign key keeps the entry")
  cause = mentions.get((posted.id, posting.cause_id)) else panic("a foreign key keeps the cause")
  Correction {
    id: posted.id,
    explanation: explain(posted, entry, cause),
    reason: posting.reason,
    month: posting.month,
    own_month: posting.own_month,
    posted_at: posted.posted_at,
    customer_id: posting.customer_id,
    entry,
    cause,
    purchased: posting.purchased,
    revenue: posting.revenue,
    cost_of_sales: posting.cost_of_sales,
    margin: margin_of(posting),
    goods_before: posting.before.value,
    goods_after: posting.after.value,
  }
}

fn margin_of(posting: Posting) -> Money { posting.revenue - posting.cost_of_sales }

// ## Wording

fn explain(posted: Posted, entry: Mention, cause: Mention) -> Text {
  posting = posted.posting
  var text = "On {time.date(posted.posted_at)}, {described(cause)} was {verb(posting.reason)}."
  if entry.id != cause.id {
    (before, after) = (total_cost(posting.before.value), total_cost(posting.after.value))
    text.add(" That changed the cost of {described(entry)} from {before} to {after}.")
  }

  text.add(
    if entry.kind == :purchase {
      " Purchase cost {moved_by(posting.purchased)}."
    } else {
      " The margin {moved_by(margin_of(posting))}."
    }
  )

  if posting.month != posting.own_month {
    text.add(" {posting.own_month} was closed, so this is booked in {posting.month}.")
  }

  text
}

table verb(reason: Reason) -> Str {
  :entered or :entered_late or :recosted_by_entry => "entered"
  :voided or :recosted_by_void                    => "voided"
  :amended or :recosted_by_amendment              => "amended"
}

table noun(kind: Kind) -> Str {
  :purchase        => "purchase"
  :sale            => "sale"
  :customer_return => "return"
}

fn described(entry: Mention) -> Text {
  reference = if entry.reference is some(words) { ", {words}" } else { "" }
  "{noun(entry.kind)} {entry.id} ({entry.units.with_noun("unit", "units")} on {entry.date}{reference})"
}

fn moved_by(change: Money) -> Text {
  if change == 0 { return "is unchanged" }
  if change > 0 { "rose by {change}" } else { "fell by {-change}" }
}
