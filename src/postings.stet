// Reports add up postings, which are only ever added. When an entry's cost changes, the difference
// is a new posting, in a month that's still open.
import json { Json }
import sql { Row }
import time { YearMonth }
import ./portions { Money, Portion, cents_in, total_cost }
import ./rework { Costed, History, Revision, cents_revised, revisions_to }
import ./stock { Entry, is_refusal_of }

// What a clerk has just done, and to which entry.
pub type Action = entered | voided | amended
pub data Cause { id: Int, action: Action }

// Any reason but the first makes a posting a correction.
pub type Reason =
  | entered
  | entered_late  // Its own month had been closed.
  | voided
  | amended
  | recosted_by_entry
  | recosted_by_void
  | recosted_by_amendment

pub Reason is Json, Row

// `purchased`, `revenue` and `cost_of_sales` are what it adds to its month's figures.
pub data Posting is Row {
  month: YearMonth,
  own_month: YearMonth,  // the month of the entry's date
  reason: Reason,
  entry_id: Int,
  cause_id: Int,
  customer_id: Int?,
  purchased: Money = 0,
  revenue: Money = 0,
  cost_of_sales: Money = 0,
  before: json.AsText<List<Portion>>,
  after: json.AsText<List<Portion>>,
}

spec fn month_number(month: YearMonth) -> Int { month.year * 12 + month.month }

pub spec fn is_open(month: YearMonth, closed_through: YearMonth?) -> Bool {
  if closed_through is some(closed) { month_number(month) > month_number(closed) } else { true }
}

// True if `month` is where something of `own_month` belongs.
spec fn is_booked_in(month: YearMonth, own_month: YearMonth, closed_through: YearMonth?) -> Bool {
  if is_open(own_month, closed_through) { return month == own_month }
  closed_through is some(closed) and month_number(month) == month_number(closed) + 1
}

fn booking_month(own_month: YearMonth, closed_through: YearMonth?) -> YearMonth {
  claim is_booked_in(result, own_month, closed_through)

  closed = closed_through else return own_month
  if own_month > closed { return own_month }
  closed.plus_months(1) else panic("a month that has ended has another after it")
}

table reason_for(is_cause: Bool, action: Action, is_month_closed: Bool) -> Reason {
  true  | :entered | false => :entered
  true  | :entered | true  => :entered_late
  true  | :voided  | _     => :voided
  true  | :amended | _     => :amended
  false | :entered | _     => :recosted_by_entry
  false | :voided  | _     => :recosted_by_void
  false | :amended | _     => :recosted_by_amendment
}

fn counted_amount(entry: Entry) -> Money {
  if entry.is_void { 0 } else { entry.amount }
}

// Posts the difference that a revision makes, to its entry's month and customer.
fn posting_for(revision: Revision, cause: Cause, closed_through: YearMonth?) -> Posting {
  require revision.was.kind == revision.entry.kind
  claim records(result, revision, cause, closed_through)

  entry = revision.entry
  cost = total_cost(revision.after) - total_cost(revision.before)
  amount = counted_amount(entry) - counted_amount(revision.was)
  own_month = entry.date.year_month()
  month = booking_month(own_month, closed_through)
  posting = Posting {
    month,
    own_month,
    reason: reason_for(entry.id == cause.id, cause.action, month != own_month),
    entry_id: entry.id,
    cause_id: cause.id,
    customer_id: entry.customer_id,
    before: json.AsText(revision.before),
    after: json.AsText(revision.after),
  }

  match entry.kind {
    :purchase => Posting { ..posting, purchased: cost }
    :sale => Posting { ..posting, revenue: amount, cost_of_sales: cost }
    :customer_return => Posting { ..posting, revenue: -amount, cost_of_sales: -cost }
  }
}

// An entry that goes to another month or customer is posted as if it were voided and entered again.
// One that only draws on other purchases, at the same cost, gets no posting.
fn postings_for(revision: Revision, cause: Cause, closed_through: YearMonth?) -> List<Posting> {
  require revision.was.kind == revision.entry.kind
  claim are_recorded(result, parts_due(revision, cause), cause, closed_through)
  claim result.sum(cents_kept) == cents_revised(revision)

  Revision { was, entry, before, after } = revision
  if was.date.year_month() != entry.date.year_month() or was.customer_id != entry.customer_id {
    taken_out = Revision { was, entry: was.voided(), before, after: [] }
    put_in = Revision { was: entry.voided(), entry, before: [], after }
    return [
      posting_for(taken_out, cause, closed_through),
      posting_for(put_in, cause, closed_through),
    ]
  }

  is_same = total_cost(after) == total_cost(before) and counted_amount(entry) == counted_amount(was)
  if is_same and entry.id != cause.id { [] } else { [posting_for(revision, cause, closed_through)] }
}

// What an entry's goods add to purchase cost, and to the cost of sales.
pub spec fn cents_purchased(entry: Entry, goods: [Portion]) -> Int {
  if entry.kind == :purchase { cents_in(goods) } else { 0 }
}

pub spec fn cents_sold(entry: Entry, goods: [Portion]) -> Int {
  match entry.kind {
    :purchase => 0
    :sale => cents_in(goods)
    :customer_return => -cents_in(goods)
  }
}

// What an entry adds to revenue, until it's voided.
pub spec fn cents_earned(entry: Entry) -> Int {
  if entry.is_void { return 0 }
  match entry.kind {
    :purchase => 0
    :sale => entry.amount.units
    :customer_return => -entry.amount.units
  }
}

// True if `posting` has all of this revision's figures, each in its own column, and says why.
pub spec fn records(
  posting: Posting,
  revision: Revision,
  cause: Cause,
  closed_through: YearMonth?,
) -> Bool {
  Revision { was, entry, before, after } = revision
  is_own = entry.id == cause.id
  is_late = not is_open(posting.own_month, closed_through)
  is_reason_true = match posting.reason {
    :entered => is_own and cause.action == :entered and not is_late
    :entered_late => is_own and cause.action == :entered and is_late
    :voided => is_own and cause.action == :voided
    :amended => is_own and cause.action == :amended
    :recosted_by_entry => not is_own and cause.action == :entered
    :recosted_by_void => not is_own and cause.action == :voided
    :recosted_by_amendment => not is_own and cause.action == :amended
  }

  (posting.entry_id, posting.cause_id, posting.customer_id)
      == (entry.id, cause.id, entry.customer_id)
    and posting.purchased.units == cents_purchased(entry, after) - cents_purchased(entry, before)
    and posting.cost_of_sales.units == cents_sold(entry, after) - cents_sold(entry, before)
    and posting.revenue.units == cents_earned(entry) - cents_earned(was)
    and posting.before.value == before
    and posting.after.value == after
    and posting.own_month == entry.date.year_month()
    and is_booked_in(posting.month, posting.own_month, closed_through)
    and is_reason_true
}

pub spec fn is_moved(was: Entry, entry: Entry) -> Bool {
  (was.date.year_month(), was.customer_id) != (entry.date.year_month(), entry.customer_id)
}

spec fn cents_counted(entry: Entry) -> Int {
  if entry.is_void { 0 } else { entry.amount.units }
}

// The parts of a revision that are each due a posting.
pub spec fn parts_due(revision: Revision, cause: Cause) -> [Revision] {
  Revision { was, entry, before, after } = revision
  if is_moved(was, entry) {
    return [
      Revision { was, entry: Entry { ..was, is_void: true }, before, after: [] },
      Revision { was: Entry { ..entry, is_void: true }, entry, before: [], after },
    ]
  }

  is_due = entry.id == cause.id
    or cents_in(after) != cents_in(before)
    or cents_counted(entry) != cents_counted(was)
  if is_due { [revision] } else { [] }
}

pub spec fn all_due(revisions: [Revision], cause: Cause) -> [Revision] {
  last = revisions.last() else return []
  all_due(revisions[..revisions.size - 1], cause) + parts_due(last, cause)
}

// True if there's one posting for each of `due`, in order, and no other.
pub spec fn are_recorded(
  postings: [Posting],
  due: [Revision],
  cause: Cause,
  closed_through: YearMonth?,
) -> Bool {
  postings.size == due.size
    and every at in 0..due.size { records(postings[at], due[at], cause, closed_through) }
}

// All that has to be saved after one change to a product's entries.
pub data Plan {
  lots: List<Portion>,
  revisions: List<Revision>,
  postings: List<Posting>,
  tail: ProofOnly<List<Costed>>,  // the history's, with the goods that each entry moves now
}

spec fn cents_kept(posting: Posting) -> Int {
  posting.purchased.units - posting.cost_of_sales.units
}

pub fn plan(history: History, cause: Cause, closed_through: YearMonth?) -> Plan {
  // Purchase cost, less the cost of sales, moves by exactly as much as the value on hand.
  claim if succeeds {
    result.postings.sum(cents_kept) == cents_in(result.lots) - cents_in(history.lots)
  }

  claim if succeeds {
    every posting in result.postings { is_open(posting.month, closed_through) }
  }

  // The entries get the goods that the rules give them, unless one would run short.
  claim if succeeds {
    history.is_reworked_to(result.tail, result.lots, result.revisions)
  }

  claim fails == any at in 0..history.tail.size { history.runs_short_at(at) }
  claim if fails refusal { history.is_refused_by(refusal) }

  claim if succeeds {
    are_recorded(result.postings, all_due(result.revisions, cause), cause, closed_through)
  }

  reworked = rework.rework(history)
  var postings = List<Posting>()
  for at, revision in reworked.revisions {
    // The postings so far move the value on hand by as much as their revisions do.
    invariant postings.sum(cents_kept) == reworked.revisions[..at].sum(cents_revised)
    invariant are_recorded(
      postings,
      all_due(reworked.revisions[..at], cause),
      cause,
      closed_through,
    )

    postings.append(postings_for(revision, cause, closed_through))
  }

  Plan { lots: reworked.lots, revisions: reworked.revisions, postings, tail: reworked.tail }
}
