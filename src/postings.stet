// Reports add up postings, which are only ever added. When an entry's cost changes, the difference
// is a new posting, in a month that's still open.
import json { Json }
import sql { Row }
import time { YearMonth }
import ./portions { Money, Portion, cents_in, total_cost }
import ./rework { Costed, History, Revision, cents_revised, revisions_to }
import ./stock { Entry, is_refusal_of }

// Any reason but the first makes a posting a correction.
pub type Reason =
  | entered
  | entered_late  // Its own month had been closed.
  | voided
  | recosted_by_entry
  | recosted_by_void

pub Reason is Json, Row

// `purchased`, `revenue` and `cost_of_sales` are what it adds to its month's figures.
pub data Posting is Row {
  month: YearMonth,
  own_month: YearMonth,  // the month of the entry's date
  reason: Reason,
  entry_id: Int,
  cause_id: Int,
  customer_id: Int?,
  purchased: Money = 0,
  revenue: Money = 0,
  cost_of_sales: Money = 0,
  before: json.AsText<List<Portion>>,
  after: json.AsText<List<Portion>>,
}

spec fn month_number(month: YearMonth) -> Int { month.year * 12 + month.month }

pub spec fn is_open(month: YearMonth, closed_through: YearMonth?) -> Bool {
  if closed_through is some(closed) { month_number(month) > month_number(closed) } else { true }
}

// True if `month` is where something of `own_month` belongs.
spec fn is_booked_in(month: YearMonth, own_month: YearMonth, closed_through: YearMonth?) -> Bool {
  if is_open(own_month, closed_through) { return month == own_month }
  closed_through is some(closed) and month_number(month) == month_number(closed) + 1
}

fn booking_month(own_month: YearMonth, closed_through: YearMonth?) -> YearMonth {
  claim is_booked_in(result, own_month, closed_through)

  closed = closed_through else return own_month
  if own_month > closed { return own_month }
  closed.plus_months(1) else panic("a month that has ended has another after it")
}

table reason_for(is_cause: Bool, is_cause_void: Bool, is_month_closed: Bool) -> Reason {
  true  | false | false => :entered
  true  | false | true  => :entered_late
  true  | true  | _     => :voided
  false | false | _     => :recosted_by_entry
  false | true  | _     => :recosted_by_void
}

// Returns none if the entry only draws on other purchases, at the same cost.
fn posting_for(revision: Revision, cause: Entry, closed_through: YearMonth?) -> Posting? {
  claim (result is none)
    == (revision.entry.id != cause.id and cents_in(revision.after) == cents_in(revision.before))
  claim if result is some(posting) { records(posting, revision, cause, closed_through) }
  claim if result is some(posting) {
    posting.purchased.units - posting.cost_of_sales.units == cents_revised(revision)
      and posting.own_month == revision.entry.date.year_month()
      and is_booked_in(posting.month, posting.own_month, closed_through)
      and is_explained(posting, cause)
  }

  entry = revision.entry
  is_cause = entry.id == cause.id
  cost = total_cost(revision.after) - total_cost(revision.before)
  if not is_cause and cost == 0 { return none }

  own_month = entry.date.year_month()
  month = booking_month(own_month, closed_through)
  reason = reason_for(is_cause, cause.is_void, month != own_month)
  amount: Money = if not is_cause {
    0
  } else if cause.is_void {
    -entry.amount
  } else {
    entry.amount
  }

  posting = Posting {
    month,
    own_month,
    reason,
    entry_id: entry.id,
    cause_id: cause.id,
    customer_id: entry.customer_id,
    before: json.AsText(revision.before),
    after: json.AsText(revision.after),
  }

  match entry.kind {
    :purchase => Posting { ..posting, purchased: cost }
    :sale => Posting { ..posting, revenue: amount, cost_of_sales: cost }
    :customer_return => Posting { ..posting, revenue: -amount, cost_of_sales: -cost }
  }
}

// A posting names its cause, and only a new entry's own posting, in its own month, isn't a
// correction. Working an entry out again never changes what the customer paid.
spec fn is_explained(posting: Posting, cause: Entry) -> Bool {
  is_own = posting.entry_id == cause.id
  posting.cause_id == cause.id
    and (posting.reason != :entered
      or (is_own and not cause.is_void and posting.month == posting.own_month))
    and (is_own or posting.revenue == 0)
}

// What an entry's goods add to purchase cost, and to the cost of sales.
pub spec fn cents_purchased(entry: Entry, goods: [Portion]) -> Int {
  if entry.kind == :purchase { cents_in(goods) } else { 0 }
}

pub spec fn cents_sold(entry: Entry, goods: [Portion]) -> Int {
  match entry.kind {
    :purchase => 0
    :sale => cents_in(goods)
    :customer_return => -cents_in(goods)
  }
}

// What an entry adds to revenue, until it's voided.
pub spec fn cents_earned(entry: Entry) -> Int {
  match entry.kind {
    :purchase => 0
    :sale => entry.amount.units
    :customer_return => -entry.amount.units
  }
}

// True if `posting` has all of this revision's figures, each in its own column, and says why.
pub spec fn records(
  posting: Posting,
  revision: Revision,
  cause: Entry,
  closed_through: YearMonth?,
) -> Bool {
  Revision { was: _, entry, before, after } = revision
  is_own = entry.id == cause.id
  revenue = if not is_own {
    0
  } else if cause.is_void {
    -cents_earned(entry)
  } else {
    cents_earned(entry)
  }

  is_reason_true = match posting.reason {
    :entered => is_own and not cause.is_void and is_open(posting.own_month, closed_through)
    :entered_late => is_own and not cause.is_void and not is_open(posting.own_month, closed_through)
    :voided => is_own and cause.is_void
    :recosted_by_entry => not is_own and not cause.is_void
    :recosted_by_void => not is_own and cause.is_void
  }

  (posting.entry_id, posting.cause_id, posting.customer_id)
      == (entry.id, cause.id, entry.customer_id)
    and posting.purchased.units == cents_purchased(entry, after) - cents_purchased(entry, before)
    and posting.cost_of_sales.units == cents_sold(entry, after) - cents_sold(entry, before)
    and posting.revenue.units == revenue
    and posting.before.value == before
    and posting.after.value == after
    and posting.own_month == entry.date.year_month()
    and is_booked_in(posting.month, posting.own_month, closed_through)
    and is_reason_true
}

pub spec fn needs_posting(revision: Revision, cause: Entry) -> Bool {
  revision.entry.id == cause.id or cents_in(revision.after) != cents_in(revision.before)
}

// True if there's one posting for each revision that needs one, in order, and no other.
pub spec fn are_recorded(
  postings: [Posting],
  revisions: [Revision],
  cause: Entry,
  closed_through: YearMonth?,
) -> Bool {
  due = revisions.filter(revision => needs_posting(revision, cause))
  postings.size == due.size
    and every at in 0..due.size { records(postings[at], due[at], cause, closed_through) }
}

// All that has to be saved after one change to a product's entries.
pub data Plan {
  lots: List<Portion>,
  revisions: List<Revision>,
  postings: List<Posting>,
  tail: ProofOnly<List<Costed>>,  // the history's, with the goods that each entry moves now
}

spec fn cents_kept(posting: Posting) -> Int {
  posting.purchased.units - posting.cost_of_sales.units
}

// The first entry of the history's tail is the one that has changed.
pub fn plan(history: History, closed_through: YearMonth?) -> Plan {
  require not history.tail.is_empty()

  // Purchase cost, less the cost of sales, moves by exactly as much as the value on hand.
  claim if succeeds {
    result.postings.sum(cents_kept) == cents_in(result.lots) - cents_in(history.lots)
  }

  claim if succeeds {
    every posting in result.postings { is_open(posting.month, closed_through) }
  }

  claim if succeeds {
    every posting in result.postings {
      is_booked_in(posting.month, posting.own_month, closed_through)
        and is_explained(posting, history.tail[0].entry)
    }
  }

  // The entries get the goods that the rules give them, unless one would run short.
  claim if succeeds {
    history.is_reworked_to(result.tail, result.lots, result.revisions)
  }

  claim fails == any at in 0..history.tail.size { history.runs_short_at(at) }
  claim if fails refusal { history.is_refused_by(refusal) }

  claim if succeeds {
    are_recorded(result.postings, result.revisions, history.tail[0].entry, closed_through)
  }

  cause = history.tail[0].entry
  reworked = rework.rework(history)
  var postings = List<Posting>()
  for at, revision in reworked.revisions {
    invariant postings.sum(cents_kept) == reworked.revisions[..at].sum(cents_revised)

    if posting_for(revision, cause, closed_through) is some(posting) { postings.push(posting) }
  }

  Plan { lots: reworked.lots, revisions: reworked.revisions, postings, tail: reworked.tail }
}
