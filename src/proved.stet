// What a plan does to a product's whole books. The code only sees the entries from the first
// changed one on, so these claims add the `head` of entries before it. Nothing here is ever run.
import time { YearMonth }
import ./portions { Measure, Portion, Purchase, amount_in, cents_in }
import ./postings {
  Cause, Posting, all_due, are_recorded, cents_earned, cents_purchased, cents_sold, is_moved,
  parts_due, plan, records,
}
import ./rework { Costed, History, Revision, is_revised, revision_of, revisions_to }
import ./stock { Entry }
import ./rules {
  has_right_goods, is_real, left_on_hand, left_with_customer, runs_short, units_gained,
  units_handed_over,
}

// True if each entry has the goods that the rules give it, counting from an empty warehouse.
spec fn is_costed_right(entries: [Costed]) -> Bool {
  every at in 0..entries.size { is_right_after(entries[..at], entries[at]) }
}

spec fn is_right_after(before: [Costed], next: Costed) -> Bool {
  has_right_goods(
    next,
    measure => left_on_hand(before, measure),
    (id, measure) => left_with_customer(before, id, measure),
  )
}

// What these claims take on trust from books.load_history: the lots are what all the entries
// left, and `earlier` has all that the head says of each sale that the tail has a return from.
spec fn is_loaded_after(history: History, head: [Costed]) -> Bool {
  not history.tail.is_empty()
    and (every measure: Measure {
      amount_in(history.lots, measure) == left_on_hand(head + history.tail, measure)
    })
    and every costed in history.tail {
      every measure: Measure {
        if costed.entry.sale_id is some(id) {
          left_with_customer(history.earlier, id, measure) == left_with_customer(head, id, measure)
        }
      }
    }
}

// However late an entry, a void or an amendment comes, all the entries end up costed by the rules
// as they now stand, and the lots are again what they leave.
pub proof fn books_stay_right(head: [Costed], history: History, cause: Cause, closed: YearMonth?) {
  require is_costed_right(head), is_loaded_after(history, head)
  claim if plan(history, cause, closed) returns planned {
    is_costed_right(head + planned.tail) and every measure: Measure {
      amount_in(planned.lots, measure) == left_on_hand(head + planned.tail, measure)
    }
  }

  if plan(history, cause, closed) returns planned {
    prove every at in 0..planned.tail.size {
      is_right_after(head + planned.tail[..at], planned.tail[at])
    } by {
      one_entry_is_right(head, history, planned.tail[..at], planned.tail[at])
    }
  }
}

// A change is refused just when, counting from an empty warehouse, some entry would run short.
pub proof fn only_a_shortage_is_refused(
  head: [Costed],
  history: History,
  cause: Cause,
  closed: YearMonth?,
) {
  require is_costed_right(head), is_loaded_after(history, head)

  spec is_short = any at in 0..history.tail.size {
    runs_short(head + history.tail[..at + 1], 0, _ => 0)
  }

  claim if plan(history, cause, closed) fails _ { is_short }
  claim if plan(history, cause, closed) returns _ { not is_short }

  prove every at in 0..history.tail.size {
    history.runs_short_at(at) == runs_short(head + history.tail[..at + 1], 0, _ => 0)
  } by {
    one_entry_is_short(head, history, at)
  }
}

// Nothing is sold that wasn't there, and no value is left on an empty shelf.
pub proof fn no_purchase_is_overdrawn(entries: [Costed], purchase: Purchase, sale_id: Int) {
  require is_costed_right(entries)
  claim is_real(
    left_on_hand(entries, :units_from(purchase)),
    left_on_hand(entries, :cents_from(purchase)),
  )

  // No more units or cost come back than left. When all the units are back, so is all the cost.
  claim is_real(
    left_with_customer(entries, sale_id, :units_from(purchase)),
    left_with_customer(entries, sale_id, :cents_from(purchase)),
  )

  if entries.last() is some(last) {
    before = entries[..entries.size - 1]
    no_purchase_is_overdrawn(before, purchase, sale_id)
    rules.taking_is_real(last.goods, purchase, measure => left_on_hand(before, measure))
    rules.taking_is_real(
      last.goods,
      purchase,
      measure => left_with_customer(before, sale_id, measure),
    )
  }
}

// No entry's cost or revenue changes without a posting that says by how much, for which customer
// and because of which entry. The entry that caused it gets one even if its figures stay. Unless
// it's a new entry's own, that's listed as a correction.
pub proof fn each_change_is_posted(history: History, cause: Cause, closed: YearMonth?, at: Int) {
  require 0 <= at < history.tail.size

  spec saved = history.tail[at]
  spec entry = saved.entry
  spec earned = cents_earned(entry) - cents_earned(saved.former())

  require keep_their_kinds(history.tail), not is_moved(saved.former(), entry)

  claim if plan(history, cause, closed) returns planned {
    after = planned.tail[at].goods
    if cents_in(after) != cents_in(saved.goods)
        or earned != 0
        or (entry.id == cause.id and saved.was is not none) {
      any posting in planned.postings {
        (posting.entry_id, posting.cause_id, posting.customer_id)
            == (entry.id, cause.id, entry.customer_id)
          and posting.cost_of_sales.units
            == cents_sold(entry, after) - cents_sold(entry, saved.goods)
          and posting.revenue.units == earned
          and (cause == Cause { id: entry.id, action: :entered } or posting.reason != :entered)
      }
    }
  }

  if plan(history, cause, closed) returns planned {
    change_is_recorded(history.tail, planned.tail, planned.postings, cause, closed, at)
  }
}

// An entry that goes to another month or customer has all its old figures taken out of the old
// ones, and all its new figures put into the new.
pub proof fn each_move_is_posted(history: History, cause: Cause, closed: YearMonth?, at: Int) {
  require 0 <= at < history.tail.size

  spec saved = history.tail[at]

  require is_moved(saved.former(), saved.entry)

  claim if plan(history, cause, closed) returns planned {
    (any posting in planned.postings { is_all_of(posting, -1, saved.former(), saved.goods) })
      and any posting in planned.postings {
        is_all_of(posting, 1, saved.entry, planned.tail[at].goods)
      }
  }

  if plan(history, cause, closed) returns planned {
    change_is_recorded(history.tail, planned.tail, planned.postings, cause, closed, at)
  }
}

spec fn is_all_of(posting: Posting, sign: Int, entry: Entry, goods: [Portion]) -> Bool {
  (posting.entry_id, posting.own_month, posting.customer_id)
      == (entry.id, entry.date.year_month(), entry.customer_id)
    and posting.purchased.units == sign * cents_purchased(entry, goods)
    and posting.revenue.units == sign * cents_earned(entry)
    and posting.cost_of_sales.units == sign * cents_sold(entry, goods)
}

// Working an entry out again never changes what the customer paid.
pub proof fn only_changed_entries_post_revenue(history: History, cause: Cause, closed: YearMonth?) {
  claim if plan(history, cause, closed) returns planned {
    every posting in planned.postings {
      posting.revenue == 0 or is_changed(history.tail, posting.entry_id)
    }
  }

  if plan(history, cause, closed) returns planned {
    revenue_is_due_to_changes(history.tail, planned.tail, cause)
  }
}

spec fn is_changed(tail: [Costed], id: Int) -> Bool {
  any saved in tail {
    saved.was is some(was) and (id == was.id or id == saved.entry.id)
  }
}

// One of the totals that the reports add up, over all months.
spec type Total = purchased | revenue_from(Int?) | cost_of_sales_to(Int?)

spec fn cents_posted(posting: Posting, total: Total) -> Int {
  match total {
    :purchased => posting.purchased.units
    :revenue_from(id) => if posting.customer_id == id { posting.revenue.units } else { 0 }
    :cost_of_sales_to(id) => if posting.customer_id == id { posting.cost_of_sales.units } else { 0 }
  }
}

spec fn cents_added(entry: Entry, goods: [Portion], total: Total) -> Int {
  match total {
    :purchased => cents_purchased(entry, goods)
    :revenue_from(id) => if entry.customer_id == id { cents_earned(entry) } else { 0 }
    :cost_of_sales_to(id) => if entry.customer_id == id { cents_sold(entry, goods) } else { 0 }
  }
}

spec fn cents_paid(entry: Entry) -> Int {
  if entry.kind == :purchase and not entry.is_void { entry.amount.units } else { 0 }
}

// Postings move each total from what the entries came to, to what they come to as they stand. So a
// customer's margins add up to those of their entries, and purchase cost is what the purchases that
// aren't void were bought for.
pub proof fn postings_add_up(history: History, cause: Cause, closed: YearMonth?, total: Total) {
  require keep_their_kinds(history.tail)
  claim if plan(history, cause, closed) returns planned {
    history.tail.sum(each => cents_added(each.former(), each.goods, total))
        + planned.postings.sum(posting => cents_posted(posting, total))
      == planned.tail.sum(each => cents_added(each.entry, each.goods, total))
  }

  claim if plan(history, cause, closed) returns planned {
    planned.tail.sum(each => cents_added(each.entry, each.goods, :purchased))
      == history.tail.sum(each => cents_paid(each.entry))
  }

  if plan(history, cause, closed) returns planned {
    postings_follow_parts(planned.postings, all_due(planned.revisions, cause), cause, closed, total)
    parts_add_up(history.tail, planned.tail, cause, total)
    prove every at in 0..history.tail.size {
      cents_added(planned.tail[at].entry, planned.tail[at].goods, :purchased)
        == cents_paid(history.tail[at].entry)
    }
  }
}

// The database sees to this.
spec fn keep_their_kinds(tail: [Costed]) -> Bool {
  every saved in tail { saved.former().kind == saved.entry.kind }
}

// ## Lemmas

spec fn due_for(tail: [Costed], done: [Costed], cause: Cause) -> [Revision] {
  all_due(revisions_to(tail, done), cause)
}

spec fn due_for_one(saved: Costed, done: Costed, cause: Cause) -> [Revision] {
  if is_revised(saved, done) { parts_due(revision_of(saved, done), cause) } else { [] }
}

proof fn change_is_due(tail: [Costed], done: [Costed], cause: Cause, at: Int) {
  require 0 <= at < done.size <= tail.size
  claim every part in due_for_one(tail[at], done[at], cause) {
    due_for(tail, done, cause).has(part)
  }

  if at < done.size - 1 { change_is_due(tail, done[..done.size - 1], cause, at) }
}

proof fn change_is_recorded(
  tail: [Costed],
  done: [Costed],
  postings: [Posting],
  cause: Cause,
  closed: YearMonth?,
  at: Int,
) {
  require 0 <= at < done.size <= tail.size
  require are_recorded(postings, due_for(tail, done, cause), cause, closed)
  claim every part in due_for_one(tail[at], done[at], cause) {
    any posting in postings { records(posting, part, cause, closed) }
  }

  change_is_due(tail, done, cause, at)
}

proof fn revenue_is_due_to_changes(tail: [Costed], done: [Costed], cause: Cause) {
  require done.size <= tail.size, every at in 0..done.size { done[at].entry == tail[at].entry }
  claim every part in due_for(tail, done, cause) {
    part.was == part.entry or is_changed(tail, part.entry.id)
  }

  if not done.is_empty() {
    revenue_is_due_to_changes(tail, done[..done.size - 1], cause)
  }
}

spec fn cents_due(part: Revision, total: Total) -> Int {
  Revision { was, entry, before, after } = part
  if total is :revenue_from(id) {
    if entry.customer_id == id { cents_earned(entry) - cents_earned(was) } else { 0 }
  } else {
    cents_added(entry, after, total) - cents_added(entry, before, total)
  }
}

proof fn parts_add_up(tail: [Costed], done: [Costed], cause: Cause, total: Total) {
  require done.size <= tail.size, every at in 0..done.size { done[at].entry == tail[at].entry }
  require keep_their_kinds(tail)
  claim due_for(tail, done, cause).sum(part => cents_due(part, total))
    == done.sum(each => cents_added(each.entry, each.goods, total))
      - tail[..done.size].sum(each => cents_added(each.former(), each.goods, total))

  if not done.is_empty() {
    at = done.size - 1
    parts_of_one_add_up(tail[at], done[at], cause, total)
    parts_add_up(tail, done[..at], cause, total)
  }
}

proof fn parts_of_one_add_up(saved: Costed, done: Costed, cause: Cause, total: Total) {
  require done.entry == saved.entry, saved.former().kind == saved.entry.kind
  claim due_for_one(saved, done, cause).sum(part => cents_due(part, total))
    == cents_added(done.entry, done.goods, total) - cents_added(saved.former(), saved.goods, total)
}

proof fn postings_follow_parts(
  postings: [Posting],
  due: [Revision],
  cause: Cause,
  closed: YearMonth?,
  total: Total,
) {
  require are_recorded(postings, due, cause, closed)
  claim postings.sum(posting => cents_posted(posting, total))
    == due.sum(part => cents_due(part, total))
}

proof fn one_entry_is_right(head: [Costed], history: History, done: [Costed], next: Costed) {
  require is_loaded_after(history, head), done.size < history.tail.size
  require next.entry == history.tail[done.size].entry, history.allows(done, next)
  claim is_right_after(head + done, next)

  prove every measure: Measure {
    history.on_hand_after(done, measure) == left_on_hand(head + done, measure)
  }

  if next.entry.sale_id is some(id) {
    prove every measure: Measure {
      history.kept_after(done, id, measure) == left_with_customer(head + done, id, measure)
    }
  }
}

proof fn one_entry_is_short(head: [Costed], history: History, at: Int) {
  require is_costed_right(head), is_loaded_after(history, head), 0 <= at < history.tail.size
  claim history.runs_short_at(at) == runs_short(head + history.tail[..at + 1], 0, _ => 0)

  units_follow_entries(head)
}

proof fn units_follow_entries(entries: [Costed]) {
  require is_costed_right(entries)
  claim left_on_hand(entries, :all_units) == entries.sum(each => units_gained(each.entry))
  claim every id: Int {
    left_with_customer(entries, id, :all_units)
      == entries.sum(each => units_handed_over(each.entry, id))
  }
}
