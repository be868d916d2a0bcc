// What a plan does to a product's whole books. The code only sees the entries from the changed one
// on, so these claims add the `head` of entries before it. Nothing here is ever run.
import time { YearMonth }
import ./portions { Measure, Portion, Purchase, amount_in, cents_in }
import ./postings {
  Posting, are_recorded, cents_earned, cents_purchased, cents_sold, needs_posting, plan, records,
}
import ./rework { Costed, History, Revision, revision_of, revisions_to }
import ./stock { Entry }
import ./rules {
  has_right_goods, is_real, left_on_hand, left_with_customer, runs_short, units_gained,
  units_handed_over,
}

// True if each entry has the goods that the rules give it, counting from an empty warehouse.
spec fn is_costed_right(entries: [Costed]) -> Bool {
  every at in 0..entries.size { is_right_after(entries[..at], entries[at]) }
}

spec fn is_right_after(before: [Costed], next: Costed) -> Bool {
  has_right_goods(
    next,
    measure => left_on_hand(before, measure),
    (id, measure) => left_with_customer(before, id, measure),
  )
}

// What these claims take on trust from books.load_history: the lots are what all the entries
// left, and `earlier` has all that the head says of each sale that the tail has a return from.
spec fn is_loaded_after(history: History, head: [Costed]) -> Bool {
  not history.tail.is_empty()
    and (every measure: Measure {
      amount_in(history.lots, measure) == left_on_hand(head + history.tail, measure)
    })
    and every costed in history.tail {
      every measure: Measure {
        if costed.entry.sale_id is some(id) {
          left_with_customer(history.earlier, id, measure) == left_with_customer(head, id, measure)
        }
      }
    }
}

// However late an entry or a void comes, all the entries end up costed by the rules, and the lots
// are again what they leave.
pub proof fn books_stay_right(head: [Costed], history: History, closed: YearMonth?) {
  require is_costed_right(head), is_loaded_after(history, head)
  claim if plan(history, closed) returns planned {
    is_costed_right(head + planned.tail) and every measure: Measure {
      amount_in(planned.lots, measure) == left_on_hand(head + planned.tail, measure)
    }
  }

  if plan(history, closed) returns planned {
    prove every at in 0..planned.tail.size {
      is_right_after(head + planned.tail[..at], planned.tail[at])
    } by {
      one_entry_is_right(head, history, planned.tail[..at], planned.tail[at])
    }
  }
}

// A change is refused just when, counting from an empty warehouse, some entry would run short.
pub proof fn only_a_shortage_is_refused(head: [Costed], history: History, closed: YearMonth?) {
  require is_costed_right(head), is_loaded_after(history, head)

  spec is_short = any at in 0..history.tail.size {
    runs_short(head + history.tail[..at + 1], 0, _ => 0)
  }

  claim if plan(history, closed) fails _ { is_short }
  claim if plan(history, closed) returns _ { not is_short }

  prove every at in 0..history.tail.size {
    history.runs_short_at(at) == runs_short(head + history.tail[..at + 1], 0, _ => 0)
  } by {
    one_entry_is_short(head, history, at)
  }
}

// Nothing is sold that wasn't there, and no value is left on an empty shelf.
pub proof fn no_purchase_is_overdrawn(entries: [Costed], purchase: Purchase, sale_id: Int) {
  require is_costed_right(entries)
  claim is_real(
    left_on_hand(entries, :units_from(purchase)),
    left_on_hand(entries, :cents_from(purchase)),
  )

  // No more units or cost come back than left. When all the units are back, so is all the cost.
  claim is_real(
    left_with_customer(entries, sale_id, :units_from(purchase)),
    left_with_customer(entries, sale_id, :cents_from(purchase)),
  )

  if entries.last() is some(last) {
    before = entries[..entries.size - 1]
    no_purchase_is_overdrawn(before, purchase, sale_id)
    rules.taking_is_real(last.goods, purchase, measure => left_on_hand(before, measure))
    rules.taking_is_real(
      last.goods,
      purchase,
      measure => left_with_customer(before, sale_id, measure),
    )
  }
}

// No entry's cost changes without a posting that says by how much, for which customer and because
// of which entry. Unless it's the changed entry's own, that's listed as a correction.
pub proof fn each_changed_cost_is_posted(history: History, closed: YearMonth?, at: Int) {
  require 0 <= at < history.tail.size

  spec cause = history.tail[0].entry
  spec entry = history.tail[at].entry
  spec before = history.tail[at].goods
  claim if plan(history, closed) returns planned {
    after = planned.tail[at].goods
    cents_in(after) == cents_in(before) or any posting in planned.postings {
      (posting.entry_id, posting.cause_id, posting.customer_id)
          == (entry.id, cause.id, entry.customer_id)
        and posting.cost_of_sales.units == cents_sold(entry, after) - cents_sold(entry, before)
        and (entry.id == cause.id or posting.reason != :entered)
    }
  }

  if plan(history, closed) returns planned {
    change_is_recorded(history.tail, planned.tail, planned.postings, closed, at)
  }
}

// A new entry's revenue is posted, and a voided one's is taken back, even if its goods were free.
pub proof fn revenue_is_posted(history: History, closed: YearMonth?) {
  require not history.tail.is_empty()

  spec cause = history.tail[0].entry

  require history.tail[0].goods.is_empty() != cause.is_void

  claim if plan(history, closed) returns planned {
    any posting in planned.postings {
      (posting.entry_id, posting.customer_id) == (cause.id, cause.customer_id)
        and posting.revenue.units
          == if cause.is_void { -cents_earned(cause) } else { cents_earned(cause) }
    }
  }

  if plan(history, closed) returns planned {
    change_is_recorded(history.tail, planned.tail, planned.postings, closed, 0)
  }
}

// Postings move purchase cost to what the purchases that aren't void were bought for, and each
// customer's cost of sales to what their sales and returns now come to.
pub proof fn postings_add_up(history: History, closed: YearMonth?, customer_id: Int?) {
  require not history.tail.is_empty()
  claim if plan(history, closed) returns planned {
    history.tail.sum(each => cents_purchased(each.entry, each.goods))
        + planned.postings.sum(posting => posting.purchased.units)
      == history.tail.sum(each => cents_paid(each.entry))
  }

  claim if plan(history, closed) returns planned {
    history.tail.sum(each => cents_sold_to(each.entry, each.goods, customer_id))
        + planned.postings.sum(posting => cents_posted_to(posting, customer_id))
      == planned.tail.sum(each => cents_sold_to(each.entry, each.goods, customer_id))
  }

  if plan(history, closed) returns planned {
    cause = history.tail[0].entry
    postings_follow_revisions(
      planned.postings,
      planned.revisions,
      cause,
      closed,
      posting => posting.purchased.units,
      cents_purchased,
    )
    revisions_add_up(history.tail, planned.tail, cents_purchased)
    prove every at in 0..history.tail.size {
      cents_purchased(planned.tail[at].entry, planned.tail[at].goods)
        == cents_paid(history.tail[at].entry)
    }

    postings_follow_revisions(
      planned.postings,
      planned.revisions,
      cause,
      closed,
      posting => cents_posted_to(posting, customer_id),
      (entry, goods) => cents_sold_to(entry, goods, customer_id),
    )
    revisions_add_up(
      history.tail,
      planned.tail,
      (entry, goods) => cents_sold_to(entry, goods, customer_id),
    )
  }
}

spec fn cents_paid(entry: Entry) -> Int {
  if entry.kind == :purchase and not entry.is_void { entry.amount.units } else { 0 }
}

spec fn cents_sold_to(entry: Entry, goods: [Portion], customer_id: Int?) -> Int {
  if entry.customer_id == customer_id { cents_sold(entry, goods) } else { 0 }
}

spec fn cents_posted_to(posting: Posting, customer_id: Int?) -> Int {
  if posting.customer_id == customer_id { posting.cost_of_sales.units } else { 0 }
}

// ## Lemmas

proof fn change_is_revised(tail: [Costed], done: [Costed], at: Int) {
  require 0 <= at < done.size <= tail.size, done[at].goods != tail[at].goods
  claim revisions_to(tail, done).has(revision_of(tail[at], done[at]))

  if at < done.size - 1 { change_is_revised(tail, done[..done.size - 1], at) }
}

proof fn change_is_recorded(
  tail: [Costed],
  done: [Costed],
  postings: [Posting],
  closed: YearMonth?,
  at: Int,
) {
  require 0 <= at < done.size <= tail.size

  spec cause = tail[0].entry

  require are_recorded(postings, revisions_to(tail, done), cause, closed)

  spec revision = revision_of(tail[at], done[at])
  claim if revision.before != revision.after and needs_posting(revision, cause) {
    any posting in postings { records(posting, revision, cause, closed) }
  }

  if revision.before != revision.after and needs_posting(revision, cause) {
    change_is_revised(tail, done, at)
  }
}

proof fn revisions_add_up(tail: [Costed], done: [Costed], worth: fn(Entry, [Portion]) -> Int) {
  require done.size <= tail.size, every at in 0..done.size { done[at].entry == tail[at].entry }
  claim revisions_to(tail, done)
      .sum(each => worth(each.entry, each.after) - worth(each.entry, each.before))
    == done.sum(each => worth(each.entry, each.goods))
      - tail[..done.size].sum(each => worth(each.entry, each.goods))

  if not done.is_empty() { revisions_add_up(tail, done[..done.size - 1], worth) }
}

proof fn postings_follow_revisions(
  postings: [Posting],
  revisions: [Revision],
  cause: Entry,
  closed: YearMonth?,
  posted: fn(Posting) -> Int,
  worth: fn(Entry, [Portion]) -> Int,
) {
  require are_recorded(postings, revisions, cause, closed)
  require every revision in revisions {
    change = worth(revision.entry, revision.after) - worth(revision.entry, revision.before)
    (needs_posting(revision, cause) or change == 0) and every posting in postings {
      if records(posting, revision, cause, closed) { posted(posting) == change }
    }
  }

  claim postings.sum(posted)
    == revisions.sum(each => worth(each.entry, each.after) - worth(each.entry, each.before))
}

proof fn one_entry_is_right(head: [Costed], history: History, done: [Costed], next: Costed) {
  require is_loaded_after(history, head), done.size < history.tail.size
  require next.entry == history.tail[done.size].entry, history.allows(done, next)
  claim is_right_after(head + done, next)

  prove every measure: Measure {
    history.on_hand_after(done, measure) == left_on_hand(head + done, measure)
  }

  if next.entry.sale_id is some(id) {
    prove every measure: Measure {
      history.kept_after(done, id, measure) == left_with_customer(head + done, id, measure)
    }
  }
}

proof fn one_entry_is_short(head: [Costed], history: History, at: Int) {
  require is_costed_right(head), is_loaded_after(history, head), 0 <= at < history.tail.size
  claim history.runs_short_at(at) == runs_short(head + history.tail[..at + 1], 0, _ => 0)

  units_follow_entries(head)
}

proof fn units_follow_entries(entries: [Costed]) {
  require is_costed_right(entries)
  claim left_on_hand(entries, :all_units) == entries.sum(each => units_gained(each.entry))
  claim every id: Int {
    left_with_customer(entries, id, :all_units)
      == entries.sum(each => units_handed_over(each.entry, id))
  }
}
