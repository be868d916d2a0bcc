// What a plan does to a product's whole books. The code only sees the entries from the changed one
// on, so these claims add the `head` of entries before it. Nothing here is ever run.
import time { YearMonth }
import ./portions { Measure, Purchase, amount_in }
import ./postings { plan }
import ./rework { Costed, History }
import ./rules {
  has_right_goods, is_real, left_on_hand, left_with_customer, runs_short, units_gained,
  units_handed_over,
}

// True if each entry has the goods that the rules give it, counting from an empty warehouse.
spec fn is_costed_right(entries: [Costed]) -> Bool {
  every at in 0..entries.size { is_right_after(entries[..at], entries[at]) }
}

spec fn is_right_after(before: [Costed], next: Costed) -> Bool {
  has_right_goods(
    next,
    measure => left_on_hand(before, measure),
    (id, measure) => left_with_customer(before, id, measure),
  )
}

// What these claims take on trust from books.load_history: the lots are what all the entries
// left, and `earlier` has all that the head says of each sale that the tail has a return from.
spec fn is_loaded_after(history: History, head: [Costed]) -> Bool {
  not history.tail.is_empty()
    and (every measure: Measure {
      amount_in(history.lots, measure) == left_on_hand(head + history.tail, measure)
    })
    and every costed in history.tail {
      every measure: Measure {
        if costed.entry.sale_id is some(id) {
          left_with_customer(history.earlier, id, measure) == left_with_customer(head, id, measure)
        }
      }
    }
}

// However late an entry or a void comes, all the entries end up costed by the rules, and the lots
// are again what they leave.
pub proof fn books_stay_right(head: [Costed], history: History, closed: YearMonth?) {
  require is_costed_right(head), is_loaded_after(history, head)
  claim if plan(history, closed) returns planned {
    is_costed_right(head + planned.tail) and every measure: Measure {
      amount_in(planned.lots, measure) == left_on_hand(head + planned.tail, measure)
    }
  }

  if plan(history, closed) returns planned {
    prove every at in 0..planned.tail.size {
      is_right_after(head + planned.tail[..at], planned.tail[at])
    } by {
      one_entry_is_right(head, history, planned.tail[..at], planned.tail[at])
    }

    prove every at in head.size..head.size + planned.tail.size {
      (head + planned.tail)[..at] == head + planned.tail[..at - head.size]
    }
  }
}

// A change is refused just when, counting from an empty warehouse, some entry would run short.
pub proof fn only_a_shortage_is_refused(head: [Costed], history: History, closed: YearMonth?) {
  require is_costed_right(head), is_loaded_after(history, head)

  spec is_short = any at in 0..history.tail.size {
    runs_short(head + history.tail[..at + 1], 0, _ => 0)
  }

  claim if plan(history, closed) fails _ { is_short }
  claim if plan(history, closed) returns _ { not is_short }

  prove every at in 0..history.tail.size {
    history.runs_short_at(at) == runs_short(head + history.tail[..at + 1], 0, _ => 0)
  } by {
    one_entry_is_short(head, history, at)
  }
}

// Nothing is sold that wasn't there, and no value is left on an empty shelf.
pub proof fn no_purchase_is_overdrawn(entries: [Costed], purchase: Purchase, sale_id: Int) {
  require is_costed_right(entries)
  claim is_real(
    left_on_hand(entries, :units_from(purchase)),
    left_on_hand(entries, :cents_from(purchase)),
  )

  // No more units or cost come back than left. When all the units are back, so is all the cost.
  claim is_real(
    left_with_customer(entries, sale_id, :units_from(purchase)),
    left_with_customer(entries, sale_id, :cents_from(purchase)),
  )

  if entries.last() is some(last) {
    before = entries[..entries.size - 1]
    prove every at in 0..before.size { before[..at] == entries[..at] }
    no_purchase_is_overdrawn(before, purchase, sale_id)
    prove is_right_after(before, last)
    rules.taking_is_real(last.goods, purchase, measure => left_on_hand(before, measure))
    rules.taking_is_real(
      last.goods,
      purchase,
      measure => left_with_customer(before, sale_id, measure),
    )
  }
}

proof fn one_entry_is_right(head: [Costed], history: History, done: [Costed], next: Costed) {
  require is_loaded_after(history, head), done.size < history.tail.size
  require next.entry == history.tail[done.size].entry, history.allows(done, next)
  claim is_right_after(head + done, next)

  prove every measure: Measure {
    history.on_hand_after(done, measure) == left_on_hand(head + done, measure)
  }

  if next.entry.sale_id is some(id) {
    prove every measure: Measure {
      history.kept_after(done, id, measure) == left_with_customer(head + done, id, measure)
    }
  }
}

proof fn one_entry_is_short(head: [Costed], history: History, at: Int) {
  require is_costed_right(head), is_loaded_after(history, head), 0 <= at < history.tail.size
  claim history.runs_short_at(at) == runs_short(head + history.tail[..at + 1], 0, _ => 0)

  units_follow_entries(head)
  prove history.on_hand_after([], :all_units) == left_on_hand(head, :all_units)
  if history.tail[at].entry.sale_id is some(id) {
    prove history.kept_after([], id, :all_units) == left_with_customer(head, id, :all_units)
  }
}

proof fn units_follow_entries(entries: [Costed]) {
  require is_costed_right(entries)
  claim left_on_hand(entries, :all_units) == entries.sum(each => units_gained(each.entry))
  claim every id: Int {
    left_with_customer(entries, id, :all_units)
      == entries.sum(each => units_handed_over(each.entry, id))
  }

  prove every at in 0..entries.size {
    amount_in(entries[at].goods, :all_units)
      == if entries[at].entry.is_void { 0 } else { entries[at].entry.units }
  } by {
    rules.all_units_are_counted(entries[at].goods)
  }
}
