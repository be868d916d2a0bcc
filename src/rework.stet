// Works a product's entries out again from the place where one has changed. The entries before that
// place can't be affected, so the work doesn't grow with the product's history.
import ./portions { Measure, Portion, amount_in, cents_in }
import ./rules { has_right_goods, left_on_hand, left_with_customer }
import ./stock { Entry, Refusal, Stock, cents_gained, is_refusal_of }

// An entry and the goods that it moves, which are none until it has been worked out, or if it's
// void.
pub data Costed { entry: Entry, goods: List<Portion> = [] }

pub data History {
  // What's on hand now.
  lots: List<Portion>,
  // The changed entry and all that come after it, by date, with a day's purchases first, and then
  // in the order they were entered.
  tail: List<Costed>,
  // The sales from before the tail that it has returns from, and their other returns from before
  // the tail, in the same order.
  earlier: List<Costed>,
}

// An entry that moves other goods than it did.
pub data Revision { entry: Entry, before: List<Portion>, after: List<Portion> }

pub spec fn cents_revised(revision: Revision) -> Int {
  kind = revision.entry.kind
  cents_gained(kind, revision.after) - cents_gained(kind, revision.before)
}

// `tail` is the history's, with the goods that each entry moves now.
pub data Reworked { lots: List<Portion>, revisions: List<Revision>, tail: ProofOnly<List<Costed>> }

// What's on hand if the tail is undone, and `done` takes its place.
pub spec fn History.on_hand_after(self, done: [Costed], measure: Measure) -> Int {
  amount_in(@lots, measure) - left_on_hand(@tail, measure) + left_on_hand(done, measure)
}

// What the customer of a sale has then.
pub spec fn History.kept_after(self, done: [Costed], sale_id: Int, measure: Measure) -> Int {
  left_with_customer(@earlier, sale_id, measure) + left_with_customer(done, sale_id, measure)
}

pub spec fn History.allows(self, done: [Costed], next: Costed) -> Bool {
  has_right_goods(
    next,
    measure => @on_hand_after(done, measure),
    (id, measure) => @kept_after(done, id, measure),
  )
}

// True if `done` has the tail's first entries, each with the goods that the rules give it.
spec fn History.is_redone_by(self, done: [Costed]) -> Bool {
  done.size <= @tail.size and every at in 0..done.size {
    done[at].entry == @tail[at].entry and @allows(done[..at], done[at])
  }
}

// True if `done` has all of the tail with the right goods, `lots` is what that leaves of each
// purchase, and `revisions` is what changed.
pub spec fn History.is_reworked_to(
  self,
  done: [Costed],
  lots: [Portion],
  revisions: [Revision],
) -> Bool {
  done.size == @tail.size
    and @is_redone_by(done)
    and (every measure: Measure { amount_in(lots, measure) == @on_hand_after(done, measure) })
    and revisions == revisions_to(@tail, done)
}

// True if `refusal` names an entry that runs short.
pub spec fn History.is_refused_by(self, refusal: Refusal) -> Bool {
  any at in 0..@tail.size {
    @runs_short_at(at) and is_refusal_of(refusal, @tail[at].entry)
  }
}

pub spec fn History.runs_short_at(self, at: Int) -> Bool {
  0 <= at < @tail.size
    and rules.runs_short(
      @tail[..at + 1],
      @on_hand_after([], :all_units),
      id => @kept_after([], id, :all_units),
    )
}

spec fn History.leaves(self, done: [Costed], stock: Stock) -> Bool {
  (every measure: Measure {
    amount_in(stock.lots, measure) == @on_hand_after(done, measure)
  })
    and every id: Int {
      every measure: Measure {
        amount_in(stock.kept_from(id), measure) == @kept_after(done, id, measure)
      }
    }
}

// A revision for each entry of `done` that moves other goods than it did in `tail`, in order.
pub spec fn revisions_to(tail: [Costed], done: [Costed]) -> [Revision] {
  last = done.last() else return []
  at = done.size - 1
  before = tail.get(at)?.goods else []
  revisions_to(tail, done[..at])
    + if last.goods == before {
      []
    } else {
      [Revision { entry: last.entry, before, after: last.goods }]
    }
}

spec fn cents_moved(entries: [Costed]) -> Int {
  entries.sum(costed => cents_gained(costed.entry.kind, costed.goods))
}

// Returns the stock as it was just before the tail.
fn rewind(history: History) -> Stock {
  claim cents_in(result.lots) == cents_in(history.lots) - cents_moved(history.tail)
  claim history.leaves([], result)

  var stock = Stock(history.lots)
  for at, costed in reverse history.tail {
    invariant cents_in(stock.lots) == cents_in(history.lots) - cents_moved(history.tail[at..])
    invariant every measure: Measure {
      amount_in(stock.lots, measure)
        == amount_in(history.lots, measure) - left_on_hand(history.tail[at..], measure)
    }

    stock.undo(costed.entry.kind, costed.goods)
  }

  for at, costed in history.earlier {
    invariant every id: Int {
      every measure: Measure {
        amount_in(stock.kept_from(id), measure)
          == left_with_customer(history.earlier[..at], id, measure)
      }
    }

    stock.recall(costed.entry, costed.goods)
  }

  stock
}

// Fails with a stock.Refusal if any entry of the tail is no longer possible.
pub fn rework(history: History) -> Reworked {
  claim if succeeds {
    cents_in(result.lots) == cents_in(history.lots) + result.revisions.sum(cents_revised)
  }

  claim if succeeds {
    history.is_reworked_to(result.tail, result.lots, result.revisions)
  }

  claim fails == any at in 0..history.tail.size { history.runs_short_at(at) }
  claim if fails refusal { history.is_refused_by(refusal) }

  var stock = rewind(history), revisions = List<Revision>()
  var done: ProofOnly<List<Costed>> = proof_only([])
  for at, costed in history.tail {
    invariant cents_in(stock.lots) + cents_moved(history.tail[at..])
      == cents_in(history.lots) + revisions.sum(cents_revised)
    invariant done.size == at and history.is_redone_by(done)
    invariant history.leaves(done, stock)
    invariant revisions == revisions_to(history.tail, done)
    invariant every earlier in 0..at { not history.runs_short_at(earlier) }
    invariant left_on_hand(done, :all_units)
      == history.tail[..at].sum(each => rules.units_gained(each.entry))
    invariant every id: Int {
      left_with_customer(done, id, :all_units)
        == history.tail[..at].sum(each => rules.units_handed_over(each.entry, id))
    }

    spec was = stock
    spec kept = stock.kept_from(costed.entry.sale_id else 0)
    proof rules.all_units_are_counted(was.lots)
    proof rules.all_units_are_counted(kept)
    prove history.runs_short_at(at)
      == (not costed.entry.is_void and stock.is_short_for(costed.entry))
    after: List<Portion> = if costed.entry.is_void { [] } else { stock.apply(costed.entry) }
    proof rules.fronts_are_right(after, was.lots)
    proof rules.fronts_are_right(after, kept)
    proof rules.all_units_are_counted(after)
    prove history.allows(done, Costed { entry: costed.entry, goods: after })
    done = proof_only(done + [Costed { entry: costed.entry, goods: after }])
    if after != costed.goods {
      revisions.push(Revision { entry: costed.entry, before: costed.goods, after })
    }
  }

  Reworked { lots: stock.lots, revisions, tail: done }
}
