// Works a product's entries out again from the place where one has changed. The entries before that
// place can't be affected, so the work doesn't grow with the product's history.
import ./portions { Portion, cents_in }
import ./stock { Entry, Stock, cents_gained }

// An entry and the goods that it moves, which are none until it has been worked out, or if it's
// void.
pub data Costed { entry: Entry, goods: List<Portion> = [] }

pub data History {
  // What's on hand now.
  lots: List<Portion>,
  // The changed entry and all that come after it, by date, with a day's purchases first, and then
  // in the order they were entered.
  tail: List<Costed>,
  // The sales from before the tail that it has returns from, and their other returns from before
  // the tail, in the same order.
  earlier: List<Costed>,
}

// An entry that moves other goods than it did.
pub data Revision { entry: Entry, before: List<Portion>, after: List<Portion> }

pub spec fn cents_revised(revision: Revision) -> Int {
  kind = revision.entry.kind
  cents_gained(kind, revision.after) - cents_gained(kind, revision.before)
}

pub data Reworked { lots: List<Portion>, revisions: List<Revision> }

spec fn cents_moved(entries: [Costed]) -> Int {
  entries.sum(costed => cents_gained(costed.entry.kind, costed.goods))
}

// Returns the stock as it was just before the tail.
fn rewind(history: History) -> Stock {
  claim cents_in(result.lots) == cents_in(history.lots) - cents_moved(history.tail)

  var stock = Stock(history.lots)
  for at, costed in reverse history.tail {
    invariant cents_in(stock.lots) == cents_in(history.lots) - cents_moved(history.tail[at..])

    stock.undo(costed.entry.kind, costed.goods)
  }

  for costed in history.earlier { stock.recall(costed.entry, costed.goods) }

  stock
}

// Fails with a stock.Refusal if any entry of the tail is no longer possible.
pub fn rework(history: History) -> Reworked {
  claim if succeeds {
    cents_in(result.lots) == cents_in(history.lots) + result.revisions.sum(cents_revised)
  }

  var stock = rewind(history), revisions = List<Revision>()
  for at, costed in history.tail {
    invariant cents_in(stock.lots) + cents_moved(history.tail[at..])
      == cents_in(history.lots) + revisions.sum(cents_revised)

    after: List<Portion> = if costed.entry.is_void { [] } else { stock.apply(costed.entry) }
    if after != costed.goods {
      revisions.push(Revision { entry: costed.entry, before: costed.goods, after })
    }
  }

  Reworked { lots: stock.lots, revisions }
}
