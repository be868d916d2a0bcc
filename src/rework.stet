// Works a product's entries out again from the place where one has changed. The entries before that
// place can't be affected, so the work doesn't grow with the product's history.
part rework_rules

import ./portions { Measure, Portion, amount_in, cents_in, is_front_of, is_oldest_first, units_in }
import ./rules { has_right_goods, left_on_hand, left_with_customer }
import ./stock { Entry, Refusal, Stock, cents_gained, gained, is_all_bought, is_refusal_of }

// An entry and the goods that it moves, which are none until it has been worked out, or if it's
// void.
pub data Costed {
  entry: Entry,
  goods: List<Portion> = [],
  was: Entry? = none,  // what it said when it got those goods, if it has just been changed
}

pub fn Costed.former(self) -> Entry { @was else @entry }

pub data History {
  // What's on hand now.
  lots: List<Portion>,
  // All the entries from the first place that a changed one has or had. They're by date, with a
  // day's purchases first, and then in the order they were entered.
  tail: List<Costed>,
  // The sales from before the tail that it has returns from, and their other returns from before
  // the tail, in the same order.
  earlier: List<Costed>,
}

// An entry that has been changed, or that moves other goods than it did.
pub data Revision { was: Entry, entry: Entry, before: List<Portion>, after: List<Portion> }

pub spec fn cents_revised(revision: Revision) -> Int {
  kind = revision.entry.kind
  cents_gained(kind, revision.after) - cents_gained(kind, revision.before)
}

// `tail` is the history's, with the goods that each entry moves now.
pub data Reworked { lots: List<Portion>, revisions: List<Revision>, tail: ProofOnly<List<Costed>> }

spec fn cents_moved(entries: [Costed]) -> Int {
  entries.sum(costed => cents_gained(costed.entry.kind, costed.goods))
}

// Goods can only be taken off the shelf while they're on it. An entry with a new date is no longer
// where it was costed, so such a sale is undone before the rest, and a purchase or a return after.
type Pass = first | in_order | last

fn pass_of(costed: Costed) -> Pass {
  if costed.former().date == costed.entry.date { return :in_order }
  if costed.entry.kind == :sale { :first } else { :last }
}

fn undo_pass(edit stock: Stock, tail: [Costed], pass: Pass) {
  claim cents_in(stock.lots) == cents_in(old stock.lots) - cents_moved_in(tail, pass)
  claim every measure: Measure {
    amount_in(stock.lots, measure)
      == amount_in(old stock.lots, measure) - moved_in(tail, pass, measure)
  }

  claim identical(stock.sold, old stock.sold)

  for at, costed in reverse tail {
    invariant cents_in(stock.lots) == cents_in(old stock.lots) - cents_moved_in(tail[at..], pass)
    invariant every measure: Measure {
      amount_in(stock.lots, measure)
        == amount_in(old stock.lots, measure) - moved_in(tail[at..], pass, measure)
    }

    if pass_of(costed) == pass { stock.undo(costed.entry.kind, costed.goods) }
  }
}

// Returns the stock as it was just before the tail.
fn rewind(history: History) -> Stock {
  claim cents_in(result.lots) == cents_in(history.lots) - cents_moved(history.tail)
  claim history.leaves([], result)

  var stock = Stock(history.lots)
  undo_pass(edit stock, history.tail, :first)
  undo_pass(edit stock, history.tail, :in_order)
  undo_pass(edit stock, history.tail, :last)
  proof passes_undo_all(history.tail)

  for at, costed in history.earlier {
    invariant every id: Int {
      every measure: Measure {
        amount_in(stock.kept_from(id), measure)
          == left_with_customer(history.earlier[..at], id, measure)
      }
    }

    stock.recall(costed.entry, costed.goods)
  }

  stock
}

// Fails with a stock.Refusal if any entry of the tail is no longer possible.
pub fn rework(history: History) -> Reworked {
  claim if succeeds {
    cents_in(result.lots) == cents_in(history.lots) + result.revisions.sum(cents_revised)
  }

  claim if succeeds {
    history.is_reworked_to(result.tail, result.lots, result.revisions)
  }

  claim fails == any at in 0..history.tail.size { history.runs_short_at(at) }
  claim if fails refusal { history.is_refused_by(refusal) }

  var stock = rewind(history), revisions = List<Revision>()
  var done: ProofOnly<List<Costed>> = proof_only([])
  for at, costed in history.tail {
    invariant cents_in(stock.lots) + cents_moved(history.tail[at..])
      == cents_in(history.lots) + revisions.sum(cents_revised)
    invariant done.size == at and history.is_redone_by(done)
    invariant history.leaves(done, stock)
    invariant revisions == revisions_to(history.tail, done)
    invariant every earlier in 0..at { not history.runs_short_at(earlier) }
    invariant history.has_units_of(done)

    spec was = stock
    proof shortage_is_seen(history, done, was)
    after: List<Portion> = if costed.entry.is_void { [] } else { stock.apply(costed.entry) }
    proof goods_are_right(history, done, was, Costed { entry: costed.entry, goods: after })
    done = proof_only(done + [Costed { entry: costed.entry, goods: after }])
    if costed.was is not none or after != costed.goods {
      revisions.push(Revision {
        was: costed.former(),
        entry: costed.entry,
        before: costed.goods,
        after,
      })
    }
  }

  Reworked { lots: stock.lots, revisions, tail: done }
}
