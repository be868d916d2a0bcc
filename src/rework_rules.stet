// The terms that rework's claims use: src/rules.stet, applied to a History. None of this is run.
part of rework

// What's on hand if the tail is undone, and `done` takes its place.
pub spec fn History.on_hand_after(self, done: [Costed], measure: Measure) -> Int {
  amount_in(@lots, measure) - left_on_hand(@tail, measure) + left_on_hand(done, measure)
}

// What the customer of a sale has then.
pub spec fn History.kept_after(self, done: [Costed], sale_id: Int, measure: Measure) -> Int {
  left_with_customer(@earlier, sale_id, measure) + left_with_customer(done, sale_id, measure)
}

pub spec fn History.allows(self, done: [Costed], next: Costed) -> Bool {
  has_right_goods(
    next,
    measure => @on_hand_after(done, measure),
    (id, measure) => @kept_after(done, id, measure),
  )
}

// True if `done` has the tail's first entries, each with the goods that the rules give it.
spec fn History.is_redone_by(self, done: [Costed]) -> Bool {
  done.size <= @tail.size and every at in 0..done.size {
    done[at].entry == @tail[at].entry and @allows(done[..at], done[at])
  }
}

// True if `done` has all of the tail with the right goods, `lots` is what that leaves of each
// purchase, and `revisions` is what changed.
pub spec fn History.is_reworked_to(
  self,
  done: [Costed],
  lots: [Portion],
  revisions: [Revision],
) -> Bool {
  done.size == @tail.size
    and @is_redone_by(done)
    and is_oldest_first(lots)
    and (every measure: Measure { amount_in(lots, measure) == @on_hand_after(done, measure) })
    and revisions == revisions_to(@tail, done)
}

// True if `refusal` names an entry that runs short.
pub spec fn History.is_refused_by(self, refusal: Refusal) -> Bool {
  any at in 0..@tail.size {
    @runs_short_at(at) and is_refusal_of(refusal, @tail[at].entry)
  }
}

pub spec fn History.runs_short_at(self, at: Int) -> Bool {
  0 <= at < @tail.size
    and rules.runs_short(
      @tail[..at + 1],
      @on_hand_after([], :all_units),
      id => @kept_after([], id, :all_units),
    )
}

// True if `stock` is what's left once `done` has taken the tail's place.
spec fn History.leaves(self, done: [Costed], stock: Stock) -> Bool {
  (every measure: Measure {
    amount_in(stock.lots, measure) == @on_hand_after(done, measure)
  })
    and every id: Int {
      every measure: Measure {
        amount_in(stock.kept_from(id), measure) == @kept_after(done, id, measure)
      }
    }
}

// A revision for each entry of `done` that has been changed, or that moves other goods than it did
// in `tail`, in order.
pub spec fn revisions_to(tail: [Costed], done: [Costed]) -> [Revision] {
  last = done.last() else return []
  at = done.size - 1
  saved = tail.get(at) else Costed { entry: last.entry }
  revisions_to(tail, done[..at])
    + if is_revised(saved, last) { [revision_of(saved, last)] } else { [] }
}

pub spec fn is_revised(saved: Costed, done: Costed) -> Bool {
  saved.was is not none or done.goods != saved.goods
}

pub spec fn revision_of(saved: Costed, done: Costed) -> Revision {
  Revision { was: saved.former(), entry: done.entry, before: saved.goods, after: done.goods }
}

// True if `done` moves just as many units as its entries say.
spec fn History.has_units_of(self, done: [Costed]) -> Bool {
  done.size <= @tail.size
    and left_on_hand(done, :all_units)
      == @tail[..done.size].sum(each => rules.units_gained(each.entry))
    and every id: Int {
      left_with_customer(done, id, :all_units)
        == @tail[..done.size].sum(each => rules.units_handed_over(each.entry, id))
    }
}

// What the entries that one pass undoes had added to what's on hand.
spec fn moved_in(tail: [Costed], pass: Pass, measure: Measure) -> Int {
  tail.sum(each => if pass_of(each) == pass {
    gained(each.entry.kind, each.goods, measure)
  } else {
    0
  })
}

spec fn cents_moved_in(tail: [Costed], pass: Pass) -> Int {
  tail.sum(each => if pass_of(each) == pass {
    cents_gained(each.entry.kind, each.goods)
  } else {
    0
  })
}

// ## Lemmas

proof fn passes_undo_all(tail: [Costed]) {
  claim cents_moved(tail)
    == cents_moved_in(tail, :first) + cents_moved_in(tail, :in_order) + cents_moved_in(tail, :last)
  claim every measure: Measure {
    left_on_hand(tail, measure)
      == moved_in(tail, :first, measure)
        + moved_in(tail, :in_order, measure)
        + moved_in(tail, :last, measure)
  }
}

proof fn shortage_is_seen(history: History, done: [Costed], stock: Stock) {
  require done.size < history.tail.size, history.leaves(done, stock), history.has_units_of(done)

  spec entry = history.tail[done.size].entry
  claim history.runs_short_at(done.size) == (not entry.is_void and stock.is_short_for(entry))

  rules.all_units_are_counted(stock.lots)
}

proof fn goods_are_right(history: History, done: [Costed], stock: Stock, next: Costed) {
  spec entry = next.entry
  spec goods = next.goods

  require done.size < history.tail.size, entry == history.tail[done.size].entry
  require history.leaves(done, stock), history.has_units_of(done)
  require if entry.is_void {
    goods.is_empty()
  } else {
    units_in(goods) == entry.units and match entry.kind {
      :purchase => is_all_bought(goods, entry)
      :sale => is_front_of(goods, stock.lots)
      :customer_return => entry.sale_id is some(id) and is_front_of(goods, stock.kept_from(id))
    }
  }

  claim history.allows(done, next)
  claim history.has_units_of(done + [next])

  rules.all_units_are_counted(goods)
  rules.fronts_are_right(goods, stock.lots)
  if entry.sale_id is some(id) { rules.fronts_are_right(goods, stock.kept_from(id)) }
}
