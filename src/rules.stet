// NOTES.md's rules on what a sale draws and what a return brings back, for claims to use. They say
// which goods an entry must move, given what the entries before it moved. They only add things up,
// and call none of the code that they judge.
import ./portions {
  Measure, Portion, Purchase, amount_in, is_newest_first, is_oldest_first, is_share, units_in,
}
import ./rework { Costed }
import ./stock { Entry, gained, handed_over, is_all_bought }

// What these entries leave on hand.
pub spec fn left_on_hand(entries: [Costed], measure: Measure) -> Int {
  entries.sum(costed => gained(costed.entry.kind, costed.goods, measure))
}

// What they leave with the customer of one sale.
pub spec fn left_with_customer(entries: [Costed], sale_id: Int, measure: Measure) -> Int {
  entries.sum(costed => handed_over(costed.entry, costed.goods, sale_id, measure))
}

// True if all of `goods` were there to take, and each part has its share of its purchase's cost.
spec fn is_taken_from(goods: [Portion], there: fn(Measure) -> Int) -> Bool {
  every part in goods {
    units = there(:units_from(part.purchase()))
    part.units <= units
      and is_share(part.cost.units, there(:cents_from(part.purchase())), part.units, units)
  }
}

// A sale leaves nothing on hand that's older than something it took.
spec fn is_drawn_oldest_first(goods: [Portion], on_hand: fn(Measure) -> Int) -> Bool {
  is_oldest_first(goods) and is_taken_from(goods, on_hand) and every part in goods {
    every other: Purchase {
      if other < part.purchase() {
        amount_in(goods, :units_from(other)) == on_hand(:units_from(other))
      }
    }
  }
}

// A return leaves the customer nothing of its sale that's newer than something it brought back.
spec fn is_returned_newest_first(goods: [Portion], kept: fn(Measure) -> Int) -> Bool {
  is_newest_first(goods) and is_taken_from(goods, kept) and every part in goods {
    every other: Purchase {
      if other > part.purchase() {
        amount_in(goods, :units_from(other)) == kept(:units_from(other))
      }
    }
  }
}

// `on_hand` is the stock just before the entry, and `kept` is what each sale's customer had then.
pub spec fn has_right_goods(
  costed: Costed,
  on_hand: fn(Measure) -> Int,
  kept: fn(Int, Measure) -> Int,
) -> Bool {
  entry = costed.entry
  goods = costed.goods
  if entry.is_void { return goods.is_empty() }
  units_in(goods) == entry.units and match entry.kind {
    :purchase => is_all_bought(goods, entry)
    :sale => is_drawn_oldest_first(goods, on_hand)
    :customer_return =>
      entry.sale_id is some(id) and is_returned_newest_first(goods, measure => kept(id, measure))
  }
}

// The units that an entry should add to what's on hand, and to what a sale's customer has.
pub spec fn units_gained(entry: Entry) -> Int {
  if entry.is_void { 0 } else if entry.kind == :sale { -entry.units } else { entry.units }
}

pub spec fn units_handed_over(entry: Entry, sale_id: Int) -> Int {
  is_of_sale = match entry.kind {
    :purchase => false
    :sale => entry.id == sale_id
    :customer_return => entry.sale_id == sale_id
  }

  if is_of_sale { -units_gained(entry) } else { 0 }
}

// True if the last of `entries` sells more units than are on hand, or returns more than the
// customer has. `on_hand` and `kept` are the units before the first of them. Costs play no part.
pub spec fn runs_short(entries: [Costed], on_hand: Int, kept: fn(Int) -> Int) -> Bool {
  last = entries.last() else return false
  entry = last.entry
  not entry.is_void and match entry.kind {
    :purchase => false
    :sale => on_hand + entries.sum(each => units_gained(each.entry)) < 0
    :customer_return => entry.sale_id is some(id)
      and kept(id) + entries.sum(each => units_handed_over(each.entry, id)) < 0
  }
}

pub proof fn all_units_are_counted(list: [Portion]) {
  claim amount_in(list, :all_units) == units_in(list)
}

// Taking from the front of an ordered list, as the code does, keeps these rules.
pub proof fn fronts_are_right(goods: [Portion], list: [Portion]) {
  claim if portions.is_front_of(goods, list) and is_oldest_first(list) {
    is_drawn_oldest_first(goods, measure => amount_in(list, measure))
  }

  claim if portions.is_front_of(goods, list) and is_newest_first(list) {
    is_returned_newest_first(goods, measure => amount_in(list, measure))
  }

  if portions.is_front_of(goods, list) and (is_oldest_first(list) or is_newest_first(list)) {
    prove every at in 0..goods.size {
      amount_in(list, :units_from(goods[at].purchase())) == list[at].units
        and amount_in(list, :cents_from(goods[at].purchase())) == list[at].cost.units
    }

    prove every other: Purchase {
      if every at in goods.size - 1..list.size { list[at].purchase() != other } {
        amount_in(goods, :units_from(other)) == amount_in(list, :units_from(other))
      }
    } by {
      front_has_all_of(goods, list, other)
    }
  }
}

proof fn has_one_portion_each(list: [Portion], at: Int) {
  require is_oldest_first(list) or is_newest_first(list), 0 <= at < list.size
  claim amount_in(list, :units_from(list[at].purchase())) == list[at].units
  claim amount_in(list, :cents_from(list[at].purchase())) == list[at].cost.units
}

proof fn front_has_all_of(goods: [Portion], list: [Portion], other: Purchase) {
  require portions.is_front_of(goods, list)
  require every at in goods.size - 1..list.size { list[at].purchase() != other }
  claim amount_in(goods, :units_from(other)) == amount_in(list, :units_from(other))
}

// True if these could be the units and the cents of some real goods, or of none.
pub spec fn is_real(units: Int, cents: Int) -> Bool {
  units >= 0 and cents >= 0 and (units > 0 or cents == 0)
}

pub proof fn taking_is_real(goods: [Portion], purchase: Purchase, there: fn(Measure) -> Int) {
  spec units = amount_in(goods, :units_from(purchase))
  spec cents = amount_in(goods, :cents_from(purchase))
  spec all_units = there(:units_from(purchase))
  spec all_cents = there(:cents_from(purchase))
  claim is_real(units, cents)
  claim if is_real(all_units, all_cents)
      and is_taken_from(goods, there)
      and (is_oldest_first(goods) or is_newest_first(goods)) {
    is_real(all_units - units, all_cents - cents)
  }

  if is_oldest_first(goods) or is_newest_first(goods) {
    if goods.find_where(part => part.purchase() == purchase) is some(at) {
      has_one_portion_each(goods, at)
    }
  }
}
