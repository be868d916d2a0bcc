// Goods are tracked as portions: some of one purchase's units, and what those units cost. What's on
// hand, what a sale drew and what a return brought back are each a list of portions. Cost only ever
// moves from one list to another, so rounding can't make or lose a cent.
import json { Json }
import sql { Row }
import time { Date }

pub type Money = Decimal(2)
pub type Cost = Money where it >= 0
pub type Units = Int where it >= 1

pub data Portion is Row { purchase_id: Int, bought_on: Date, units: Units, cost: Cost }
pub Portion is Json { is_saved = true }

pub spec fn units_in(portions: [Portion]) -> Int { portions.sum(portion => portion.units) }
pub spec fn cents_in(portions: [Portion]) -> Int { portions.sum(portion => portion.cost.units) }

// A purchase's date and id. The lesser of two is the older.
pub type Purchase = (Date, Int)

pub spec fn Portion.purchase(self) -> Purchase { (@bought_on, @purchase_id) }

// The ways to count goods. A claim about every measure says that no unit or cent is made, lost or
// moved to another purchase.
pub spec type Measure = all_units | units_from(Purchase) | cents_from(Purchase)

pub spec fn Portion.amount(self, measure: Measure) -> Int {
  match measure {
    :all_units => @units
    :units_from(purchase) => if @purchase() == purchase { @units } else { 0 }
    :cents_from(purchase) => if @purchase() == purchase { @cost.units } else { 0 }
  }
}

pub spec fn amount_in(portions: [Portion], measure: Measure) -> Int {
  portions.sum(portion => portion.amount(measure))
}

pub fn total_cost(portions: [Portion]) -> Money {
  claim result.units == cents_in(portions)

  Money.units(portions.sum(portion => portion.cost.units))
}

// Purchases of the same day go by the order in which they were entered.
fn is_older(a: Portion, b: Portion) -> Bool {
  a.bought_on < b.bought_on or (a.bought_on == b.bought_on and a.purchase_id < b.purchase_id)
}

fn is_same_purchase(a: Portion, b: Portion) -> Bool {
  a.purchase_id == b.purchase_id and a.bought_on == b.bought_on
}

pub spec fn is_oldest_first(list: [Portion]) -> Bool {
  every i in 0..list.size {
    every j in i + 1..list.size {
      (list[i].bought_on, list[i].purchase_id) < (list[j].bought_on, list[j].purchase_id)
    }
  }
}

pub spec fn is_newest_first(list: [Portion]) -> Bool {
  every i in 0..list.size {
    every j in i + 1..list.size { list[j].purchase() < list[i].purchase() }
  }
}

// True if `part` is `units` out of `all_units` of `cents`, with half a cent rounded up.
pub spec fn is_share(part: Int, cents: Int, units: Int, all_units: Int) -> Bool {
  -all_units < 2 * (part * all_units - cents * units) <= all_units
}

// Returns the part of `amount` that belongs to `units` of its `all_units`, to the nearest cent.
// Callers share out what's left each time, so the last units get all that remains.
pub fn share(amount: Cost, units: Units, all_units: Units) -> Cost {
  require units <= all_units
  claim result <= amount
  claim if units == all_units { result == amount }
  claim is_share(result.units, amount.units, units, all_units)

  Money.units(amount.units.mul_div(units, all_units, :half_up) else panic("a share fits"))
}

// True if `part` is some of `whole`'s units, at their share of its cost.
spec fn is_part_of(part: Portion, whole: Portion) -> Bool {
  part.purchase_id == whole.purchase_id
    and part.bought_on == whole.bought_on
    and part.units <= whole.units
    and is_share(part.cost.units, whole.cost.units, part.units, whole.units)
}

// True if `taken` is the front of `list`: whole portions, and then all or part of the next one.
pub spec fn is_front_of(taken: [Portion], list: [Portion]) -> Bool {
  last = taken.size - 1
  0 <= last < list.size and taken[..last] == list[..last] and is_part_of(taken[last], list[last])
}

// Removes `units` from the front of `list` and returns them. Returns none if it has too few.
pub fn take_front(edit list: List<Portion>, units: Units) -> List<Portion>? {
  claim (result is none) == (units_in(old list) < units)
  claim if is_oldest_first(old list) { is_oldest_first(list) }
  claim if is_newest_first(old list) { is_newest_first(list) }
  claim if result is none { list == old list }
  claim if result is some(taken) { is_front_of(taken, old list) and units_in(taken) == units }
  claim if result is some(taken) {
    units_in(list) == units_in(old list) - units
      and cents_in(list) == cents_in(old list) - cents_in(taken)
  }

  claim every measure: Measure {
    if result is some(taken) {
      amount_in(list, measure) == amount_in(old list, measure) - amount_in(taken, measure)
    }
  }

  var whole = 0, wanted = units
  while whole < list.size and list[whole].units < wanted {
    invariant whole <= list.size and wanted == units - units_in(list[..whole])

    wanted -= list[whole].units
    whole += 1
  }

  if whole == list.size { return none }

  last = list[whole]
  part = Portion { ..last, units: wanted, cost: share(last.cost, wanted, last.units) }
  var taken = copy list[..whole]
  taken.push(part)

  if wanted == last.units {
    list.remove_range(0, whole + 1)
  } else {
    list[whole] = Portion { ..last, units: last.units - wanted, cost: last.cost - part.cost }
    list.remove_range(0, whole)
  }

  taken
}

// Puts `portion` in its place by age, joining it to what `list` has of the same purchase.
pub fn add(edit list: List<Portion>, portion: Portion) {
  claim if is_oldest_first(old list) { is_oldest_first(list) }
  claim units_in(list) == units_in(old list) + portion.units
  claim cents_in(list) == cents_in(old list) + portion.cost.units
  claim every measure: Measure {
    amount_in(list, measure) == amount_in(old list, measure) + portion.amount(measure)
  }

  at = list.partition_point(each => is_older(each, portion))
  if at < list.size and not is_older(portion, list[at]) {
    list[at].units += portion.units
    list[at].cost += portion.cost
  } else {
    list.insert(at, portion)
  }
}

// Undoes `add`. Panics unless `list` has those units, and that cost.
pub fn subtract(edit list: List<Portion>, portion: Portion) {
  claim if is_oldest_first(old list) { is_oldest_first(list) }
  claim units_in(list) == units_in(old list) - portion.units
  claim cents_in(list) == cents_in(old list) - portion.cost.units
  claim every measure: Measure {
    amount_in(list, measure) == amount_in(old list, measure) - portion.amount(measure)
  }

  at = list.partition_point(each => is_older(each, portion))
  if not is_same_purchase(list[at], portion) { panic("only what was added is subtracted") }
  if list[at] == portion {
    _ = list.remove(at)
  } else {
    list[at].units -= portion.units
    list[at].cost -= portion.cost
  }
}
