// One product's stock, and what each kind of entry does to it.
import json { Json }
import sql { Row }
import time { Date }
import ./portions {
  Cost, Measure, Portion, Units, amount_in, cents_in, is_front_of, is_newest_first, is_oldest_first,
  units_in,
}

pub type Kind = purchase | sale | customer_return
pub Kind is Json, Row

// `amount` is what a purchase cost, what a sale was for or what a return refunded, in all.
pub data Entry is Row {
  id: Int,
  kind: Kind,
  date: Date,
  units: Units,
  amount: Cost,
  customer_id: Int? = none,
  sale_id: Int? = none,   // the sale that a return is from
  is_void: Bool = false,  // It was a mistake, and counts for nothing.
}

pub fn Entry.voided(self) -> Entry { Entry { ..self, is_void: true } }

fn Entry.returned_sale(self) -> Int { @sale_id else panic("a return names its sale") }

pub type Refusal = out_of_stock(Entry) | not_with_customer(Entry)

pub type Stock {
  // What's left of each purchase that has anything left.
  pub readonly lots: List<Portion> = [],
  // What the customer still has of each sale, newest purchase first, which is how it comes back.
  pub readonly sold: Map<Int, List<Portion>> = Map(),
}
  claim is_oldest_first(@lots)
  claim every _, kept in @sold { is_newest_first(kept) }

pub spec fn Stock.kept_from(self, sale_id: Int) -> [Portion] { @sold.get(sale_id) else [] }

pub fn Stock.new(lots: [Portion]) -> Stock {
  claim cents_in(result.lots) == cents_in(lots)
  claim every measure: Measure { amount_in(result.lots, measure) == amount_in(lots, measure) }
  claim result.sold.is_empty()

  var stock = Stock {}
  stock.receive(lots)
  stock
}

fn Stock.receive(edit self, goods: [Portion]) {
  claim units_in(@lots) == units_in(old @lots) + units_in(goods)
  claim cents_in(@lots) == cents_in(old @lots) + cents_in(goods)
  claim every measure: Measure {
    amount_in(@lots, measure) == amount_in(old @lots, measure) + amount_in(goods, measure)
  }

  claim identical(@sold, old @sold)

  for portion in goods { portions.add(edit @lots, portion) }
}

// True if `goods` are all of what was bought, at what was paid.
pub spec fn is_all_bought(goods: [Portion], purchase: Entry) -> Bool {
  goods.size == 1
    and goods[0].purchase() == (purchase.date, purchase.id)
    and goods[0].units == purchase.units
    and goods[0].cost == purchase.amount
}

fn Stock.buy(edit self, purchase: Entry) -> List<Portion> {
  claim cents_in(result) == purchase.amount.units and units_in(result) == purchase.units
  claim cents_in(@lots) == cents_in(old @lots) + cents_in(result)
  claim units_in(@lots) == units_in(old @lots) + purchase.units
  claim is_all_bought(result, purchase)
  claim every measure: Measure {
    amount_in(@lots, measure) == amount_in(old @lots, measure) + amount_in(result, measure)
  }

  claim identical(@sold, old @sold)

  Entry { id, date, units, amount, .. } = purchase
  lot = Portion { purchase_id: id, bought_on: date, units, cost: amount }
  portions.add(edit @lots, lot)
  [lot]
}

fn Stock.sell(edit self, sale: Entry) -> List<Portion> {
  require not @sold.has(sale.id)
  claim fails == (units_in(old @lots) < sale.units)
  claim if fails refusal { refusal == :out_of_stock(sale) }
  claim if succeeds {
    is_front_of(result, old @lots) and units_in(result) == sale.units
  }

  claim if succeeds { cents_in(@lots) == cents_in(old @lots) - cents_in(result) }
  claim if succeeds { units_in(@lots) == units_in(old @lots) - sale.units }
  claim if succeeds {
    @sold.get(sale.id) is some(kept) and kept == result.reversed()
  }

  claim every measure: Measure {
    if succeeds {
      amount_in(@lots, measure) == amount_in(old @lots, measure) - amount_in(result, measure)
    }
  }

  claim every other: Int {
    other == sale.id or @sold.get(other) == (old @sold).get(other)
  }

  drawn = portions.take_front(edit @lots, sale.units) else fail Refusal.out_of_stock(sale)
  @sold[sale.id] = drawn.reversed()
  drawn
}

// The units rejoin the purchases that they came from, so they're the next to be sold if those are
// the oldest.
fn Stock.take_back(edit self, entry: Entry, sale_id: Int) -> List<Portion> {
  claim succeeds == ((old @sold).get(sale_id) is some(had) and units_in(had) >= entry.units)
  claim if succeeds { cents_in(@lots) == cents_in(old @lots) + cents_in(result) }
  claim if succeeds { units_in(@lots) == units_in(old @lots) + entry.units }

  // What comes back is part of what left, and the rest of that cost stays with the customer.
  claim if succeeds {
    (old @sold).get(sale_id) is some(had)
      and @sold.get(sale_id) is some(has)
      and is_front_of(result, had)
      and units_in(result) == entry.units
      and cents_in(has) == cents_in(had) - cents_in(result)
      and units_in(has) == units_in(had) - entry.units
  }

  claim if fails refusal { refusal == :not_with_customer(entry) }
  claim every measure: Measure {
    if succeeds {
      amount_in(@lots, measure) == amount_in(old @lots, measure) + amount_in(result, measure)
        and amount_in(@kept_from(sale_id), measure)
          == amount_in((old self).kept_from(sale_id), measure) - amount_in(result, measure)
    }
  }

  claim every other: Int {
    other == sale_id or @sold.get(other) == (old @sold).get(other)
  }

  edit kept = @sold.get(sale_id) else fail Refusal.not_with_customer(entry)
  returned = portions.take_front(edit kept, entry.units) else fail Refusal.not_with_customer(entry)
  @receive(returned)
  returned
}

// What moving these goods adds to the value on hand.
pub spec fn cents_gained(kind: Kind, goods: [Portion]) -> Int {
  if kind == :sale { -cents_in(goods) } else { cents_in(goods) }
}

// What moving these goods adds to what's on hand.
pub spec fn gained(kind: Kind, goods: [Portion], measure: Measure) -> Int {
  if kind == :sale { -amount_in(goods, measure) } else { amount_in(goods, measure) }
}

// What moving these goods adds to what the customer has of the sale with this id.
pub spec fn handed_over(entry: Entry, goods: [Portion], sale_id: Int, measure: Measure) -> Int {
  match entry.kind {
    :sale if entry.id == sale_id => amount_in(goods, measure)
    :customer_return if entry.sale_id == sale_id => -amount_in(goods, measure)
    else => 0
  }
}

// True if the entry wants more units than are on hand, or than the customer has.
pub spec fn Stock.is_short_for(self, entry: Entry) -> Bool {
  match entry.kind {
    :purchase => false
    :sale => units_in(@lots) < entry.units
    :customer_return => entry.sale_id is some(id) and units_in(@kept_from(id)) < entry.units
  }
}

pub spec fn is_refusal_of(refusal: Refusal, entry: Entry) -> Bool {
  refusal == if entry.kind == :sale { :out_of_stock(entry) } else { :not_with_customer(entry) }
}

// Returns the goods that the entry moves in or out. Entries have to come in the order of their
// dates.
pub fn Stock.apply(edit self, entry: Entry) -> List<Portion> {
  claim if succeeds {
    cents_in(@lots) == cents_in(old @lots) + cents_gained(entry.kind, result)
  }

  claim if succeeds { units_in(result) == entry.units }
  claim if succeeds and entry.kind == :purchase { cents_in(result) == entry.amount.units }
  claim if succeeds and entry.kind == :sale { is_front_of(result, old @lots) }
  claim if succeeds and entry.kind == :purchase { is_all_bought(result, entry) }
  claim if succeeds and entry.kind == :customer_return {
    entry.sale_id is some(id) and is_front_of(result, (old self).kept_from(id))
  }

  claim fails == (old self).is_short_for(entry)
  claim if fails refusal { is_refusal_of(refusal, entry) }

  // Those goods move, and nothing else does.
  claim every measure: Measure {
    if succeeds {
      amount_in(@lots, measure)
        == amount_in(old @lots, measure) + gained(entry.kind, result, measure)
    }
  }

  claim every id: Int {
    every measure: Measure {
      if succeeds {
        amount_in(@kept_from(id), measure)
          == amount_in((old self).kept_from(id), measure) + handed_over(entry, result, id, measure)
      }
    }
  }

  match entry.kind {
    :purchase => @buy(entry)
    :sale => @sell(entry)
    :customer_return => @take_back(entry, entry.returned_sale())
  }
}

// Puts the lots back as they were before an entry moved these goods. The latest entry goes first.
pub fn Stock.undo(edit self, kind: Kind, goods: [Portion]) {
  claim cents_in(@lots) == cents_in(old @lots) - cents_gained(kind, goods)
  claim every measure: Measure {
    amount_in(@lots, measure) == amount_in(old @lots, measure) - gained(kind, goods, measure)
  }

  claim identical(@sold, old @sold)

  if kind == :sale { return @receive(goods) }
  for portion in goods { portions.subtract(edit @lots, portion) }
}

// Notes what an earlier sale, or a return from one, left with the customer. The lots reflect it
// already.
pub fn Stock.recall(edit self, entry: Entry, goods: [Portion]) {
  require entry.kind != :sale or not @sold.has(entry.id)
  claim @lots == old @lots
  claim every id: Int {
    every measure: Measure {
      amount_in(@kept_from(id), measure)
        == amount_in((old self).kept_from(id), measure) + handed_over(entry, goods, id, measure)
    }
  }

  match entry.kind {
    :purchase => {}
    // Stock.new puts the goods in order, so no proof has to trust the order they were saved in.
    :sale => @sold[entry.id] = Stock(goods).lots.reversed()
    :customer_return => if not goods.is_empty() {
      edit kept =
        @sold.get(entry.returned_sale()) else panic("a sale is recalled before its returns")
      returned = portions.take_front(edit kept, entry.units) else panic("the customer had them")
      if returned != goods { panic("a return brought back what its sale drew last") }
    }
  }
}
