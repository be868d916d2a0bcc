// One product's stock, and what each kind of entry does to it.
import json { Json }
import sql { Row }
import time { Date }
import ./portions { Cost, Portion, Units, cents_in, is_front_of, is_oldest_first, units_in }

pub type Kind = purchase | sale | customer_return
pub Kind is Json, Row

// `amount` is what a purchase cost, what a sale was for or what a return refunded, in all.
pub data Entry is Row {
  id: Int,
  kind: Kind,
  date: Date,
  units: Units,
  amount: Cost,
  customer_id: Int? = none,
  sale_id: Int? = none,   // the sale that a return is from
  is_void: Bool = false,  // It was a mistake, and counts for nothing.
}

fn Entry.returned_sale(self) -> Int { @sale_id else panic("a return names its sale") }

pub type Refusal = out_of_stock(Entry) | not_with_customer(Entry)

pub type Stock {
  // What's left of each purchase that has anything left.
  pub readonly lots: List<Portion> = [],
  // What the customer still has of each sale, newest purchase first, which is how it comes back.
  pub readonly sold: Map<Int, List<Portion>> = Map(),
}
  claim is_oldest_first(@lots)

pub fn Stock.new(lots: [Portion]) -> Stock {
  claim cents_in(result.lots) == cents_in(lots)

  var stock = Stock {}
  stock.receive(lots)
  stock
}

fn Stock.receive(edit self, goods: [Portion]) {
  claim units_in(@lots) == units_in(old @lots) + units_in(goods)
  claim cents_in(@lots) == cents_in(old @lots) + cents_in(goods)
  claim identical(@sold, old @sold)

  for portion in goods { portions.add(edit @lots, portion) }
}

fn Stock.buy(edit self, purchase: Entry) -> List<Portion> {
  claim cents_in(result) == purchase.amount.units and units_in(result) == purchase.units
  claim cents_in(@lots) == cents_in(old @lots) + cents_in(result)
  claim units_in(@lots) == units_in(old @lots) + purchase.units

  Entry { id, date, units, amount, .. } = purchase
  lot = Portion { purchase_id: id, bought_on: date, units, cost: amount }
  portions.add(edit @lots, lot)
  [lot]
}

fn Stock.sell(edit self, sale: Entry) -> List<Portion> {
  claim fails == (units_in(old @lots) < sale.units)
  claim if succeeds {
    is_front_of(result, old @lots) and units_in(result) == sale.units
  }

  claim if succeeds { cents_in(@lots) == cents_in(old @lots) - cents_in(result) }
  claim if succeeds { units_in(@lots) == units_in(old @lots) - sale.units }
  claim if succeeds {
    @sold.get(sale.id) is some(kept) and kept == result.reversed()
  }

  drawn = portions.take_front(edit @lots, sale.units) else fail Refusal.out_of_stock(sale)
  @sold[sale.id] = drawn.reversed()
  drawn
}

// The units rejoin the purchases that they came from, so they're the next to be sold if those are
// the oldest.
fn Stock.take_back(edit self, entry: Entry, sale_id: Int) -> List<Portion> {
  claim succeeds == ((old @sold).get(sale_id) is some(had) and units_in(had) >= entry.units)
  claim if succeeds { cents_in(@lots) == cents_in(old @lots) + cents_in(result) }
  claim if succeeds { units_in(@lots) == units_in(old @lots) + entry.units }

  // What comes back is part of what left, and the rest of that cost stays with the customer.
  claim if succeeds {
    (old @sold).get(sale_id) is some(had)
      and @sold.get(sale_id) is some(has)
      and is_front_of(result, had)
      and units_in(result) == entry.units
      and cents_in(has) == cents_in(had) - cents_in(result)
      and units_in(has) == units_in(had) - entry.units
  }

  edit kept = @sold.get(sale_id) else fail Refusal.not_with_customer(entry)
  returned = portions.take_front(edit kept, entry.units) else fail Refusal.not_with_customer(entry)
  @receive(returned)
  returned
}

// What moving these goods adds to the value on hand.
pub spec fn cents_gained(kind: Kind, goods: [Portion]) -> Int {
  if kind == :sale { -cents_in(goods) } else { cents_in(goods) }
}

// Returns the goods that the entry moves in or out. Entries have to come in the order of their
// dates.
pub fn Stock.apply(edit self, entry: Entry) -> List<Portion> {
  claim if succeeds {
    cents_in(@lots) == cents_in(old @lots) + cents_gained(entry.kind, result)
  }

  claim if succeeds { units_in(result) == entry.units }
  claim if succeeds and entry.kind == :purchase { cents_in(result) == entry.amount.units }
  claim if succeeds and entry.kind == :sale { is_front_of(result, old @lots) }

  match entry.kind {
    :purchase => @buy(entry)
    :sale => @sell(entry)
    :customer_return => @take_back(entry, entry.returned_sale())
  }
}

// Puts the lots back as they were before an entry moved these goods. The latest entry goes first.
pub fn Stock.undo(edit self, kind: Kind, goods: [Portion]) {
  claim cents_in(@lots) == cents_in(old @lots) - cents_gained(kind, goods)

  if kind == :sale { return @receive(goods) }
  for portion in goods { portions.subtract(edit @lots, portion) }
}

// Notes what an earlier sale, or a return from one, left with the customer. The lots reflect it
// already.
pub fn Stock.recall(edit self, entry: Entry, goods: [Portion]) {
  claim @lots == old @lots

  match entry.kind {
    :purchase => {}
    :sale => @sold[entry.id] = goods.reversed()
    :customer_return => {
      edit kept =
        @sold.get(entry.returned_sale()) else panic("a sale is recalled before its returns")
      for portion in goods { portions.subtract(edit kept, portion) }
    }
  }
}
