// A slow, plain model of the costing, for the tests to compare with. It's written from SPEC.md,
// README.md and NOTES.md, works everything out from the start each time, and calls none of the
// program's code.
import time { Date }

pub type Action = buy(cents: Int) | sell | bring_back(sale_id: Int)
pub data Event { id: Int, date: Date, units: Int, action: Action }

// Some of one purchase's units, and their cost.
pub data Part { purchase_id: Int, units: Int, cents: Int }

pub data Outcome {
  // For each event, the goods that it moved, and their cost.
  goods: Map<Int, List<Part>> = Map(),
  cents: Map<Int, Int> = Map(),
  lots: List<Part> = [],
  units_on_hand: Int = 0,
  cents_on_hand: Int = 0,
}

data Pile { units: Int, cents: Int }

fn part(purchase_id: Int, pile: Pile) -> Part {
  Part { purchase_id, units: pile.units, cents: pile.cents }
}

// Moves as many of the wanted units as `from` has, and returns what it moved.
fn move(edit from: Pile, edit to: Pile, wanted: Int) -> Pile {
  units = min(wanted, from.units)
  if units == 0 { return Pile { units: 0, cents: 0 } }

  cents = (2 * from.cents * units + from.units) / (2 * from.units)
  from = Pile { units: from.units - units, cents: from.cents - cents }
  to = Pile { units: to.units + units, cents: to.cents + cents }
  Pile { units, cents }
}

// Returns none if some sale or return is impossible.
pub fn work_out(events: [Event]) -> Outcome? {
  var outcome = Outcome {}
  var shelves = List<Pile>()           // one for each purchase so far, oldest first
  var purchase_ids = List<Int>()       // by shelf
  var taken = Map<(Int, Int), Pile>()  // by sale and shelf
  for event in events.sorted_by(event => (event.date, event.action is not :buy(_), event.id)) {
    var wanted = event.units, cents = 0, goods = List<Part>()
    for i in 0..shelves.size {
      shelf = if event.action is :sell { i } else { shelves.size - 1 - i }
      moved = match event.action {
        :buy(_) => continue
        :sell => {
          edit bag = taken.get_or_insert((event.id, shelf), Pile { units: 0, cents: 0 })
          move(edit shelves[shelf], edit bag, wanted)
        }
        :bring_back(sale_id) => {
          edit bag = taken.get((sale_id, shelf)) else continue
          move(edit bag, edit shelves[shelf], wanted)
        }
      }

      wanted -= moved.units
      cents += moved.cents
      if moved.units > 0 { goods.push(part(purchase_ids[shelf], moved)) }
    }

    if event.action is :buy(paid) {
      shelves.push(Pile { units: event.units, cents: paid })
      purchase_ids.push(event.id)
      goods.push(Part { purchase_id: event.id, units: event.units, cents: paid })
      cents = paid
    } else if wanted > 0 {
      return none
    }

    outcome.goods[event.id] = goods
    outcome.cents[event.id] = cents
  }

  for i, shelf in shelves {
    if shelf.units > 0 { outcome.lots.push(part(purchase_ids[i], shelf)) }
  }

  outcome.units_on_hand = shelves.sum(shelf => shelf.units)
  outcome.cents_on_hand = shelves.sum(shelf => shelf.cents)
  outcome
}
