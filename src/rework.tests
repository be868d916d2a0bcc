import time { Date }
import ./model { Event }
import ./portions { Money, total_cost, total_units }

type Day = Int where 1 <= it <= 4
type Few = Int where 1 <= it <= 7
type Cents = Int where 0 <= it <= 1000
type Step = buy(Day, Few, Cents) | sell(Day, Few) | bring_back(Day, Few, which: u8)

// One product's books, kept in memory as the database keeps them.
type Books { lots: List<Portion> = [], entries: List<Costed> = [] }

fn Books.record(edit self, entry: Entry) {
  var entries = @entries + [Costed { entry }]
  entries.sort_by(each => (each.entry.date, each.entry.kind != :purchase, each.entry.id))
  at = entries.find_where(each => each.entry.id == entry.id) else panic("it was added")

  reworked = rework(History { lots: @lots, tail: entries[at..], earlier: entries[..at] })
  for revision in reworked.revisions {
    edit costed = entries.first_where(each => each.entry == revision.entry) else panic("it's known")
    expect costed.goods == revision.before
    costed.goods = revision.after
  }

  self = Books { lots: reworked.lots, entries }
}

fn event_for(step: Step, id: Int, sale_ids: [Int]) -> Event? {
  (day, units, action) = match step {
    :buy(day, units, cents) => (day, units, model.Action.buy(cents))
    :sell(day, units) => (day, units, model.Action.sell)
    :bring_back(day, units, which) => {
      if sale_ids.is_empty() { return none }
      (day, units, model.Action.bring_back(sale_ids[Int(which) % sale_ids.size]))
    }
  }

  Event { id, date: Date { year: 2027, month: 1, day }, units, action }
}

fn entry_for(event: Event) -> Entry {
  sale = Entry { id: event.id, kind: :sale, date: event.date, units: event.units, amount: 0 }
  match event.action {
    :buy(cents) => Entry { ..sale, kind: :purchase, amount: Money.units(cents) }
    :sell => sale
    :bring_back(sale_id) => Entry { ..sale, kind: :customer_return, sale_id }
  }
}

test "entries in any order cost what the model says" (steps: List<Step>) {
  var books = Books {}, events = List<Event>()
  for id, step in steps {
    sale_ids = events.filter(event => event.action is :sell).map(event => event.id)
    event = event_for(step, id, sale_ids) else continue
    expected = model.work_out(events + [event]) else {
      expect books.record(entry_for(event)) fails _
      continue
    }

    books.record(entry_for(event))
    events.push(event)
    costs = Map.of(books.entries, each => (each.entry.id, total_cost(each.goods).units))
    expect costs == expected.cents
    expect total_units(books.lots) == expected.units_on_hand
    expect total_cost(books.lots).units == expected.cents_on_hand
  }
}

test "a late delivery changes a sale, and the return from it" {
  var books = Books {}
  steps: List<Step> = [:buy(2, 5, 1000), :sell(3, 5), :bring_back(4, 2, 0), :buy(1, 4, 400)]
  for id, step in steps {
    books.record(entry_for(event_for(step, id, [1]) else panic("a sale")))
  }

  expect books.entries.map(each => total_cost(each.goods).units) == [400, 1000, 600, 300]
  expect total_cost(books.lots) == 11.00
}
