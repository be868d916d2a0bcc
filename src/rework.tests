import random
import time { Date }
import ./model { Event, Part }
import ./portions { Money, total_cost }

type Day = Int where 1 <= it <= 4
type Few = Int where 1 <= it <= 7
type Cents = Int where 0 <= it <= 1000

type Step =
  | buy(Day, Few, Cents)
  | sell(Day, Few)
  | bring_back(Day, Few, which: u8)
  | void(which: u8)
  | amend(Day, Few, Cents, which: u8)

// One product's books, kept in memory as the database keeps them.
type Books { lots: List<Portion> = [], entries: List<Costed> = [] }

// Adds a new entry, or replaces one with its void or amended self.
fn Books.record(edit self, entry: Entry) {
  saved = @entries.first_where(each => each.entry.id == entry.id)
  changed = Costed { entry, goods: saved?.goods else [], was: saved?.entry }
  old_place = @entries.find_where(each => each.entry.id == entry.id) else @entries.size
  var entries = @entries.filter(each => each.entry.id != entry.id) + [changed]
  entries.sort_by(each => (each.entry.date, each.entry.kind != :purchase, each.entry.id))
  new_place = entries.find_where(each => each.entry.id == entry.id) else panic("it was added")
  at = min(old_place, new_place)

  reworked = rework(History { lots: @lots, tail: entries[at..], earlier: entries[..at] })
  for revision in reworked.revisions {
    edit costed = entries.first_where(each => each.entry == revision.entry) else panic("it's known")
    expect costed.goods == revision.before and costed.former() == revision.was
    costed = Costed { entry: revision.entry, goods: revision.after }
  }

  self = Books { lots: reworked.lots, entries }
}

fn event_for(step: Step, id: Int, sale_ids: [Int]) -> Event? {
  (day, units, action) = match step {
    :buy(day, units, cents) => (day, units, model.Action.buy(cents))
    :sell(day, units) => (day, units, model.Action.sell)
    :bring_back(day, units, which) => {
      if sale_ids.is_empty() { return none }
      (day, units, model.Action.bring_back(sale_ids[Int(which) % sale_ids.size]))
    }
    :void(_) | :amend(_, _, _, _) => return none
  }

  Event { id, date: Date { year: 2027, month: 1, day }, units, action }
}

fn entry_for(event: Event) -> Entry {
  sale = Entry { id: event.id, kind: :sale, date: event.date, units: event.units, amount: 0 }
  match event.action {
    :buy(cents) => Entry { ..sale, kind: :purchase, amount: Money.units(cents) }
    :sell => sale
    :bring_back(sale_id) => Entry { ..sale, kind: :customer_return, sale_id }
  }
}

fn parts(goods: [Portion]) -> List<Part> {
  goods.map(each => Part {
    purchase_id: each.purchase_id,
    units: each.units,
    cents: each.cost.units,
  })
}

// Returns how many voids were accepted.
fn compare_with_model(steps: [Step]) -> Int {
  var books = Books {}, events = List<Event>()
  for id, step in steps {
    sale_ids = events.filter(event => event.action is :sell).map(event => event.id)
    (entry, live) = if step is :void(which) and not events.is_empty() {
      voided = events[Int(which) % events.size]
      (Entry { ..entry_for(voided), is_void: true }, events.filter(event => event != voided))
    } else if step is :amend(day, units, cents, which) and not events.is_empty() {
      was = events[Int(which) % events.size]
      action: model.Action = if was.action is :buy(_) { :buy(cents) } else { was.action }
      now = Event { id: was.id, date: Date { year: 2027, month: 1, day }, units, action }
      (entry_for(now), events.filter(event => event != was) + [now])
    } else {
      event = event_for(step, id, sale_ids) else continue
      (entry_for(event), events + [event])
    }

    expected = model.work_out(live) else {
      expect books.record(entry) fails _
      continue
    }

    books.record(entry)
    events = live
    kept = books.entries.filter(each => not each.entry.is_void)
    expect Map.of(kept, each => (each.entry.id, total_cost(each.goods).units)) == expected.cents
    expect Map.of(kept, each => (each.entry.id, parts(each.goods))) == expected.goods
    expect books.entries.all(each => each.goods.is_empty() == each.entry.is_void)
    expect parts(books.lots) == expected.lots
    expect books.lots.sum(lot => lot.units) == expected.units_on_hand
    expect total_cost(books.lots).units == expected.cents_on_hand
  }

  books.entries.count(each => each.entry.is_void)
}

test "entries, voids and amendments in any order cost what the model says" (steps: List<Step>) {
  _ = compare_with_model(steps)
}

// Generated lists are too short for a sale to have many returns, some of them void.
test "long runs of entries, voids and amendments cost what the model says" {
  var rng = random.new(u64(each(0..20))), steps = List<Step>()
  for _ in 0..165 {
    (day, units, which) = (rng.between(1, 4), rng.between(1, 7), u8(rng.below(256)))
    steps.push(match rng.below(11) {
      0 | 1 => :buy(day, units, rng.below(1001))
      2 | 3 => :sell(day, units)
      4 | 5 | 6 => :bring_back(day, units / 4 + 1, which)
      7 => :void(which)
      else => :amend(day, rng.between(1, units), rng.below(1001), which)
    })
  }

  expect compare_with_model(steps) > 0
}

test "a late delivery changes a sale, and the return from it" {
  var books = Books {}
  steps: List<Step> = [:buy(2, 5, 1000), :sell(3, 5), :bring_back(4, 2, 0), :buy(1, 4, 400)]
  for id, step in steps {
    books.record(entry_for(event_for(step, id, [1]) else panic("a sale")))
  }

  expect books.entries.map(each => total_cost(each.goods).units) == [400, 1000, 600, 300]
  expect total_cost(books.lots) == 11.00
}

// A search through the lots for each one of them would take minutes.
test "the time to work a product out again doesn't grow with the square of its purchases" {
  set_time_limit(30s)
  purchases = List.filled_by(300_000, id => Costed {
    entry: entry_for(event_for(:buy(2, 1, 200), id, []) else panic("a purchase")),
  })

  first = rework(History { lots: [], tail: purchases, earlier: [] })
  costed = first.revisions.map(each => Costed { entry: each.entry, goods: each.after })

  again = rework(History { lots: first.lots, tail: costed, earlier: [] })
  expect again.lots.size == purchases.size and again.revisions.is_empty()
}
