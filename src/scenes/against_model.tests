// Random use of the whole service, compared with the plain model in src/ledger.tests.
import json { Json }
import keys
import random
import time { Date }
import server/scenarios { Reply, kill, start }
import ../ledger { Booking, Goods, Ledger, Margin, Paper, all_months }
import ../model { Event }
import ./helpers { Shop, fields, test_keys, with_shop }

with scenarios
with Keys, keys.KeyChecks = test_keys()

// ## Taking a step in both

fn dollars(cents: Int) -> Text {
  "{if cents < 0 { "-" } else { "" }}{cents.abs() / 100}.{(cents.abs() % 100).zero_pad(2)}"
}

fn expect_outcome(reply: Reply, status: Int, corrections: Int?) {
  expect reply.status() == if corrections is none { 409 } else { status }
  if corrections is some(count) { expect reply.int_at("corrections") == count }
}

fn random_date(edit rng: random.Rng) -> Date {
  Date.read("{all_months[rng.below(5)]}-0{rng.between(1, 2)}") else panic("that's a date")
}

// Each field is sent a third of the time, and may be the same as it was.
fn amend_at_random(shop: Shop, edit expected: Ledger, edit rng: random.Rng) {
  var paper = copy rng.choice(expected.papers) else return
  var changes = List<Text>()
  if rng.below(3) == 0 {
    paper.event.date = random_date(edit rng)
    changes.push("\"date\":\"{paper.event.date}\"")
  }

  if rng.below(3) == 0 {
    paper.event.units = rng.between(1, paper.event.units + 2)
    changes.push("\"units\":{paper.event.units}")
  }

  if rng.below(3) == 0 and paper.event.action is not :bring_back(_) {
    cents = rng.below(2000)
    if paper.event.action is :sell {
      paper.revenue = cents
    } else {
      paper.event.action = :buy(cents)
    }

    changes.push("\"amount\":{dollars(cents)}")
  }

  if rng.below(3) == 0 and paper.event.action is :sell {
    customer_id = rng.between(1, 2)
    paper.customer_id = customer_id
    changes.push("\"customer_id\":{customer_id}")
  }

  if rng.below(3) == 0 {
    reference = "DN {rng.below(3)}"
    paper.reference = reference
    changes.push("\"reference\":\"{reference}\"")
  }

  note = "Slip {expected.bookings.size}"
  reply = shop.amend(paper.event.id, changes.join(","), note)
  expect reply.status() is 200 | 409
  expect reply.json_at(if reply.status() == 200 { "corrections" } else { "code" }).trim_chars("\"")
    == expected.amend(paper, note)
}

fn rename_at_random(shop: Shop, edit expected: Ledger, edit rng: random.Rng) {
  (id, name) = (rng.between(1, 2), ["Deli", "DELI", "Cafe", "cafe", "Bar"][rng.below(5)])
  expect shop.rename("customer", id, name).status()
    == if expected.rename(id, name) { 200 } else { 409 }
  expect shop.rename("product", id, "{name} {id}").status() == 200
}

fn take_random_step(shop: Shop, edit expected: Ledger, edit rng: random.Rng) {
  date = random_date(edit rng)
  (cents, choice) = (if rng.below(10) == 0 { 0 } else { rng.below(2000) }, rng.below(10))
  if choice == 0 and rng.choice(expected.papers) is some(paper) {
    return expect_outcome(shop.void(paper.event.id), 200, expected.change(paper, is_void: true))
  }

  // A refused entry has no id, so the model tries it as the latest.
  event = Event { id: 1_000_000, date, units: rng.between(1, 6), action: :sell }
  (product_id, customer_id) = (rng.between(1, 2), rng.between(1, 2))
  var paper = Paper { event, product_id, customer_id, revenue: cents }
  sale = rng.choice(expected.papers.filter(each => each.event.action is :sell))
  reply = if choice <= 3 and sale is some(from) {
    back = Event { ..event, units: event.units / 3 + 1, action: :bring_back(from.event.id) }
    paper = Paper {
      ..from,
      event: back,
      revenue: -expected.refund(from, back.units),
      reference: none,
    }

    shop.take_back(from.event.id, "{date}", back.units)
  } else if choice <= 6 {
    shop.sell("{date}", event.units, dollars(cents), customer_id, product_id)
  } else {
    bought = Event { ..event, action: :buy(cents) }
    paper = Paper { event: bought, product_id, customer_id: none, revenue: 0 }
    shop.buy("{date}", event.units, dollars(cents), product_id)
  }

  if reply.status() == 201 { paper.event.id = reply.int_at("id") }
  expect_outcome(reply, 201, expected.change(paper, is_void: false))
}

fn close_as_expected(shop: Shop, edit expected: Ledger, month: Str) {
  reply = shop.close(month)
  if expected.close(month) is some(refusal) {
    expect reply.status() == 409 and reply.text_at("error") == refusal
  } else {
    expect reply.status() == 200
  }
}

// ## Comparing them

// Returns the purchase cost and the value on hand.
fn expect_same_stock(shop: Shop, expected: Ledger, product_id: Int) -> (Int, Int) {
  outcome = ledger.work_out(expected.papers, product_id) else panic("it was accepted")
  for id, parts in outcome.goods {
    entry = shop.clerk.get("/entries/{id}")
    expect entry.json_at("cost") == dollars(outcome.cents[id])
    expect json.decode<List<Goods>>(entry.json_at("goods")) == ledger.as_goods(parts)
  }

  expect shop.list<Goods>("/products/{product_id}/lots?limit=5") == ledger.as_goods(outcome.lots)

  papers = expected.papers.filter(paper => paper.product_id == product_id)
  purchased = papers.sum(paper => if paper.event.action is :buy(cents) { cents } else { 0 })
  stock = shop.clerk.get("/products/{product_id}/stock")
  expect fields(stock, "purchased cost_of_sales value_on_hand")
    == totals_of(purchased, outcome.cents_on_hand)
  expect stock.int_at("units_on_hand") == outcome.units_on_hand
  (purchased, outcome.cents_on_hand)
}

fn totals_of(purchased: Int, on_hand: Int) -> Text {
  "{dollars(purchased)} {dollars(purchased - on_hand)} {dollars(on_hand)}"
}

data Standing is Json { kind: Text, amount: ledger.Money, cost: ledger.Money, voided_by: Int? }

// This compares the service with itself, so it holds even if the model shares a mistake.
fn expect_margins_of_entries(shop: Shop, customer_id: Int) {
  standing = shop.list<Standing>("/entries?customer_id={customer_id}")
  earned = standing.filter(each => each.voided_by is none).sum(each => if each.kind == "sale" {
    each.amount - each.cost
  } else {
    each.cost - each.amount
  })

  margins = all_months.flat_map(month => shop.list<Margin>("/months/{month}/margins?limit=2"))
  expect margins.filter(each => each.customer_id == customer_id).sum(each => each.margin) == earned
}

fn expect_same_books(shop: Shop, expected: Ledger) {
  for customer_id in 1..=2 { expect_margins_of_entries(shop, customer_id) }
  (rice, salt) = (expect_same_stock(shop, expected, 1), expect_same_stock(shop, expected, 2))
  expect shop.totals() == totals_of(rice.0 + salt.0, rice.1 + salt.1)
  expect shop.accountant.get("/months/2027-02").json_at("closing_value") == dollars(rice.1 + salt.1)

  for month in all_months {
    expect json.decode<ledger.Figures>(shop.accountant.get("/months/{month}").body)
      == expected.figures(month)
    expect shop.list<Margin>("/months/{month}/margins?limit=1") == expected.margins(month)
  }

  listed = shop.list<Booking>("/corrections?limit=30").sorted_by(each => each.explanation[..])
  wanted = expected.corrections().sorted_by(each => each.explanation[..])
  expect listed.size == wanted.size
  for at, correction in listed { expect correction == wanted[at] }
}

test "months of entries and amendments give the model's books, and closed months never change" {
  set_time_limit(5m)

  // Each bit leaves a month open until the next has ended, so up to four are closed in a row.
  seed = each(0..8)
  with_shop(shop => {
    var rng = random.new(u64(seed)), expected = Ledger {}, reported = Map<Text, List<Text>>()
    var namer = random.new(u64(seed + 8))
    for number, month in all_months {
      for step in 0..40 {
        take_random_step(shop, edit expected, edit rng)
        if step % 2 == 0 { amend_at_random(shop, edit expected, edit rng) }
        if step % 8 == 0 { rename_at_random(shop, edit expected, edit namer) }
      }

      expect_same_books(shop, expected)
      for closed, reports in reported { expect shop.all_about(closed) == reports }
      if number == 4 or (seed >> number) & 1 == 1 { continue }

      close_as_expected(shop, edit expected, month)
      for closed in all_months[reported.size..number + 1] {
        close_as_expected(shop, edit expected, closed)
        reported[closed] = shop.all_about(closed)
      }
    }

    kill()
    start([])
    expect_same_books(shop, expected)
    expect expected.corrections().size > 20
    expect expected.corrections().count(each => each.reason == "recosted_by_amendment") > 20
  })
}

// These books are thin, so that some months are empty, or have only what was voided or moved.
test "closings in any order give the model's refusals and books" {
  set_time_limit(5m)
  seed = each(0..24)
  with_shop(shop => {
    var rng = random.new(u64(seed)), expected = Ledger {}
    for _ in 0..6 {
      for _ in 0..3 { take_random_step(shop, edit expected, edit rng) }
      amend_at_random(shop, edit expected, edit rng)
      close_as_expected(shop, edit expected, all_months[rng.below(4)])
    }

    expect_same_books(shop, expected)
  })
}
