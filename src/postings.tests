import time { Date }
import ./rework { Costed }

fn month(year: Int, number: Int) -> YearMonth { YearMonth { year, month: number } }

expect booking_month(month(2027, 1), none) == month(2027, 1)
expect booking_month(month(2027, 2), month(2027, 1)) == month(2027, 2)
expect booking_month(month(2027, 5), month(2027, 1)) == month(2027, 5)
expect booking_month(month(2027, 1), month(2027, 1)) == month(2027, 2)
expect booking_month(month(2020, 3), month(2026, 12)) == month(2027, 1)

// All 10 units of a purchase at 2.00 were sold in January, and 10 more turn up from the day before.
fn late_delivery(cost: Money) -> History {
  day = Date { year: 2027, month: 1, day: 5 }
  goods: List<Portion> = [Portion { purchase_id: 1, bought_on: day, units: 10, cost: 20.00 }]
  purchase = Entry { id: 1, kind: :purchase, date: day, units: 10, amount: 20.00 }
  sale = Entry { ..purchase, id: 2, kind: :sale, amount: 50.00, customer_id: 7 }
  late = Entry { ..purchase, id: 3, date: day.with_day(4), amount: cost }
  History {
    lots: [],
    tail: [
      Costed { entry: late, was: late.voided() },
      Costed { entry: purchase, goods },
      Costed { entry: sale, goods },
    ],
    earlier: [],
  }
}

const delivered = Cause { id: 3, action: :entered }

test "a late delivery into a closed month is posted in the next, with the sale's change" {
  [delivery, sale] =
    plan(late_delivery(15.00), delivered, month(2027, 1)).postings else panic("two postings")
  expect delivery.reason == :entered_late and delivery.month == month(2027, 2)
  expect delivery.purchased == 15.00
  expect sale.reason == :recosted_by_entry and sale.month == month(2027, 2)
  expect (sale.entry_id, sale.cause_id) == (2, 3) and sale.customer_id == 7
  expect sale.cost_of_sales == -5.00 and sale.revenue == 0
}

test "a sale that moves to another purchase at the same cost needs no correction" {
  planned = plan(late_delivery(20.00), delivered, none)
  expect planned.revisions.size == 2
  expect planned.postings.map(posting => posting.reason) == [Reason.entered]
}

// Sale 2 took all of a purchase that cost 20.00.
const sold = Entry {
  id: 2,
  kind: :sale,
  date: Date { year: 2027, month: 1, day: 5 },
  units: 10,
  amount: 50.00,
  customer_id: 7,
}

fn postings_of_amended(sale: Entry) -> Text {
  goods: List<Portion> = [Portion { purchase_id: 1, bought_on: sold.date, units: 10, cost: 20.00 }]
  history = History { lots: [], tail: [Costed { entry: sale, goods, was: sold }], earlier: [] }
  posted = plan(history, Cause { id: 2, action: :amended }, none).postings
  expect posted.all(each => each.reason == :amended)
  posted
    .map(each => "{each.month} {each.customer_id else 0} {each.revenue} {each.cost_of_sales}")
    .join(", ")
}

test "an amended entry gets one posting for the difference, even if that's nothing" {
  expect postings_of_amended(Entry { ..sold, amount: 51.00 }) == "2027-01 7 1.00 0.00"
  expect postings_of_amended(Entry { ..sold, date: sold.date.with_day(9) }) == "2027-01 7 0.00 0.00"
}

test "an entry that goes to another customer or month is taken out, and put in again" {
  expect postings_of_amended(Entry { ..sold, customer_id: 8, amount: 51.00 })
    == "2027-01 7 -50.00 -20.00, 2027-01 8 51.00 20.00"
  expect postings_of_amended(Entry { ..sold, date: Date { year: 2028, month: 1, day: 5 } })
    == "2027-01 7 -50.00 -20.00, 2028-01 7 50.00 20.00"
}
