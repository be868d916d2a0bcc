import time { Date }
import ./rework { Costed }

fn month(year: Int, number: Int) -> YearMonth { YearMonth { year, month: number } }

expect booking_month(month(2027, 1), none) == month(2027, 1)
expect booking_month(month(2027, 2), month(2027, 1)) == month(2027, 2)
expect booking_month(month(2027, 5), month(2027, 1)) == month(2027, 5)
expect booking_month(month(2027, 1), month(2027, 1)) == month(2027, 2)
expect booking_month(month(2020, 3), month(2026, 12)) == month(2027, 1)

// All 10 units of a purchase at 2.00 were sold in January, and 10 more turn up from the day before.
fn late_delivery(cost: Money) -> History {
  day = Date { year: 2027, month: 1, day: 5 }
  goods: List<Portion> = [Portion { purchase_id: 1, bought_on: day, units: 10, cost: 20.00 }]
  purchase = Entry { id: 1, kind: :purchase, date: day, units: 10, amount: 20.00 }
  sale = Entry { ..purchase, id: 2, kind: :sale, amount: 50.00, customer_id: 7 }
  late = Entry { ..purchase, id: 3, date: day.with_day(4), amount: cost }
  History {
    lots: [],
    tail: [
      Costed { entry: late },
      Costed { entry: purchase, goods },
      Costed { entry: sale, goods },
    ],
    earlier: [],
  }
}

test "a late delivery into a closed month is posted in the next, with the sale's change" {
  [delivery, sale] = plan(late_delivery(15.00), month(2027, 1)).postings else panic("two postings")
  expect delivery.reason == :entered_late and delivery.month == month(2027, 2)
  expect delivery.purchased == 15.00
  expect sale.reason == :recosted_by_entry and sale.month == month(2027, 2)
  expect (sale.entry_id, sale.cause_id) == (2, 3) and sale.customer_id == 7
  expect sale.cost_of_sales == -5.00 and sale.revenue == 0
}

test "a sale that moves to another purchase at the same cost needs no correction" {
  planned = plan(late_delivery(20.00), none)
  expect planned.revisions.size == 2
  expect planned.postings.map(posting => posting.reason) == [Reason.entered]
}
