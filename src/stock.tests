fn entry(id: Int, kind: Kind, units: Units, amount: Cost = 0, sale_id: Int? = none) -> Entry {
  Entry { id, kind, date: Date { year: 2027, month: 1, day: 1 }, units, amount, sale_id }
}

fn shown(goods: [Portion]) -> Text {
  goods.map(portion => "{portion.units} of #{portion.purchase_id} for {portion.cost}").join(", ")
}

// Buys 10 at 1.00 and 10 at 2.00, and sells 15 of them as entry 3.
fn after_a_sale() -> Stock {
  var stock = Stock([])
  _ = stock.apply(entry(1, :purchase, 10, 10.00))
  _ = stock.apply(entry(2, :purchase, 10, 20.00))
  expect shown(stock.apply(entry(3, :sale, 15))) == "10 of #1 for 10.00, 5 of #2 for 10.00"
  stock
}

test "a sale can have the last unit, and no more" {
  var stock = after_a_sale()
  expect stock.apply(entry(4, :sale, 6)) fails :out_of_stock(_)
  expect shown(stock.apply(entry(4, :sale, 5))) == "5 of #2 for 10.00"
  expect stock.lots.is_empty()
}

test "a return undoes the end of its sale, and its units are sold again by their age" {
  var stock = after_a_sale()
  _ = stock.apply(entry(4, :purchase, 10, 90.00))
  returned = stock.apply(entry(5, :customer_return, 7, sale_id: 3))
  expect shown(returned) == "5 of #2 for 10.00, 2 of #1 for 2.00"
  expect shown(stock.lots) == "2 of #1 for 2.00, 10 of #2 for 20.00, 10 of #4 for 90.00"
  expect shown(stock.apply(entry(6, :sale, 1))) == "1 of #1 for 1.00"
}

test "a customer can't return more than they still have" {
  var stock = after_a_sale()
  _ = stock.apply(entry(4, :customer_return, 10, sale_id: 3))
  expect stock.apply(entry(5, :customer_return, 6, sale_id: 3)) fails :not_with_customer(_)
  expect stock.apply(entry(5, :customer_return, 1, sale_id: 9)) fails :not_with_customer(_)
}

test "lots are ordered by date before id" {
  lot = Portion {
    purchase_id: 1,
    bought_on: Date { year: 2027, month: 1, day: 9 },
    units: 1,
    cost: 1,
  }

  older = Portion { ..lot, purchase_id: 2, bought_on: Date { year: 2026, month: 12, day: 31 } }
  expect Stock([lot, older]).lots == [older, lot]
}
