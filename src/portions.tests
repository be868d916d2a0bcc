fn portion(purchase_id: Int, units: Units, cost: Cost, day: Int = 1) -> Portion {
  Portion { purchase_id, bought_on: Date { year: 2027, month: 1, day }, units, cost }
}

expect share(10.00, 1, 3) == 3.33
expect share(10.00, 2, 3) == 6.67
expect share(0.01, 1, 2) == 0.01
expect share(0, 1, 2) == 0
expect share(1_000_000_000.00, 999_999_999, 1_000_000_000) == 999_999_999.00

test "units come from the front, and span portions" {
  var list: List<Portion> = [portion(1, 2, 4.00), portion(2, 5, 15.00), portion(3, 1, 9.00)]
  expect take_front(edit list, 3) == some([portion(1, 2, 4.00), portion(2, 1, 3.00)])
  expect list == [portion(2, 4, 12.00), portion(3, 1, 9.00)]
  expect take_front(edit list, 6) is none
  expect take_front(edit list, 4) == some([portion(2, 4, 12.00)])
  expect list == [portion(3, 1, 9.00)]
}

test "a cost that doesn't divide is used up exactly" {
  var list: List<Portion> = [portion(1, 3, 10.00)]
  for cost in [Money.units(333), Money.units(334), Money.units(333)] {
    expect take_front(edit list, 1) == some([portion(1, 1, cost)])
  }

  expect list.is_empty()
}
