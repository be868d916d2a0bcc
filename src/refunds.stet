// What a customer is refunded. It's fixed when the return is recorded, and no recosting changes it.
// Only an amendment to what was sold or returned has a sale's refunds worked out again.
import sql { Row }
import ./portions { Cost, Units, is_share }

// The part of a sale that hasn't been returned.
pub data Kept is Row { units: Int, paid: Cost }

// Returns none if the customer has fewer than `units` left to return.
pub fn refund(kept: Kept, units: Units) -> Cost? {
  claim (result is none) == (units > kept.units)
  claim if result is some(amount) { amount <= kept.paid }
  claim if result is some(amount) { is_share(amount.units, kept.paid.units, units, kept.units) }
  claim if units == kept.units { result == kept.paid }

  if units > kept.units { return none }
  portions.share(kept.paid, units, kept.units)
}

expect refund(Kept { units: 3, paid: 10.00 }, 1) == 3.33
expect refund(Kept { units: 0, paid: 0 }, 1) is none

spec fn cents_of(amounts: [Cost]) -> Int { amounts.sum(amount => amount.units) }

// True if each refund is its units' share of what the ones before it left paid.
spec fn are_shares(amounts: [Cost], units: Units, paid: Cost, returned: [Units]) -> Bool {
  amounts.size <= returned.size and every at in 0..amounts.size {
    is_share(
      amounts[at].units,
      paid.units - cents_of(amounts[..at]),
      returned[at],
      units - returned[..at].sum(),
    )
  }
}

// Returns a refund for each return from a sale of `units`, or none if more came back than was sold.
pub fn refund_each(units: Units, paid: Cost, returned: [Units]) -> List<Cost>? {
  claim (result is none) == (returned.sum() > units)
  claim if result is some(amounts) {
    amounts.size == returned.size and are_shares(amounts, units, paid, returned)
  }

  // Nobody is refunded more than they paid, or is left out of pocket once everything is back.
  claim if result is some(amounts) { cents_of(amounts) <= paid.units }
  claim if result is some(amounts) and returned.sum() == units { cents_of(amounts) == paid.units }

  var kept = Kept { units, paid }, amounts = List<Cost>()
  for at, back in returned {
    // The refunds so far are right, and `kept` is what they leave of the sale.
    invariant amounts.size == at and are_shares(amounts, units, paid, returned)
    invariant kept.units == units - returned[..at].sum()
    invariant kept.paid.units == paid.units - cents_of(amounts)
    invariant kept.units > 0 or (kept.units == 0 and kept.paid == 0)

    amount = try refund(kept, back)
    amounts.push(amount)
    kept = Kept { units: kept.units - back, paid: kept.paid - amount }
  }

  amounts
}

expect refund_each(3, 10.00, [1, 1]) == [3.33, 3.34]
expect refund_each(3, 10.00, [2, 1]) == [6.67, 3.33]
expect refund_each(1, 10.00, [1, 1]) is none
