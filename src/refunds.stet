// What a customer is refunded. It's fixed when the return is recorded, and no recosting changes it.
import sql { Row }
import ./portions { Cost, Units, is_share }

// The part of a sale that hasn't been returned.
pub data Kept is Row { units: Int, paid: Cost }

// Returns none if the customer has fewer than `units` left to return.
pub fn refund(kept: Kept, units: Units) -> Cost? {
  claim (result is none) == (units > kept.units)
  claim if result is some(amount) { amount <= kept.paid }
  claim if result is some(amount) { is_share(amount.units, kept.paid.units, units, kept.units) }
  claim if units == kept.units { result == kept.paid }

  if units > kept.units { return none }
  portions.share(kept.paid, units, kept.units)
}

expect refund(Kept { units: 3, paid: 10.00 }, 1) == 3.33
expect refund(Kept { units: 0, paid: 0 }, 1) is none
