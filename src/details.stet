// The part of an entry that an amendment can change.
import json { Json }
import sql { Row }
import time { Date }
import ./portions { Cost, Units }
import ./stock { Kind }

pub data Details is Row {
  date: Date,
  units: Units,
  amount: Cost,
  customer_id: Int?,
  reference: Text?,
}

// The database compares this JSON with the entry's columns.
pub Details is Json {
  is_saved = true
  writes_null = true
}

// Some of an entry's details. A `reference` that it didn't have is null, and isn't left out.
pub data Fields is Json {
  date: Date?,
  units: Units?,
  amount: Cost?,
  customer_id: Int?,
  reference: Text??,
}

// Returns what a clerk amended between these details and `other`. Nobody amends a refund.
pub fn Details.unlike(self, other: Details, kind: Kind) -> Fields {
  Fields {
    date: if @date != other.date { @date } else { none },
    units: if @units != other.units { @units } else { none },
    amount: if @amount != other.amount and kind != :customer_return { @amount } else { none },
    customer_id: if @customer_id != other.customer_id { @customer_id } else { none },
    reference: if @reference != other.reference { some(@reference) } else { none },
  }
}
