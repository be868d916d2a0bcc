// The part of an entry that an amendment can change.
import json { Json }
import sql { Row }
import time { Date }
import ./portions { Cost, Units }

pub data Details is Row {
  date: Date,
  units: Units,
  amount: Cost,
  customer_id: Int?,
  reference: Text?,
}

// The database compares this JSON with the entry's columns.
pub Details is Json {
  is_saved = true
  writes_null = true
}
