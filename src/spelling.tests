type Year = Int where 1 <= it <= 9999
type DayOfYear = Int where 0 <= it < 365

test "a refusal writes a date as every other reply does" (year: Year, day: DayOfYear) {
  date = Date { year, month: 1, day: 1 }.plus_days(day) else panic("it's in the same year")
  expect "{spelled_date(date)}" == "{date}"
}
