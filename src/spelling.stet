// Dates and months for a refusal's message. An error.Sentence can hold numbers, but not a Date.
import error
import time { Date, YearMonth }

pub fn spelled_date(date: Date) -> error.Sentence {
  "{spelled_month(date.year_month())}-{two_digits(date.day)}"
}

pub fn spelled_month(month: YearMonth) -> error.Sentence {
  "{two_digits(month.year / 100)}{two_digits(month.year % 100)}-{two_digits(month.month)}"
}

fn two_digits(number: Int) -> error.Sentence { "{number / 10}{number % 10}" }
