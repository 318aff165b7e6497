// How the page writes money, times and dates.
import time
import ./rules/clauses { Dollars }
import ./rules/clock { date_of, minutes_per_hour, time_of }

const weekdays: [Str; 7] = ["Mon", "Tue", "Wed", "Thu", "Fri", "Sat", "Sun"]

pub fn money(amount: Dollars) -> Text {
  cents = amount.units.abs()
  sign = if amount < 0 { "−" } else { "" }
  "{sign}${(cents / 100).with_commas()}.{(cents % 100).zero_pad(2)}"
}

pub fn signed_money(amount: Dollars) -> Text {
  if amount > 0 { "+{money(amount)}" } else { money(amount) }
}

pub fn duration(minutes: Int) -> Text {
  (whole, rest) = (minutes / minutes_per_hour, minutes % minutes_per_hour)
  if whole == 0 { return "{rest} min" }
  if rest == 0 { "{whole.with_commas()} h" } else { "{whole.with_commas()} h {rest} min" }
}

pub fn earlier_or_later(minutes: Int) -> Text {
  if minutes < 0 { "{duration(-minutes)} earlier" } else { "{duration(minutes)} later" }
}

pub fn clock_time(reading: Int) -> Text {
  minutes = time_of(reading)
  "{(minutes / minutes_per_hour).zero_pad(2)}:{(minutes % minutes_per_hour).zero_pad(2)}"
}

pub fn weekday(date: Int) -> Str { weekdays[time.Date.from_day_number(date).weekday() - 1] }

pub fn short_date(date: Int) -> Text {
  civil = time.Date.from_day_number(date)
  "{weekday(date)} {civil.day} {time.month_names[civil.month - 1].first_bytes(3)}"
}

pub fn full_date(date: Int) -> Text { "{short_date(date)} {time.Date.from_day_number(date).year}" }

// A time, with its weekday unless it's on the date that the reader has in mind.
pub fn time_seen_from(date: Int, reading: Int) -> Text {
  if date_of(reading) == date { return clock_time(reading) }
  "{clock_time(reading)} on {weekday(date_of(reading))}"
}

expect money(1234.05) == "$1,234.05" and money(0) == "$0.00"
expect signed_money(-0.5) == "−$0.50" and signed_money(28) == "+$28.00"
expect duration(0) == "0 min" and duration(120) == "2 h" and duration(125) == "2 h 5 min"
expect earlier_or_later(-11) == "11 min earlier" and earlier_or_later(60) == "1 h later"
expect full_date(20_857) == "Mon 8 Feb 2027"
expect time_seen_from(0, 65) == "01:05" and time_seen_from(0, 1505) == "01:05 on Fri"
