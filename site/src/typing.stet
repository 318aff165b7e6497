// Reads what people type.
import ./rules/clock { ClockTime, hours }

// Reads a time on the 24-hour clock, such as 7, 7:30, 0730 or 7 h 30.
pub fn typed_time(text: Str) -> ClockTime? {
  compact = text.replace(" ", "").lower_ascii().replace("h", ":")
  (hour_digits, minute_digits) = match compact.cut(':') {
    (before, some(after)) => (before, after)
    (all, none) if all.size > 2 =>
      (all.first_bytes(all.size - 2), all[all.first_bytes(all.size - 2).size..])
    (all, none) => (all, "")
  }

  hour = try hour_digits.parse_digits(10)
  minute = if minute_digits.is_empty() { 0 } else { try minute_digits.parse_digits(10) }
  if hour > 23 or minute > 59 or minute_digits.size is not (0 | 2) { return none }
  hours(hour, minutes: minute)
}

test "a time can be typed in the usual ways" {
  for text in ["7:30", "07:30", "730", "0730", "7h30", " 7 H 30 "] {
    expect typed_time(text) == 450
  }

  expect typed_time("19") == 1140 and typed_time("19h") == 1140 and typed_time("0") == 0
  for text in ["", "24:00", "7:60", "7:3", "7 pm", "-1", "noon", "1é", "7:30:00"] {
    expect typed_time(text) is none
  }
}

test "no text is too odd to be read or refused" (text: Text) { _ = typed_time(text) }
