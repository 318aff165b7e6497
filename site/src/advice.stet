// Puts a cliff into words.
import ./rules/cliffs { Cliff }
import ./rules/clock { date_of }
import ./rules/itinerary { End, Itinerary }
import ./words { earlier_or_later, time_seen_from }

pub table verb(end: End) -> Str {
  :departure  => "Leave"
  :homecoming => "Get back"
}

// The new time by the clocks at home, with its weekday if that changes.
pub fn time_at(journey: Itinerary, cliff: Cliff) -> Text {
  now = journey.instant_of(cliff.end)
  time_seen_from(
    date_of(journey.home.reading_at(now)),
    journey.home.reading_at(now + cliff.minutes),
  )
}

pub fn describe(journey: Itinerary, cliff: Cliff) -> Text {
  "{verb(cliff.end)} {earlier_or_later(cliff.minutes)}, at {time_at(journey, cliff)}"
}
