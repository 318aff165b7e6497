// Puts a cliff into words, or says how far the search went without finding one.
import ./rules/cliffs { Cliff, Plateau, Side, minutes_tried, reach }
import ./rules/clock { date_of }
import ./rules/itinerary { End, Itinerary }
import ./words { duration, earlier_or_later, time_seen_from }

pub table verb(end: End) -> Str {
  :departure  => "Leave"
  :homecoming => "Get back"
}

// The new time by the clocks at home, with its weekday if that changes.
pub fn time_at(journey: Itinerary, cliff: Cliff) -> Text {
  now = journey.instant_of(cliff.end)
  time_seen_from(
    date_of(journey.home.reading_at(now)),
    journey.home.reading_at(now + cliff.minutes),
  )
}

pub fn describe(journey: Itinerary, cliff: Cliff) -> Text {
  "{verb(cliff.end)} {earlier_or_later(cliff.minutes)}, at {time_at(journey, cliff)}"
}

table moving(end: End, starts_sentence: Bool) -> Str {
  :departure  | true  => "Leaving could go"
  :departure  | false => "leaving"
  :homecoming | true  => "Getting back could go"
  :homecoming | false => "getting back"
}

fn nothing_fits(end: End, side: Side) -> Text { "No {side.name} {end.label.lower_ascii()} fits." }

// A sentence or a few on the moves that had to stop short of the search's reach, if any did.
fn limits_of(plateaus: [Plateau]) -> Text? {
  var shortened = List<Text>(), sentences = List<Text>()
  for end in End.all {
    for side in Side.all {
      minutes = minutes_tried(plateaus, end, side)
      if minutes == 0 {
        sentences.push(nothing_fits(end, side))
      } else if minutes < reach {
        shortened.push("{moving(end, shortened.is_empty())} only {duration(minutes)} {side.name}")
      }
    }
  }

  if not shortened.is_empty() { sentences.insert(0, "{shortened.join(", and ")}.") }
  if sentences.is_empty() { none } else { sentences.join(" ") }
}

pub fn no_change_on_side(plateaus: [Plateau], end: End, side: Side) -> Text {
  minutes = minutes_tried(plateaus, end, side)
  if minutes == 0 { return nothing_fits(end, side) }
  if minutes == reach { return "No {side.name} time within 24 h changes the total." }
  "No {side.name} time changes the total in the {duration(minutes)} that fit."
}

pub fn no_change_to_day(plateaus: [Plateau]) -> Text {
  limits = limits_of(plateaus)
    else return "No departure or return within 24 h of these times changes this day."
  "No departure or return that fits within 24 h changes this day. {limits}"
}

pub fn no_closest_call(plateaus: [Plateau]) -> Text {
  limits = limits_of(plateaus) else return "None within 24 h"
  "None that fits within 24 h. {limits}"
}
