// Lays a day's pieces out along its 24 hours, and says what the clocks did.
import ./rules/calendar { Piece }
import ./rules/clock { date_of, reading_at }
import ./rules/itinerary { Itinerary }
import ./rules/places { Place }
import ./words { duration }

// `from` and `to` are minutes after midnight.
pub data Bar { from: Int, to: Int, label: Text, is_travelling: Bool, is_connection: Bool }

// Time runs from left to right along a lane, so a new lane begins whenever the clock goes back.
pub fn lanes_on(journey: Itinerary, pieces: [Piece], date: Int) -> List<List<Bar>> {
  var lanes: List<List<Bar>> = [[]]
  for piece in pieces {
    if piece.date() != date { continue }
    bar = bar_of(journey, piece)
    if lanes[lanes.size - 1].any(earlier => earlier.to > bar.from) { lanes.push([]) }
    lanes[lanes.size - 1].push(bar)
  }

  lanes
}

fn bar_of(journey: Itinerary, piece: Piece) -> Bar {
  midnight = reading_at(piece.date(), 0)
  (leg, is_travelling) = (journey.legs[piece.stage.leg], piece.stage.is_travelling)
  Bar {
    from: piece.first_reading() - midnight,
    to: piece.end_reading() - midnight,
    label: if is_travelling { "To {leg.to.label}" } else { leg.to.label },
    is_travelling,
    is_connection: leg.is_connection and not is_travelling,
  }
}

// A sentence for each marked stop on a date, since its bar may be too short to read, or to see.
pub fn connection_notes(journey: Itinerary, date: Int) -> List<Text> {
  var notes = List<Text>()
  for stop, leg in journey.legs {
    if not leg.is_connection { continue }
    last_minute = max(leg.arrives, journey.legs[stop + 1].departs - 1)
    if date_of(leg.to.reading_at(leg.arrives)) <= date <= date_of(leg.to.reading_at(last_minute)) {
      notes.push("Connection in {leg.to.label}, {duration(journey.minutes_at(stop))}.")
    }
  }

  notes
}

// Sentences that explain why a day isn't as long as it looks.
pub fn clock_notes(journey: Itinerary, pieces: [Piece], date: Int) -> List<Text> {
  var notes = List<Text>()
  for index, before in pieces {
    place = pieces.get(index + 1)?.stage.clock else journey.home
    after = place.reading_at(before.ends)
    if after != before.end_reading() and (date_of(after) == date or before.date() == date) {
      notes.push(jump_note(after - before.end_reading(), before.stage.clock, place))
    }
  }

  if date > date_of(journey.return_reading())
      and pieces.first_where(it => it.date() == date) is some(piece) {
    notes.push(
      "This date is only reached on {piece.stage.clock.label} time. The trip ends before it begins at home."
    )
  }

  notes
}

fn jump_note(minutes: Int, from: Place, to: Place) -> Text {
  jump = if minutes > 0 { "forward {duration(minutes)}" } else { "back {duration(-minutes)}" }
  if from == to {
    "The clocks go {jump} in {to.label}."
  } else {
    "The clock goes {jump} on reaching {to.label}."
  }
}
