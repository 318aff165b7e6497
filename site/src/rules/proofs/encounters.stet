// Shows that listing just what comes round does neither kind of harm.
part of encounters

// Going back a minute at a time from any minute of a sitting leads to one at which it came round.
pub proof fn nobody_is_short(definitions: Definitions, itinerary: Itinerary, found: [Occasion]) {
  require every instant in itinerary.departs()..=itinerary.returns() {
    every item: Item { misses_none(definitions, itinerary, found, item, instant) }
  }

  claim leaves_nobody_short(definitions, itinerary, found)
}

pub proof fn real_is_taken_away(
  definitions: Definitions,
  itinerary: Itinerary,
  occasion: Occasion,
) {
  require is_real(definitions, itinerary, occasion)
  claim is_taken_away(definitions, itinerary, occasion)
}
