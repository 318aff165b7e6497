// Shows that listing just what comes round does neither kind of harm.
part of encounters

// Going back a minute at a time from any minute of a sitting leads to one at which it came round.
proof fn came_round(itinerary: Itinerary, sitting: Sitting, instant: Int) {
  require is_at(itinerary, sitting, instant)
  claim any earlier in itinerary.departs()..=instant { comes_round(itinerary, sitting, earlier) }
  decreases instant - itinerary.departs()

  if not comes_round(itinerary, sitting, instant) { came_round(itinerary, sitting, instant - 1) }
}

pub proof fn nobody_is_short(definitions: Definitions, itinerary: Itinerary, found: [Occasion]) {
  require every instant in itinerary.departs()..=itinerary.returns() {
    every item: Item { misses_none(definitions, itinerary, found, item, instant) }
  }

  claim leaves_nobody_short(definitions, itinerary, found)

  prove every instant in itinerary.departs()..itinerary.returns() {
    every item: Item {
      every date: Int {
        if is_at(itinerary, sitting_of(definitions, item, date), instant) {
          any occasion in found { occasion.item == item and occasion.date == date }
        }
      }
    }
  } by {
    came_round(itinerary, sitting_of(definitions, item, date), instant)
  }
}

pub proof fn real_is_taken_away(
  definitions: Definitions,
  itinerary: Itinerary,
  occasion: Occasion,
) {
  require is_real(definitions, itinerary, occasion)
  claim is_taken_away(definitions, itinerary, occasion)
}
