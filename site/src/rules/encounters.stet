// Says which meals and nights a trip has, an instant at a time, as paragraphs 1.1 and 1.2 do. The
// code that finds them is proved against this, so nothing here may call that code.
import ./clauses { Item }
import ./draft { Definitions, Window }
import ./itinerary { Itinerary }
import ./occasions { Occasion, Setting }
import ./places { Place }
import ./whereabouts { clock_at, is_en_route, leg_at, offset_at, shown_at }

part proofs/encounters

// One item on one date. Its window is the readings from `opens` up to `closes`.
pub spec data Sitting { item: Item, date: Int, opens: Int, closes: Int }

pub spec fn sitting_of(definitions: Definitions, item: Item, date: Int) -> Sitting {
  window = match item {
    :breakfast => definitions.breakfast
    :lunch => definitions.lunch
    :dinner => definitions.dinner
    :night => definitions.night
  }

  Sitting { item, date, opens: date * 1440 + window.from, closes: date * 1440 + window.to }
}

// A meal can be taken anywhere, but a night only at a destination.
pub spec fn is_possible(itinerary: Itinerary, item: Item, instant: Int) -> Bool {
  item != :night or (instant < itinerary.returns() and not is_en_route(itinerary, instant))
}

// Whether the traveller is away, with their clock showing a time in the window.
pub spec fn is_at(itinerary: Itinerary, sitting: Sitting, instant: Int) -> Bool {
  itinerary.departs() <= instant < itinerary.returns()
    and is_possible(itinerary, sitting.item, instant)
    and sitting.opens <= shown_at(itinerary, instant) < sitting.closes
}

// Whether their clock jumps forward over some of the window, leaving out any of it that had passed
// on the new clock before the trip began.
pub spec fn jumps_over(itinerary: Itinerary, sitting: Sitting, instant: Int) -> Bool {
  if not (itinerary.departs() < instant <= itinerary.returns()) { return false }
  first_skipped = shown_at(itinerary, instant - 1) + 1
  at_departure = itinerary.departs() + offset_at(itinerary, instant)
  is_possible(itinerary, sitting.item, instant - 1)
    and is_possible(itinerary, sitting.item, instant)
    and max(sitting.opens, max(first_skipped, at_departure))
      < min(sitting.closes, shown_at(itinerary, instant))
}

// A sitting that was under way a minute ago doesn't come round again, unless the clock has gone
// back to before it opens.
pub spec fn comes_round(itinerary: Itinerary, sitting: Sitting, instant: Int) -> Bool {
  (is_at(itinerary, sitting, instant) or jumps_over(itinerary, sitting, instant))
    and not (is_at(itinerary, sitting, instant - 1)
      and sitting.opens <= shown_at(itinerary, instant))
}

// Whether `occasion` says all the right things of a sitting that comes round at `instant`.
pub spec fn records(
  itinerary: Itinerary,
  occasion: Occasion,
  sitting: Sitting,
  instant: Int,
) -> Bool {
  // What's jumped over on getting home belongs to the way home.
  away = min(instant, itinerary.returns() - 1)
  setting: Setting = if not is_at(itinerary, sitting, instant) {
    :jumped
  } else if is_en_route(itinerary, instant) {
    :travelling
  } else {
    :staying
  }

  occasion.item == sitting.item
    and occasion.date == sitting.date
    and occasion.opens == sitting.opens - offset_at(itinerary, instant)
    and occasion.clock == clock_at(itinerary, instant)
    and occasion.leg == leg_at(itinerary, away)
    and occasion.is_travelling == is_en_route(itinerary, away)
    and occasion.setting == setting
}

// Whether the trip really has this occasion.
pub spec fn is_real(definitions: Definitions, itinerary: Itinerary, occasion: Occasion) -> Bool {
  sitting = sitting_of(definitions, occasion.item, occasion.date)
  any instant in itinerary.departs()..=itinerary.returns() {
    comes_round(itinerary, sitting, instant) and records(itinerary, occasion, sitting, instant)
  }
}

// Whether the night of `date` comes round while the traveller is in `place`.
pub spec fn has_night(
  definitions: Definitions,
  itinerary: Itinerary,
  date: Int,
  place: Place,
) -> Bool {
  any instant in itinerary.departs()..=itinerary.returns() {
    comes_round(itinerary, sitting_of(definitions, :night, date), instant)
      and clock_at(itinerary, instant) == place
  }
}

// Whether `found` has an occasion for `item` on each date for which it comes round at `instant`.
pub spec fn misses_none(
  definitions: Definitions,
  itinerary: Itinerary,
  found: [Occasion],
  item: Item,
  instant: Int,
) -> Bool {
  every date: Int {
    sitting = sitting_of(definitions, item, date)
    if comes_round(itinerary, sitting, instant) {
      any occasion in found { records(itinerary, occasion, sitting, instant) }
    }
  }
}

// The rest is about harm, and doesn't depend on when a sitting is said to come round.

// Whether each window that the traveller spends a minute of is listed under its date.
pub spec fn leaves_nobody_short(
  definitions: Definitions,
  itinerary: Itinerary,
  found: [Occasion],
) -> Bool {
  every instant in itinerary.departs()..itinerary.returns() {
    every item: Item {
      every date: Int {
        if is_at(itinerary, sitting_of(definitions, item, date), instant) {
          any occasion in found { occasion.item == item and occasion.date == date }
        }
      }
    }
  }
}

// Whether an occasion's window overlaps the trip in real time, and a night's overlaps the stop
// that it's listed at. A night that the clocks skip, as they do in spring, may have closed before
// that stop began.
pub spec fn is_taken_away(
  definitions: Definitions,
  itinerary: Itinerary,
  occasion: Occasion,
) -> Bool {
  sitting = sitting_of(definitions, occasion.item, occasion.date)
  closes = occasion.opens + sitting.closes - sitting.opens
  occasion.opens < itinerary.returns()
    and itinerary.departs() < closes
    and if occasion.item == :night {
      any index in 1..itinerary.legs.size {
        (arrival, next) = (itinerary.legs[index - 1], itinerary.legs[index])
        index - 1 == occasion.leg
          and not occasion.is_travelling
          and arrival.to == occasion.clock
          and arrival.arrives < next.departs
          and occasion.opens < next.departs
          and (arrival.arrives < closes or occasion.setting == :jumped)
      }
    }
}
