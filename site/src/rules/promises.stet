// Spells out what `assess` claims of a statement, in the order that it claims them. The code is
// proved against this, so nothing here may call the code that works a statement out.
import ./clauses { Item }
import ./draft { Draft }
import ./encounters { is_real, is_taken_away, leaves_nobody_short, misses_none }
import ./judging { Line, is_rightly_judged }
import ./meaning { count_as_one, is_on, passes_to }
import ./occasions { Occasion }
import ./statement { Statement }
import ./stopovers {
  has_no_connection_or_side_trip, is_owed_to_a_stay, is_right_basis, is_stop_by_stop,
}
import ./trip { Trip }
import ./whereabouts { minutes_showing, shown_at }

spec fn occasions_of(lines: [Line]) -> [Occasion] { lines.map(line => line.case.occasion) }

// Meals and nights.

pub spec fn lists_only_what_comes_round(draft: Draft, trip: Trip, lines: [Line]) -> Bool {
  every occasion in occasions_of(lines) { is_real(draft.definitions, trip.itinerary, occasion) }
}

pub spec fn lists_all_that_comes_round(draft: Draft, trip: Trip, lines: [Line]) -> Bool {
  every instant in trip.itinerary.departs()..=trip.itinerary.returns() {
    every item: Item {
      misses_none(draft.definitions, trip.itinerary, occasions_of(lines), item, instant)
    }
  }
}

// This and the next are about harm, and don't depend on when an item is said to come round.
pub spec fn lists_only_what_is_spent_away(draft: Draft, trip: Trip, lines: [Line]) -> Bool {
  every occasion in occasions_of(lines) {
    is_taken_away(draft.definitions, trip.itinerary, occasion)
  }
}

pub spec fn lists_all_that_is_spent_away(draft: Draft, trip: Trip, lines: [Line]) -> Bool {
  leaves_nobody_short(draft.definitions, trip.itinerary, occasions_of(lines))
}

// Stays and connections.

// Each line is priced by the right city, and the right day of the stay there.
pub spec fn prices_by_the_right_stay(draft: Draft, trip: Trip, lines: [Line]) -> Bool {
  every line in lines {
    is_right_basis(draft.clauses, trip.itinerary, line.case.occasion, line.case.basis)
  }
}

// A connection that counts as travel never earns a night, sets a rate or starts a stay.
pub spec fn pays_only_by_stays(draft: Draft, trip: Trip, lines: [Line]) -> Bool {
  every line in lines {
    if line.verdict is :due(_) {
      is_owed_to_a_stay(draft.clauses, trip.itinerary, line.case.occasion, line.case.basis)
    }
  }
}

// With no connections and no clause on side trips, each stop is a stay of its own.
pub spec fn makes_each_plain_stop_a_stay(draft: Draft, trip: Trip, lines: [Line]) -> Bool {
  every line in lines {
    if has_no_connection_or_side_trip(draft.clauses, trip.itinerary) {
      is_stop_by_stop(draft.definitions, trip.itinerary, line.case.occasion, line.case.basis)
    }
  }
}

// Verdicts.

pub spec fn judges_as_the_draft_says(draft: Draft, lines: [Line]) -> Bool {
  every index, line in lines { is_rightly_judged(draft, lines[..index], line) }
}

// Not on one date, and not under two dates within a few real hours.
pub spec fn pays_no_meal_twice(draft: Draft, lines: [Line]) -> Bool {
  every later, line in lines {
    every other in lines[..later] {
      (a, b) = (line.case.occasion, other.case.occasion)
      if a.item == b.item and line.amount() > 0 and other.amount() > 0 {
        (a.opens - b.opens).abs() >= draft.definitions.same_meal_hours * 60
          and (a.date != b.date or a.item == :night)
      }
    }
  }
}

// No cutoff costs the traveller anything on the dates between leaving home and getting back.
pub spec fn applies_cutoffs_only_at_the_ends(draft: Draft, trip: Trip, lines: [Line]) -> Bool {
  every line in lines {
    if line.verdict is :barred(index) and draft.clauses.get(index)?.rule is some(:cutoff(_)) {
      line.case.occasion.date <= shown_at(trip.itinerary, trip.itinerary.departs()).floor_div(1440)
        or line.case.occasion.date
          >= shown_at(trip.itinerary, trip.itinerary.returns()).floor_div(1440)
    }
  }
}

// Ticks.

// A line counts as provided just when a tick is on it, or passes to it.
pub spec fn provides_just_what_is_ticked(draft: Draft, trip: Trip, lines: [Line]) -> Bool {
  every index, line in lines {
    line.case.is_provided == any tick in trip.provided {
      is_on(tick, line.case.occasion) or passes_to(draft.definitions, lines, tick, index)
    }
  }
}

// One tick never costs the traveller two meals, or nights in two cities if it names one.
pub spec fn counts_no_tick_twice(trip: Trip, lines: [Line]) -> Bool {
  if trip.provided is [tick] {
    every later, line in lines {
      every other in lines[..later] {
        (a, b) = (line.case, other.case)
        if a.is_provided
            and b.is_provided
            and line.verdict is :due(_)
            and other.verdict is :due(_) {
          a.occasion.item == :night and (tick.place is none or a.occasion.clock == b.occasion.clock)
        }
      }
    }
  }
}

// A tick on a night at a connection that counts as travel never costs the traveller a hotel.
pub spec fn provides_no_hotel_by_a_connection(draft: Draft, trip: Trip, lines: [Line]) -> Bool {
  every line in lines {
    if line.verdict is :due(_) and line.case.occasion.item == :night and line.case.is_provided {
      any other in lines {
        other.case.basis.connection is none
          and count_as_one(draft.definitions, other.case.occasion, line.case.occasion)
          and any tick in trip.provided { is_on(tick, other.case.occasion) }
      }
    }
  }
}

// Hours away.

// A day's minutes are the real ones for which the traveller's clock shows its date.
pub spec fn times_each_day_by_the_clock(trip: Trip, statement: Statement) -> Bool {
  every day in statement.days {
    day.minutes == minutes_showing(trip.itinerary, day.date, trip.itinerary.returns())
  }
}

// The conditions are given those figures, and the times by the clocks at home.
pub spec fn judges_by_those_times(trip: Trip, statement: Statement) -> Bool {
  every line in statement.lines {
    absence = line.case.absence
    absence.trip_minutes == statement.minutes_away
      and absence.day_minutes
        == minutes_showing(trip.itinerary, line.case.occasion.date, trip.itinerary.returns())
      and absence.departure_reading == shown_at(trip.itinerary, trip.itinerary.departs())
      and absence.return_reading == shown_at(trip.itinerary, trip.itinerary.returns())
  }
}

// Days and their sums.

pub spec fn has_a_day_for_each_line(statement: Statement) -> Bool {
  every occasion in occasions_of(statement.lines) {
    any day in statement.days { day.date == occasion.date }
  }
}

pub spec fn cents_on(date: Int, lines: [Line]) -> Int {
  lines.sum(line => if line.case.occasion.date == date { line.amount().units } else { 0 })
}
