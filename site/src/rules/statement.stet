// Applies a draft to a trip, and adds up what's due on each local day.
import ./calendar { Piece, is_cut_of, is_piece_of }
import ./clauses { Dollars, Item }
import ./clock { date_of, hours }
import ./cuts { is_never_raised, is_rightly_cut, is_within_maximum }
import ./draft { Definitions, Draft }
import ./encounters {
  is_real, is_taken_away, leaves_nobody_short, misses_none, nobody_is_short, real_is_taken_away,
}
import ./itinerary { Itinerary }
import ./judging { Absence, Case, Line, have_same_items_due, is_rightly_judged, judge_all }
import ./maximums { apply_maximums, cuts_are_right, meals_are_due_once }
import ./meaning { count_as_one, is_on, passes_to, refuses }
import ./occasions { Occasion, occasions_in }
import ./stays { Basis, bases_of }
import ./stopovers {
  goes_stop_by_stop, has_no_connection_or_side_trip, is_owed_to_a_stay, is_right_basis,
  is_stop_by_stop,
}
import ./ticks { pass_on_ticks, tick_for }
import ./trip { Tick, Trip }
import ./whereabouts { minutes_showing, shown_at }

part proofs/statement

// `minutes` is the real time for which the traveller's clock showed this date.
pub data Day { key date: Int, minutes: Int, amount: Dollars }

pub data Statement {
  pieces: List<Piece>,
  lines: List<Line>,
  days: List<Day>,
  minutes_away: Int,
  total: Dollars,
}

pub fn Statement.lines_on(self, date: Int) -> List<Line> {
  @lines.filter(line => line.case.occasion.date == date)
}

// What can be ticked as provided, which is one meal, or a night in each city.
pub fn Statement.possible_ticks(self, date: Int, item: Item) -> List<Tick> {
  ticks = @lines_on(date).map(line => tick_for(line.case.occasion))
  Set.of(ticks.filter(tick => tick.item == item)).keys()
}

pub fn Statement.amount_on(self, date: Int) -> Dollars {
  @days.first_where(day => day.date == date)?.amount else 0
}

pub fn Statement.lodging(self) -> Dollars {
  @lines.filter(line => line.case.occasion.item == :night).sum(line => line.amount())
}

pub fn Statement.meals(self) -> Dollars { @total - @lodging() }

// Makes a day for each date from the first to the last, with its minutes and no money yet.
fn days_of(pieces: [Piece], other_dates: [Int]) -> List<Day> {
  claim every index, day in result { day.date == result[0].date + index and day.amount == 0 }
  claim result.sum(day => day.minutes) == pieces.sum(piece => piece.minutes())
  claim every day in result { day.minutes == minutes_on(day.date, pieces) }
  claim every date in other_dates { result.size > 0 and 0 <= date - result[0].date < result.size }

  dates = pieces.map(piece => piece.date()) + other_dates
  first = dates.min() else return []
  last = dates.max() else first
  var days = List.filled_by(last - first + 1, at => Day { date: first + at, minutes: 0, amount: 0 })
  for done, piece in pieces {
    invariant every day in days { day.minutes == minutes_on(day.date, pieces[..done]) }

    days[piece.date() - first].minutes += piece.minutes()
  }

  days
}

spec fn minutes_on(date: Int, pieces: [Piece]) -> Int {
  pieces.sum(piece => if (piece.starts + piece.offset).floor_div(1440) == date {
    piece.ends - piece.starts
  } else {
    0
  })
}

spec fn cents_on(date: Int, lines: [Line]) -> Int {
  lines.sum(line => if line.case.occasion.date == date { line.amount().units } else { 0 })
}

fn cases_of(trip: Trip, occasions: [Occasion], bases: [Basis], days: [Day]) -> List<Case> {
  proved require every index, day in days { day.date == days[0].date + index }
  proved require bases.size == occasions.size
  claim result.map(case => case.occasion) == occasions
  claim every index, case in result { case.basis == bases[index] }
  claim every case in result {
    case.is_provided == any tick in trip.provided { is_on(tick, case.occasion) }
  }

  claim every case in result {
    case.absence.departure_reading == shown_at(trip.itinerary, trip.itinerary.departs())
      and case.absence.return_reading == shown_at(trip.itinerary, trip.itinerary.returns())
      and case.absence.trip_minutes == trip.itinerary.returns() - trip.itinerary.departs()
      and any day in days {
        day.date == case.occasion.date and day.minutes == case.absence.day_minutes
      }
  }

  absence = Absence {
    departure_reading: trip.itinerary.departure_reading(),
    return_reading: trip.itinerary.return_reading(),
    trip_minutes: trip.itinerary.returns() - trip.itinerary.departs(),
    day_minutes: 0,
  }

  List.filled_by(occasions.size, index => {
    occasion = occasions[index]
    Case {
      occasion,
      basis: bases[index],
      absence: Absence { ..absence, day_minutes: days[occasion.date - days[0].date].minutes },
      is_provided: trip.is_ticked(tick_for(occasion)),
    }
  })
}

fn add_amounts(edit days: List<Day>, lines: [Line]) {
  proved require every index, day in days { day.date == days[0].date + index and day.amount == 0 }
  claim days.map(day => (day.date, day.minutes)) == (old days).map(day => (day.date, day.minutes))
  claim days.sum(day => day.minutes) == (old days).sum(day => day.minutes)
  claim days.sum(day => day.amount) == lines.sum(line => line.amount())
  claim every day in days { day.amount.units == cents_on(day.date, lines) }

  for line in lines {
    days[line.case.occasion.date - days[0].date].amount += line.amount()
  }
}

pub fn assess(draft: Draft, trip: Trip) -> Statement {
  // The lines are for just the meals and nights that the trip has.
  spec listed = result.lines.map(line => line.case.occasion)
  claim every occasion in listed { is_real(draft.definitions, trip.itinerary, occasion) }
  claim every instant in trip.itinerary.departs()..=trip.itinerary.returns() {
    every item: Item {
      misses_none(draft.definitions, trip.itinerary, listed, item, instant)
    }
  }

  // So no mealtime or night goes unjudged, and none is judged that wasn't spent away.
  claim leaves_nobody_short(draft.definitions, trip.itinerary, listed)
  claim every occasion in listed { is_taken_away(draft.definitions, trip.itinerary, occasion) }

  // Each is priced by the right city, and the right day of the stay there.
  claim every line in result.lines {
    is_right_basis(draft.clauses, trip.itinerary, line.case.occasion, line.case.basis)
  }

  // A connection that counts as travel never earns a night, sets a rate or starts a stay.
  claim every line in result.lines {
    if line.verdict is :due(_) {
      is_owed_to_a_stay(draft.clauses, trip.itinerary, line.case.occasion, line.case.basis)
    }
  }

  // With no connections and no clause on side trips, each stop is a stay of its own.
  claim every line in result.lines {
    if has_no_connection_or_side_trip(draft.clauses, trip.itinerary) {
      is_stop_by_stop(draft.definitions, trip.itinerary, line.case.occasion, line.case.basis)
    }
  }

  // No meal is paid twice: not on one date, and not under two dates within a few real hours.
  claim every later, line in result.lines {
    every other in result.lines[..later] {
      (a, b) = (line.case.occasion, other.case.occasion)
      if a.item == b.item and line.amount() > 0 and other.amount() > 0 {
        (a.opens - b.opens).abs() >= draft.definitions.same_meal_hours * 60
          and (a.date != b.date or a.item == :night)
      }
    }
  }

  // Each occasion is judged as the draft says, and counts as provided just when it was.
  claim every index, line in result.lines { is_rightly_judged(draft, result.lines[..index], line) }
  claim every index, line in result.lines {
    line.case.is_provided == any tick in trip.provided {
      is_on(tick, line.case.occasion) or passes_to(draft.definitions, result.lines, tick, index)
    }
  }

  // A meal is cut by just its part of the excess over its date's maximum.
  claim every line in result.lines { is_rightly_cut(draft.clauses, result.lines, line) }

  // No date's meals come to more than its maximum. A maximum never raises an amount, and never
  // changes lodging.
  claim every date: Int { is_within_maximum(draft.clauses, result.lines, date) }
  claim every line in result.lines { is_never_raised(draft.clauses, line) }

  // One tick never costs the traveller two meals, or nights in two cities if it names one.
  claim if trip.provided is [tick] {
    every later, line in result.lines {
      every other in result.lines[..later] {
        (a, b) = (line.case, other.case)
        if a.is_provided
            and b.is_provided
            and line.verdict is :due(_)
            and other.verdict is :due(_) {
          a.occasion.item == :night and (tick.place is none or a.occasion.clock == b.occasion.clock)
        }
      }
    }
  }

  // A tick on a night at a connection that counts as travel never costs the traveller a hotel.
  claim every line in result.lines {
    if line.verdict is :due(_) and line.case.occasion.item == :night and line.case.is_provided {
      any other in result.lines {
        other.case.basis.connection is none
          and count_as_one(draft.definitions, other.case.occasion, line.case.occasion)
          and any tick in trip.provided { is_on(tick, other.case.occasion) }
      }
    }
  }

  // No cutoff costs the traveller anything on the dates between leaving home and getting back.
  claim every line in result.lines {
    if line.verdict is :barred(index) and draft.clauses.get(index)?.rule is some(:cutoff(_)) {
      line.case.occasion.date <= shown_at(trip.itinerary, trip.itinerary.departs()).floor_div(1440)
        or line.case.occasion.date
          >= shown_at(trip.itinerary, trip.itinerary.returns()).floor_div(1440)
    }
  }

  // The time away is the real time from departure to return, and the days share it out.
  claim result.minutes_away == trip.itinerary.returns() - trip.itinerary.departs()
  claim result.days.sum(day => day.minutes) == result.minutes_away
  claim is_cut_of(trip.itinerary, result.pieces)
  claim every day in result.days {
    day.minutes == minutes_showing(trip.itinerary, day.date, trip.itinerary.returns())
  }

  // Those are the figures that the conditions are given.
  claim every line in result.lines {
    absence = line.case.absence
    absence.trip_minutes == result.minutes_away
      and absence.day_minutes
        == minutes_showing(trip.itinerary, line.case.occasion.date, trip.itinerary.returns())
      and absence.departure_reading == shown_at(trip.itinerary, trip.itinerary.departs())
      and absence.return_reading == shown_at(trip.itinerary, trip.itinerary.returns())
  }

  // Each date has just one day, in order, and no line is left without one.
  claim every index, day in result.days { day.date == result.days[0].date + index }
  claim every occasion in listed {
    any day in result.days { day.date == occasion.date }
  }

  // Each day comes to the sum of its lines, and both the days and the lines come to the total.
  claim every day in result.days { day.amount.units == cents_on(day.date, result.lines) }

  claim result.total == result.days.sum(day => day.amount)
  claim result.total == result.lines.sum(line => line.amount())

  pieces = calendar.cut(trip.itinerary)
  prove every date: Int {
    minutes_on(date, pieces) == minutes_showing(trip.itinerary, date, trip.itinerary.returns())
  } by {
    pieces_count_minutes(trip.itinerary, pieces, pieces.size, date)
  }

  occasions = occasions_in(draft.definitions, trip.itinerary, pieces)
  proof nobody_is_short(draft.definitions, trip.itinerary, occasions)
  prove every occasion in occasions {
    is_taken_away(draft.definitions, trip.itinerary, occasion)
  } by {
    real_is_taken_away(draft.definitions, trip.itinerary, occasion)
  }

  return_date = date_of(trip.itinerary.return_reading())
  var days = days_of(pieces, occasions.map(occasion => occasion.date) + [return_date])
  bases = bases_of(draft.clauses, trip.itinerary, occasions)
  prove every index, basis in bases {
    if has_no_connection_or_side_trip(draft.clauses, trip.itinerary) {
      is_stop_by_stop(draft.definitions, trip.itinerary, occasions[index], basis)
    }
  } by {
    goes_stop_by_stop(draft.definitions, draft.clauses, trip.itinerary, occasions[index], basis)
  }

  judged = judge_all(draft, cases_of(trip, occasions, bases, days))
  ticked = pass_on_ticks(draft, trip.provided, judged)
  spec uncut = ticked
  proof meals_are_due_once(draft, uncut)
  lines = apply_maximums(draft.clauses, ticked)
  proof cuts_are_right(draft, uncut, lines)
  proof ticks_pass_alike(draft.definitions, judged, lines)
  prove lines.map(line => line.case.occasion) == occasions
  prove every line in lines {
    if line.verdict is :barred(index) {
      index < draft.clauses.size and refuses(draft.clauses[index], line.case)
    }
  }

  add_amounts(edit days, lines)
  prove every occasion in occasions {
    0 <= occasion.date - days[0].date < days.size
      and days[occasion.date - days[0].date].date == occasion.date
  }

  minutes_away = trip.itinerary.returns() - trip.itinerary.departs()
  total = days.sum(day => day.amount)
  Statement { pieces, lines, days, minutes_away, total }
}
