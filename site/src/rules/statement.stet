// Applies a draft to a trip, and adds up what's due on each local day.
import ./calendar { Piece, is_cut_of, is_piece_of }
import ./clauses { Dollars, Item }
import ./clock { date_of }
import ./cuts { is_never_raised, is_rightly_cut, is_within_maximum }
import ./draft { Definitions, Draft }
import ./encounters { is_real, is_taken_away, nobody_is_short, real_is_taken_away }
import ./itinerary { Itinerary }
import ./judging { Absence, Case, Line, have_same_items_due, judge_all }
import ./maximums { apply_maximums, cuts_are_right, meals_are_due_once }
import ./meaning { is_on, passes_to }
import ./occasions { Occasion, occasions_in }
import ./promises { cents_on }
import ./stays { Basis, bases_of }
import ./stopovers {
  goes_stop_by_stop, has_no_connection_or_side_trip, is_right_basis, is_stop_by_stop,
}
import ./ticks { pass_on_ticks, tick_for }
import ./trip { Tick, Trip }
import ./whereabouts { minutes_showing, shown_at }

part proofs/statement

// `minutes` is the real time for which the traveller's clock showed this date.
pub data Day { key date: Int, minutes: Int, amount: Dollars }

pub data Statement {
  pieces: List<Piece>,
  lines: List<Line>,
  days: List<Day>,
  minutes_away: Int,
  total: Dollars,
}

pub fn Statement.lines_on(self, date: Int) -> List<Line> {
  @lines.filter(line => line.case.occasion.date == date)
}

// What can be ticked as provided, which is one meal, or a night in each city.
pub fn Statement.possible_ticks(self, date: Int, item: Item) -> List<Tick> {
  ticks = @lines_on(date).map(line => tick_for(line.case.occasion))
  Set.of(ticks.filter(tick => tick.item == item)).keys()
}

pub fn Statement.amount_on(self, date: Int) -> Dollars {
  @days.first_where(day => day.date == date)?.amount else 0
}

pub fn Statement.lodging(self) -> Dollars {
  @lines.filter(line => line.case.occasion.item == :night).sum(line => line.amount())
}

pub fn Statement.meals(self) -> Dollars { @total - @lodging() }

// Its claims come first, by subject, and then its work.
pub fn assess(draft: Draft, trip: Trip) -> Statement {
  // The trip has just the meals and nights that its legs give it.
  claim promises.lists_only_what_comes_round(draft, trip, result.lines)
  claim promises.lists_all_that_comes_round(draft, trip, result.lines)
  claim promises.lists_only_what_is_spent_away(draft, trip, result.lines)
  claim promises.lists_all_that_is_spent_away(draft, trip, result.lines)

  // Each goes by a stay, and never by a connection that counts as travel.
  claim promises.prices_by_the_right_stay(draft, trip, result.lines)
  claim promises.pays_only_by_stays(draft, trip, result.lines)
  claim promises.makes_each_plain_stop_a_stay(draft, trip, result.lines)

  // Each is due or refused as the draft says.
  claim promises.judges_as_the_draft_says(draft, result.lines)
  claim promises.pays_no_meal_twice(draft, result.lines)
  claim promises.applies_cutoffs_only_at_the_ends(draft, trip, result.lines)

  // A tick is for one payment.
  claim promises.provides_just_what_is_ticked(draft, trip, result.lines)
  claim promises.counts_no_tick_twice(trip, result.lines)
  claim promises.provides_no_hotel_by_a_connection(draft, trip, result.lines)

  // A maximum takes just the excess off a date's meals, and changes nothing else.
  claim every line in result.lines { is_rightly_cut(draft.clauses, result.lines, line) }
  claim every date: Int { is_within_maximum(draft.clauses, result.lines, date) }
  claim every line in result.lines { is_never_raised(draft.clauses, line) }

  // The time away is the real time from departure to return, and the days share it out.
  claim result.minutes_away == trip.itinerary.returns() - trip.itinerary.departs()
  claim result.days.sum(day => day.minutes) == result.minutes_away
  claim is_cut_of(trip.itinerary, result.pieces)
  claim promises.times_each_day_by_the_clock(trip, result)
  claim promises.judges_by_those_times(trip, result)

  // Each date has one day, in order, with the sum of its lines. The days come to the total.
  claim every index, day in result.days { day.date == result.days[0].date + index }
  claim promises.has_a_day_for_each_line(result)
  claim every day in result.days { day.amount.units == cents_on(day.date, result.lines) }
  claim result.total == result.days.sum(day => day.amount)
  claim result.total == result.lines.sum(line => line.amount())

  // Cut the trip into local days, and find its meals and nights and the stay that each goes by.
  pieces = calendar.cut(trip.itinerary)
  occasions = occasions_in(draft.definitions, trip.itinerary, pieces)
  bases = bases_of(draft.clauses, trip.itinerary, occasions)
  return_date = date_of(trip.itinerary.return_reading())
  var days = days_of(pieces, occasions.map(occasion => occasion.date) + [return_date])

  // Judge and price each one, and then allow for what depends on the others.
  judged = judge_all(draft, cases_of(trip, occasions, bases, days))
  ticked = pass_on_ticks(draft, trip.provided, judged)
  spec uncut = ticked  // This keeps it for the lemmas below.
  lines = apply_maximums(draft.clauses, ticked)

  // Add them up.
  add_amounts(edit days, lines)
  total = days.sum(day => day.amount)
  minutes_away = trip.itinerary.returns() - trip.itinerary.departs()

  // These steps are only for the prover, and never run.
  proof pieces_time_each_date(trip.itinerary, pieces)
  proof nobody_is_short(draft.definitions, trip.itinerary, occasions)
  proof occasions_are_spent_away(draft.definitions, trip.itinerary, occasions)
  proof plain_stops_are_stays(draft, trip.itinerary, occasions, bases)
  proof meals_are_due_once(draft, uncut)
  proof cuts_are_right(draft, uncut, lines)
  proof ticks_pass_alike(draft.definitions, judged, lines)
  prove lines.map(line => line.case.occasion) == occasions
  prove every occasion in occasions {
    0 <= occasion.date - days[0].date < days.size
      and days[occasion.date - days[0].date].date == occasion.date
  }

  Statement { pieces, lines, days, minutes_away, total }
}

// Makes a day for each date from the first to the last, with its minutes and no money yet.
fn days_of(pieces: [Piece], other_dates: [Int]) -> List<Day> {
  claim every index, day in result { day.date == result[0].date + index and day.amount == 0 }
  claim result.sum(day => day.minutes) == pieces.sum(piece => piece.minutes())
  claim every day in result { day.minutes == minutes_on(day.date, pieces) }
  claim every date in other_dates { result.size > 0 and 0 <= date - result[0].date < result.size }

  dates = pieces.map(piece => piece.date()) + other_dates
  first = dates.min() else return []
  last = dates.max() else first
  var days = List.filled_by(last - first + 1, at => Day { date: first + at, minutes: 0, amount: 0 })
  for done, piece in pieces {
    invariant every day in days { day.minutes == minutes_on(day.date, pieces[..done]) }

    days[piece.date() - first].minutes += piece.minutes()
  }

  days
}

spec fn minutes_on(date: Int, pieces: [Piece]) -> Int {
  pieces.sum(piece => if (piece.starts + piece.offset).floor_div(1440) == date {
    piece.ends - piece.starts
  } else {
    0
  })
}

fn cases_of(trip: Trip, occasions: [Occasion], bases: [Basis], days: [Day]) -> List<Case> {
  proved require every index, day in days { day.date == days[0].date + index }
  proved require bases.size == occasions.size
  claim result.map(case => case.occasion) == occasions
  claim every index, case in result { case.basis == bases[index] }
  claim every case in result {
    case.is_provided == any tick in trip.provided { is_on(tick, case.occasion) }
  }

  claim every case in result {
    case.absence.departure_reading == shown_at(trip.itinerary, trip.itinerary.departs())
      and case.absence.return_reading == shown_at(trip.itinerary, trip.itinerary.returns())
      and case.absence.trip_minutes == trip.itinerary.returns() - trip.itinerary.departs()
      and any day in days {
        day.date == case.occasion.date and day.minutes == case.absence.day_minutes
      }
  }

  absence = Absence {
    departure_reading: trip.itinerary.departure_reading(),
    return_reading: trip.itinerary.return_reading(),
    trip_minutes: trip.itinerary.returns() - trip.itinerary.departs(),
    day_minutes: 0,
  }

  List.filled_by(occasions.size, index => {
    occasion = occasions[index]
    Case {
      occasion,
      basis: bases[index],
      absence: Absence { ..absence, day_minutes: days[occasion.date - days[0].date].minutes },
      is_provided: trip.is_ticked(tick_for(occasion)),
    }
  })
}

fn add_amounts(edit days: List<Day>, lines: [Line]) {
  proved require every index, day in days { day.date == days[0].date + index and day.amount == 0 }
  claim days.map(day => (day.date, day.minutes)) == (old days).map(day => (day.date, day.minutes))
  claim days.sum(day => day.minutes) == (old days).sum(day => day.minutes)
  claim days.sum(day => day.amount) == lines.sum(line => line.amount())
  claim every day in days { day.amount.units == cents_on(day.date, lines) }

  for line in lines {
    days[line.case.occasion.date - days[0].date].amount += line.amount()
  }
}
