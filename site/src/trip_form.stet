// A trip as it's typed in, with local times as they are on the tickets.
import time
import ./rules/clock { date_of, reading_at }
import ./rules/itinerary { Flaw, Instant, Itinerary, Leg, flaw_in, max_days, origin_of }
import ./rules/places { Place, first_year, last_year }
import ./rules/trip { Trip }
import ./typing { typed_time }
import ./words { clock_time, full_date }

// `is_second` picks the later of the two times that share a reading when the clocks go back.
pub data When { date: time.Date?, time: Text, is_second: Bool = false }

// The last leg goes home, whatever its `to` says.
pub data LegForm { to: Place, leaves: When, arrives: When, is_connection: Bool = false }

pub data TripForm { name: Text, home: Place, legs: List<LegForm> }

pub data Problem { text: Text }

pub fn new_form(today: time.Date) -> TripForm {
  tomorrow = today.plus_days(1)
  out = LegForm {
    to: :toronto,
    leaves: When { date: today, time: "08:00" },
    arrives: When { date: today, time: "09:10" },
  }

  back = LegForm {
    to: :ottawa,
    leaves: When { date: tomorrow, time: "17:00" },
    arrives: When { date: tomorrow, time: "18:05" },
  }

  TripForm { name: "", home: :ottawa, legs: [out, back] }
}

pub fn form_of(trip: Trip) -> TripForm {
  Itinerary { home, legs } = copy trip.itinerary
  leg_forms = List.filled_by(legs.size, index => LegForm {
    to: legs[index].to,
    leaves: when_at(origin_of(home, legs, index), legs[index].departs),
    arrives: when_at(legs[index].to, legs[index].arrives),
    is_connection: legs[index].is_connection,
  })

  TripForm { name: trip.name, home, legs: leg_forms }
}

fn when_at(place: Place, instant: Int) -> When {
  reading = place.reading_at(instant)
  When {
    date: time.Date.from_day_number(date_of(reading)),
    time: clock_time(reading),
    is_second: place.instants_at(reading).first() != instant,
  }
}

// The clocks can't be looked up for a date that's further off. The instant decides at the edges.
fn is_near_known_years(date: time.Date) -> Bool { first_year - 1 <= date.year <= last_year + 1 }

fn When.reading(self) -> Int? {
  date = try @date
  if not is_near_known_years(date) { return none }
  reading_at(date.day_number(), try typed_time(@time))
}

pub fn When.is_ambiguous(self, place: Place) -> Bool {
  @reading() is some(reading) and place.instants_at(reading).size > 1
}

// `subject` names the time in a problem, as in "Leg 2’s arrival".
fn When.instant(self, place: Place, subject: Str) -> Instant {
  date = @date else fail Problem { text: "{subject} needs a date." }
  out_of_range = Problem { text: "{subject} has to be in the years {first_year} to {last_year}." }
  if not is_near_known_years(date) { fail out_of_range }
  reading = @reading()
    else fail Problem { text: "{subject} needs a time on the 24-hour clock, such as 18:30." }
  instants = place.instants_at(reading)
  instant = (if @is_second { instants.last() } else { instants.first() }) else fail Problem {
    text: "The clocks in {place.label} skip {clock_time(reading)} on {full_date(date_of(reading))}.",
  }

  Instant.of(instant) else fail out_of_range
}

pub fn TripForm.origin(self, index: Int) -> Place {
  if index == 0 { @home } else { @legs[index - 1].to }
}

pub fn TripForm.destination(self, index: Int) -> Place {
  if index == @legs.size - 1 { @home } else { @legs[index].to }
}

// For a trip that's given no name. While it's being typed, all of its stops may be marked.
pub fn TripForm.default_name(self) -> Text {
  stop = @legs[..@legs.size - 1].find_where(leg => not leg.is_connection) else 0
  "Trip to {@destination(stop).label}"
}

pub fn TripForm.name_to_save(self) -> Text {
  if @name.is_blank() { @default_name() } else { Text(@name.trim()) }
}

fn TripForm.leg(self, index: Int) -> Leg {
  Leg {
    to: @destination(index),
    departs: @legs[index].leaves.instant(@origin(index), "Leg {index + 1}’s departure"),
    arrives: @legs[index].arrives.instant(@destination(index), "Leg {index + 1}’s arrival"),
    is_connection: @legs[index].is_connection,
  }
}

// The real minutes that a leg takes, once its times make sense.
pub fn TripForm.minutes_of(self, index: Int) -> Int? {
  leg = @leg(index) catch _ { return none }
  if leg.arrives > leg.departs { leg.arrives - leg.departs } else { none }
}

// The new stop is reached by leaving when the traveller would have left for home.
pub fn TripForm.add_stop(edit self) {
  last = @legs.size - 1
  blank = When { date: @legs[last].leaves.date, time: "" }
  to = Place.all.first_where(place => place != @home and place != @origin(last)) else @home
  leaves = replace(edit @legs[last].leaves, blank)
  @legs.insert(last, LegForm { to, leaves, arrives: blank })
}

// The traveller then goes straight from the place before the stop to the one after it.
pub fn TripForm.remove_stop(edit self, index: Int) {
  removed = @legs.remove(index)
  @legs[index].leaves = removed.leaves
}

pub fn TripForm.itinerary(self) -> Itinerary {
  var legs = List<Leg>()
  for index in 0..@legs.size { legs.push(@leg(index)) }
  if flaw_in(@home, legs) is some(flaw) { fail Problem { text: @explain(flaw) } }
  Itinerary { home: @home, legs }
}

// Why it isn't an itinerary yet, if it isn't.
pub fn TripForm.problem(self) -> Text? {
  _ = @itinerary() catch problem { return problem.text }
  none
}

fn TripForm.explain(self, flaw: Flaw) -> Text {
  match flaw {
    :goes_nowhere(index) => "Leg {index + 1} starts and ends in {@origin(index).label}."
    :home_too_soon(index) =>
      "Leg {index + 1} goes home, which ends a trip. Make the rest another trip."
    :arrives_before_leaving(index) => {
      "Leg {index + 1} has to arrive after it leaves, allowing for the time zones. Check its dates."
    }
    :leaves_before_arriving(index) => "Leg {index + 1} leaves before leg {index} has arrived."
    :too_long => "A trip can last up to {max_days} days."
    :only_connections =>
      "Every stop is marked as a connection. A trip needs at least one that isn’t."
    :no_destination | :never_gets_home => "A trip has to go somewhere, and come home."
  }
}
