// A journey from home and back, as legs between places.
import json { Json }
import ./clock { date_of, minutes_per_day }
import ./places { Place, first_instant, last_instant }
import ./whereabouts { date_at, is_moved_by, shown_at, stops_in }

// A longer absence is a posting, and not travel.
pub const max_days = 366

pub type Instant = Int where first_instant <= it < last_instant

// A leg starts where the one before it ended, and the first starts at home. Each but the last ends
// in a stop, which has the same position as its leg, and may be marked as a connection.
pub data Leg { to: Place, departs: Instant, arrives: Instant, is_connection: Bool = false }

pub data Itinerary { home: Place, legs: List<Leg> } where flaw_in(home, legs) is none
pub Itinerary is Json

// Why some legs aren't an itinerary. A number is the position of the leg that's at fault.
pub type Flaw =
  | no_destination
  | goes_nowhere(Int)
  | home_too_soon(Int)
  | never_gets_home
  | arrives_before_leaving(Int)
  | leaves_before_arriving(Int)
  | too_long
  | only_connections

pub fn origin_of(home: Place, legs: [Leg], index: Int) -> Place {
  if index == 0 { home } else { legs[index - 1].to }
}

pub fn flaw_in(home: Place, legs: [Leg]) -> Flaw? {
  claim if result is none {
    legs.size >= 2
      and (every leg in legs { leg.departs < leg.arrives })
      and (every index in 1..legs.size { legs[index - 1].arrives <= legs[index].departs })
      and (every index, leg in legs { (leg.to == home) == (index == legs.size - 1) })
      and not legs[legs.size - 1].is_connection
      and (any stop in 0..legs.size - 1 { not legs[stop].is_connection })
  }

  if legs.size < 2 { return :no_destination }
  last = legs.size - 1
  for index, leg in legs {
    if leg.to == origin_of(home, legs, index) { return :goes_nowhere(index) }
    if leg.to == home and index < last { return :home_too_soon(index) }
    if index > 0 and leg.departs < legs[index - 1].arrives { return :leaves_before_arriving(index) }
    if leg.arrives <= leg.departs { return :arrives_before_leaving(index) }
  }

  if legs[last].to != home or legs[last].is_connection { return :never_gets_home }
  if legs[last].arrives - legs[0].departs > max_days * minutes_per_day { return :too_long }
  if legs[..last].all(leg => leg.is_connection) { return :only_connections }
  none
}

pub fn Itinerary.departs(self) -> Int {
  claim every leg in @legs { result <= leg.departs }
  claim any leg in @legs { result == leg.departs }

  @legs[0].departs
}

pub fn Itinerary.returns(self) -> Int {
  claim every leg in @legs { leg.arrives <= result }
  claim any leg in @legs { result == leg.arrives }

  @legs[@legs.size - 1].arrives
}

// What the clocks at home show as the traveller leaves, and as they get back.
pub fn Itinerary.departure_reading(self) -> Int {
  claim result == shown_at(self, @departs())

  @home.reading_at(@departs())
}

pub fn Itinerary.return_reading(self) -> Int {
  claim result == shown_at(self, @returns())

  @home.reading_at(@returns())
}

pub fn Itinerary.has_stop(self, place: Place) -> Bool {
  claim result == stops_in(self, place)

  @legs[..@legs.size - 1].any(leg => leg.to == place)
}

// How long a stop lasts, in real time.
pub fn Itinerary.minutes_at(self, stop: Int) -> Int {
  @legs[stop + 1].departs - @legs[stop].arrives
}

// The real time from leaving one stop to reaching a later one.
pub fn Itinerary.minutes_between(self, from: Int, to: Int) -> Int {
  @legs[to].arrives - @legs[from + 1].departs
}

// The local dates on which a leg leaves and arrives.
fn Itinerary.ticket_dates(self, index: Int) -> (Int, Int) {
  require 0 <= index < @legs.size
  claim result.0 == date_at(self, @legs[index].departs)
  claim result.1 == date_at(self, @legs[index].arrives)

  leg = @legs[index]
  (
    date_of(origin_of(@home, @legs, index).reading_at(leg.departs)),
    date_of(leg.to.reading_at(leg.arrives)),
  )
}

// How many days later every date on the tickets is in `other`, or 0 if they don't all move alike.
pub fn Itinerary.days_moved_to(self, other: Itinerary) -> Int {
  claim result == 0 or is_moved_by(self, other, result)
  claim every days: Int {
    if is_moved_by(self, other, days) { result == days }
  }

  if @legs.size != other.legs.size { return 0 }
  days = other.ticket_dates(0).0 - @ticket_dates(0).0
  for index in 0..@legs.size {
    (leaves, arrives) = @ticket_dates(index)
    if other.ticket_dates(index) != (leaves + days, arrives + days) { return 0 }
  }

  days
}

pub table End | label: Str {
  departure   | "Departure"
  homecoming  | "Return"
}

pub fn Itinerary.instant_of(self, end: End) -> Int {
  match end {
    :departure => @departs()
    :homecoming => @returns()
  }
}

// How many minutes later the way out and the way home are taken. Each takes as long as before.
pub data Shift { departure: Int = 0, homecoming: Int = 0 }

pub fn Shift.plus(self, end: End, minutes: Int) -> Shift {
  match end {
    :departure => Shift { ..self, departure: @departure + minutes }
    :homecoming => Shift { ..self, homecoming: @homecoming + minutes }
  }
}

fn Leg.later_by(self, minutes: Int) -> Leg? {
  departs = try Instant.of(@departs + minutes)
  Leg { ..self, departs, arrives: try Instant.of(@arrives + minutes) }
}

// The first and the last stop that aren't marked, where the way out ends and the way home begins.
fn Itinerary.outer_stops(self) -> (Int, Int) {
  claim 0 <= result.0 <= result.1 < @legs.size - 1
  claim not @legs[result.0].is_connection and not @legs[result.1].is_connection
  claim every stop in 0..@legs.size - 1 {
    @legs[stop].is_connection or result.0 <= stop <= result.1
  }

  stops = @legs[..@legs.size - 1]
  first = stops.find_where(leg => not leg.is_connection) else panic("some stop is unmarked")
  last = stops.find_last_where(leg => not leg.is_connection) else panic("some stop is unmarked")
  (first, last)
}

// Returns none if the journey can't be made at those times, as when it would miss the next leg.
pub fn Itinerary.shifted(self, shift: Shift) -> Itinerary? {
  // The legs up to the first unmarked stop move whole, as do those after the last, and nothing else
  // changes.
  claim if result is some(moved) {
    moved.home == @home and moved.legs.size == @legs.size and every index, leg in moved.legs {
      minutes = if (every stop in 0..index { @legs[stop].is_connection }) {
        shift.departure
      } else if (every stop in index..@legs.size - 1 { @legs[stop].is_connection }) {
        shift.homecoming
      } else {
        0
      }

      leg.to == @legs[index].to
        and leg.is_connection == @legs[index].is_connection
        and leg.departs == @legs[index].departs + minutes
        and leg.arrives == @legs[index].arrives + minutes
    }
  }

  // No leg and no connection gets longer or shorter.
  claim if result is some(moved) {
    every index, leg in moved.legs {
      booked = @legs[index]
      leg.arrives - leg.departs == booked.arrives - booked.departs
        and if booked.is_connection {
          moved.legs[index + 1].departs - leg.arrives == @legs[index + 1].departs - booked.arrives
        }
    }
  }

  (first, last) = @outer_stops()
  var legs = List<Leg>()
  for index, leg in @legs {
    minutes = if index <= first {
      shift.departure
    } else if index > last {
      shift.homecoming
    } else {
      0
    }

    legs.push(try leg.later_by(minutes))
  }

  if flaw_in(@home, legs) is not none { return none }
  Itinerary { home: @home, legs }
}

// The earliest and the latest that one end can be moved to, in minutes from where it is.
pub fn Itinerary.slack(self, end: End) -> (Int, Int) {
  (first, last) = @outer_stops()
  spare = max_days * minutes_per_day - (@returns() - @departs())
  match end {
    :departure => (max(-spare, first_instant - @departs()), @minutes_at(first))
    :homecoming => (-@minutes_at(last), min(spare, last_instant - 1 - @returns()))
  }
}
