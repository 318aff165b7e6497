// Builds itineraries and trips for tests, by hand or from generated values.
import random
import time
import ./clock { minutes_per_day, read_reading }
import ./itinerary { Itinerary, Leg }
import ./places { Place }
import ./trip { Tick, Trip }

pub fn reading(text: Str) -> Int { read_reading(text) else panic("that's a reading") }

pub fn day(text: Str) -> Int { reading("{text}T00:00") / minutes_per_day }

pub fn iso_date(date: Int) -> Text { "{time.Date.from_day_number(date)}" }

expect iso_date(20_857) == "2027-02-08"

// Each leg is when it leaves, where it goes and when it arrives, by the clocks on the ticket.
pub fn journey(home: Place, tickets: [(Str, Place, Str)]) -> Itinerary {
  var legs = List<Leg>(), from = home
  for (leaves, to, arrives) in tickets {
    departs = from.instants_at(reading(leaves))[0]
    legs.push(Leg { to, departs, arrives: to.instants_at(reading(arrives))[0] })
    from = to
  }

  Itinerary { home, legs }
}

pub fn trip_of(itinerary: Itinerary, provided: List<Tick> = []) -> Trip {
  Trip { id: 1, name: "Trip", itinerary, provided }
}

// These have the most awkward clocks between them.
const awkward: List<Place> = [
  :ottawa, :vancouver, :st_johns, :honolulu, :auckland, :tokyo, :delhi, :paris,
]

// These are just before the clocks change in Canada, Europe or New Zealand.
const eves: List<Text> = ["2027-03-12", "2027-03-26", "2027-04-02", "2027-09-24", "2027-11-05"]

// Some minutes below `limit`, in whole steps of `grain`.
pub fn any_minutes(edit rng: random.Rng, limit: Int, grain: Int) -> Int {
  rng.below(limit) / grain * grain
}

// Builds a journey that a seed repeats. Its legs may be far quicker than any aircraft. With a
// coarse `grain`, they often begin or end just as a window or a date does.
pub fn any_journey(edit rng: random.Rng, grain: Int = 1) -> Itinerary {
  var places = awkward
  rng.shuffle(edit places)
  start = any_start(edit rng, grain)
  route = places[1..2 + rng.below(3)]
  any_times(edit rng, start, places[0], route, grain)
}

fn any_start(edit rng: random.Rng, grain: Int) -> Int {
  reading("{eves[rng.below(eves.size)]}T00:00") + any_minutes(edit rng, 3 * minutes_per_day, grain)
}

fn any_times(
  edit rng: random.Rng,
  start: Int,
  home: Place,
  route: [Place],
  grain: Int,
) -> Itinerary {
  var legs = List<Leg>()
  var instant = start
  for to in route.list() + [home] {
    arrives = instant + grain + any_minutes(edit rng, 1000, grain)
    legs.push(Leg { to, departs: instant, arrives })
    longest_stay = [1, 300, 3000][rng.below(3)]
    instant = arrives + any_minutes(edit rng, longest_stay, grain)
  }

  Itinerary { home, legs }
}

// Marks the stops at these positions as connections, and no others.
pub fn with_connections(itinerary: Itinerary, stops: [Int]) -> Itinerary {
  legs = List.filled_by(itinerary.legs.size, at => Leg {
    ..itinerary.legs[at],
    is_connection: stops.has(at),
  })

  Itinerary { ..itinerary, legs }
}

// What the editor saves when one stop is unmarked.
pub fn without_connection(itinerary: Itinerary, stop: Int) -> Itinerary {
  var legs = itinerary.legs
  legs[stop].is_connection = false
  Itinerary { ..itinerary, legs }
}

// Marks most of the stops as connections, and never all.
pub fn any_connections(edit rng: random.Rng, itinerary: Itinerary) -> Itinerary {
  count = itinerary.legs.size - 1
  unmarked = rng.below(count)
  var stops = List<Int>()
  for stop in 0..count {
    if stop != unmarked and rng.below(3) > 0 { stops.push(stop) }
  }

  with_connections(itinerary, stops)
}

// Builds a journey with connections, among so few cities that it often comes back to one.
pub fn any_tour(edit rng: random.Rng, grain: Int = 1, most_stops: Int = 6) -> Itinerary {
  var places = awkward
  rng.shuffle(edit places)
  var route = List<Place>(), at = 0
  for _ in 0..2 + rng.below(most_stops - 1) {
    at = (at + 1 + rng.below(2)) % 3
    route.push(places[1 + at])
  }

  start = any_start(edit rng, grain)
  unmarked = any_times(edit rng, start, places[0], route, grain)
  any_connections(edit rng, unmarked)
}

// The second stop in Winnipeg lasts 19 h 30 min.
pub const to_rankin_inlet = with_connections(
  journey(:ottawa, [
    ("2025-06-02T06:00", :toronto, "2025-06-02T07:05"),
    ("2025-06-02T09:00", :winnipeg, "2025-06-02T10:35"),
    ("2025-06-02T13:00", :rankin_inlet, "2025-06-02T15:30"),
    ("2025-06-04T09:00", :winnipeg, "2025-06-04T11:30"),
    ("2025-06-05T07:00", :ottawa, "2025-06-05T10:30"),
  ]),
  [0, 1, 3],
)

// Friday night is slept in Auckland, and again in Honolulu.
pub const via_auckland = journey(:vancouver, [
  ("2027-02-01T20:00", :auckland, "2027-02-03T06:00"),
  ("2027-02-06T10:00", :honolulu, "2027-02-05T20:00"),
  ("2027-02-08T10:00", :vancouver, "2027-02-08T19:00"),
])

// Sydney's clocks are 18 hours ahead of Vancouver's.
pub const to_sydney = journey(:vancouver, [
  ("2027-02-01T23:00", :sydney, "2027-02-03T08:30"),
  ("2027-02-04T11:30", :vancouver, "2027-02-04T07:30"),
])

// The night of Mon 2 Jun comes round at the connection in Calgary, and again in Vancouver.
pub const through_calgary = with_connections(
  journey(:ottawa, [
    ("2025-06-02T22:30", :calgary, "2025-06-03T00:45"),
    ("2025-06-03T01:45", :vancouver, "2025-06-03T02:15"),
    ("2025-06-04T12:00", :ottawa, "2025-06-04T19:40"),
  ]),
  [0],
)
