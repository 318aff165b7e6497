// What the page starts with. The figures are made up, and each trip is close to some edge.
import ./rules/clauses {
  Clause, Connection, Cutoff, Item, LongStay, MinimumAway, Provision, Rates, Rule, SideTrip,
}
import ./rules/clock { date_of, hours, read_reading }
import ./rules/draft { Draft }
import ./rules/itinerary { Itinerary, Leg }
import ./rules/places { Place }
import ./rules/trip { Tick, Trip }

const rules: List<Rule> = [
  :cutoff(Cutoff { end: :departure, scope: :breakfast, time: hours(7) }),
  :cutoff(Cutoff { end: :departure, scope: :lunch, time: hours(12) }),
  :cutoff(Cutoff { end: :homecoming, scope: :lunch, time: hours(13) }),
  :cutoff(Cutoff { end: :homecoming, scope: :dinner, time: hours(19) }),
  :minimum_away(MinimumAway { scope: :meals, hours: 6, period: :trip }),
  :minimum_away(MinimumAway { scope: :lodging, hours: 12, period: :trip }),
  :rates(Rates { area: :anywhere, breakfast: 35, lunch: 45, dinner: 75, night: 260 }),
  :rates(Rates { area: :region(:provinces), breakfast: 25, lunch: 28, dinner: 57, night: 190 }),
  :rates(Rates { area: :region(:territories), breakfast: 32, lunch: 40, dinner: 96, night: 300 }),
  :rates(Rates { area: :city(:vancouver), night: 240 }),
  :long_stay(LongStay { scope: :everything, from_day: 31, percent: 75 }),
  :provision(Provision { scope: :everything, treatment: :not_paid }),
  :provision(Provision { scope: :breakfast, treatment: :share(20) }),
  :connection(Connection { scope: :everything, hours: 8 }),
  :side_trip(SideTrip { hours: 48 }),
]

pub const sample_draft = Draft {
  title: "Meals and lodging on government travel",
  clauses: rules.map(rule => Clause { rule }),
}

pub const sample_trips: List<Trip> = [
  sample(
    1,
    "Conference in Vancouver",
    [("02-09", :lunch), ("02-10", :breakfast)],
    [("02-08T07:10", :vancouver, "02-08T10:30"), ("02-10T12:05", :ottawa, "02-10T18:45")],
  ),
  sample(
    2,
    "A day in Montréal",
    [],
    [("02-16T08:15", :montreal, "02-16T10:15"), ("02-16T12:20", :ottawa, "02-16T14:20")],
  ),
  sample(
    3,
    "The clocks go forward",
    [],
    [
      ("03-13T20:00", :toronto, "03-13T21:10"),
      ("03-14T07:30", :ottawa, "03-14T08:40"),
    ],
  ),
  sample(
    4,
    "Overnight to Brussels",
    [("04-12", :dinner)],
    [("04-12T19:30", :brussels, "04-13T10:15"), ("04-15T10:40", :ottawa, "04-15T13:05")],
  ),
  sample(
    5,
    "Across the date line",
    [],
    [
      ("02-22T18:00", :vancouver, "02-22T21:20"),
      ("02-22T23:15", :sydney, "02-24T08:45"),
      ("02-26T11:30", :vancouver, "02-26T07:30"),
      ("02-26T12:30", :ottawa, "02-26T19:10"),
    ],
    connects_in: :vancouver,
  ),
  sample(
    6,
    "Five weeks in Iqaluit",
    [],
    [
      ("05-03T06:50", :iqaluit, "05-03T10:05"),
      ("06-07T14:00", :ottawa, "06-07T17:10"),
    ],
  ),
]

fn in_2027(text: Str) -> Int {
  read_reading("2027-{text}") else panic("a sample's times can be read")
}

// Each ticket says when a leg leaves, where it goes and when it arrives, in local time.
fn sample(
  id: Int,
  name: Str,
  given: [(Str, Item)],
  tickets: [(Str, Place, Str)],
  connects_in: Place? = none,
) -> Trip {
  var legs = List<Leg>(), from = Place.ottawa
  for (leaves, to, arrives) in tickets {
    departs = from.instants_at(in_2027(leaves))[0]
    legs.push(Leg {
      to,
      departs,
      arrives: to.instants_at(in_2027(arrives))[0],
      is_connection: to == connects_in,
    })

    from = to
  }

  provided = given.map(((date, item)) => Tick { date: date_of(in_2027("{date}T00:00")), item })
  Trip { id, name, itinerary: Itinerary { home: :ottawa, legs }, provided }
}
