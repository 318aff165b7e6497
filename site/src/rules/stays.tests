import ./calendar
import ./clauses { Connection, Rule }
import ./journeys { day, journey, to_rankin_inlet }

// The city and the day by which an item of this date would be priced, on each leg and stop in turn.
fn along(itinerary: Itinerary, date: Str, rules: List<Rule> = [], item: Item = :lunch) -> Text {
  stages = Set.of(calendar.cut(itinerary).map(piece => piece.stage)).keys()
  met = stages.map(stage => Occasion {
    item,
    date: day(date),
    opens: stage.ends - 1,
    clock: stage.clock,
    leg: stage.leg,
    is_travelling: stage.is_travelling,
    setting: if stage.is_travelling { :travelling } else { :staying },
  })

  bases_of(rules.map(rule => Clause { rule }), itinerary, met)
    .map(basis => "{basis.place.label} {basis.stay_day}")
    .join(", ")
}

test "a leg has its destination's rates, and the way home has those of the last stay" {
  tour = journey(:ottawa, [
    ("2027-02-01T07:00", :toronto, "2027-02-01T08:00"),
    ("2027-02-01T10:00", :chicago, "2027-02-01T11:00"),
    ("2027-02-01T16:00", :ottawa, "2027-02-01T19:00"),
  ])
  expect along(tour, "2027-02-01") == "Toronto 1, Toronto 1, Chicago 1, Chicago 1, Chicago 1"
}

test "each stop's stay begins on its own date of arrival, by its own clocks" {
  tour = journey(:ottawa, [
    ("2027-02-01T07:00", :vancouver, "2027-02-01T10:00"),
    ("2027-02-03T12:00", :tokyo, "2027-02-04T15:00"),
    ("2027-02-06T18:00", :vancouver, "2027-02-06T11:00"),
    ("2027-02-08T12:00", :ottawa, "2027-02-08T19:00"),
  ])
  expect along(tour, "2027-02-10")
    == "Vancouver 1, Vancouver 10, Tokyo 1, Tokyo 7, Vancouver 1, Vancouver 5, Vancouver 5"
}

test "travel through connections has the next stay's rates, or the last's, for the items covered" {
  rules: List<Rule> = [:connection(Connection { scope: :lunch, hours: 20 })]
  expect along(to_rankin_inlet, "2025-06-05", rules: rules).replace("Rankin Inlet ", "")
    == "1, 1, 1, 1, 1, 4, 4, 4, 4"
  expect along(to_rankin_inlet, "2025-06-05", rules: rules, item: :dinner)
    == along(to_rankin_inlet, "2025-06-05")
}
