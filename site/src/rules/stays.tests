import random
import ./calendar
import ./clauses { Connection, Rule, SideTrip }
import ./drafts { any_stay_rules }
import ./itinerary { Leg }
import ./journeys { any_tour, day, journey, to_rankin_inlet }

// An item of this date, as if it were met in the last minute of each leg and each stop in turn.
fn at_each_stage(itinerary: Itinerary, date: Int, item: Item) -> List<Occasion> {
  stages = Set.of(calendar.cut(itinerary).map(piece => piece.stage)).keys()
  stages.map(stage => Occasion {
    item,
    date,
    opens: stage.ends - 1,
    clock: stage.clock,
    leg: stage.leg,
    is_travelling: stage.is_travelling,
    setting: if stage.is_travelling { :travelling } else { :staying },
  })
}

// The city and the day by which each of those would be priced.
fn along(itinerary: Itinerary, date: Str, rules: List<Rule> = [], item: Item = :lunch) -> Text {
  met = at_each_stage(itinerary, day(date), item)
  bases_of(rules.map(rule => Clause { rule }), itinerary, met)
    .map(basis => "{basis.place.label} {basis.stay_day}")
    .join(", ")
}

test "a leg has its destination's rates, and the way home has those of the last stay" {
  tour = journey(:ottawa, [
    ("2027-02-01T07:00", :toronto, "2027-02-01T08:00"),
    ("2027-02-01T10:00", :chicago, "2027-02-01T11:00"),
    ("2027-02-01T16:00", :ottawa, "2027-02-01T19:00"),
  ])
  expect along(tour, "2027-02-01") == "Toronto 1, Toronto 1, Chicago 1, Chicago 1, Chicago 1"
}

test "each stop's stay begins on its own date of arrival, by its own clocks" {
  tour = journey(:ottawa, [
    ("2027-02-01T07:00", :vancouver, "2027-02-01T10:00"),
    ("2027-02-03T12:00", :tokyo, "2027-02-04T15:00"),
    ("2027-02-06T18:00", :vancouver, "2027-02-06T11:00"),
    ("2027-02-08T12:00", :ottawa, "2027-02-08T19:00"),
  ])
  expect along(tour, "2027-02-10")
    == "Vancouver 1, Vancouver 10, Tokyo 1, Tokyo 7, Vancouver 1, Vancouver 5, Vancouver 5"
}

test "travel through connections has the next stay's rates, or the last's, for the items covered" {
  rules: List<Rule> = [:connection(Connection { scope: :lunch, hours: 20 })]
  expect along(to_rankin_inlet, "2025-06-05", rules: rules).replace("Rankin Inlet ", "")
    == "1, 1, 1, 1, 1, 4, 4, 4, 4"
  expect along(to_rankin_inlet, "2025-06-05", rules: rules, item: :dinner)
    == along(to_rankin_inlet, "2025-06-05")
}

test "two cities that take turns each keep their own stay, and the legs are part of neither" {
  shuttle = journey(:ottawa, [
    ("2027-02-01T07:00", :toronto, "2027-02-01T08:00"),
    ("2027-02-02T07:00", :montreal, "2027-02-02T08:00"),
    ("2027-02-03T07:00", :toronto, "2027-02-03T08:00"),
    ("2027-02-04T07:00", :montreal, "2027-02-04T08:00"),
    ("2027-02-05T07:00", :ottawa, "2027-02-05T08:00"),
  ])
  expect along(shuttle, "2027-02-05", rules: [:side_trip(SideTrip { hours: 25.1 })])
    == "Toronto 1, Toronto 5, Montréal 1, Montréal 4, Toronto 1, Toronto 5, Montréal 1, Montréal 4, Montréal 4"
  expect along(shuttle, "2027-02-05", rules: [:side_trip(SideTrip { hours: 25 })])
    == along(shuttle, "2027-02-05")
}

// The model makes one leg of those on either side of each connection that counts as travel.
fn joined_legs(rules: [Rule], itinerary: Itinerary, item: Item) -> List<Leg> {
  var joined: List<Leg> = [itinerary.legs[0]]
  for leg in itinerary.legs[1..] {
    before = copy joined[joined.size - 1]
    is_short = rules.any(rule => {
      rule is :connection(terms)
        and covers(terms.scope, item)
        and leg.departs - before.arrives < terms.hours.units * 6
    })

    if before.is_connection and is_short {
      joined[joined.size - 1] = Leg { ..leg, departs: before.departs }
    } else {
      joined.push(leg)
    }
  }

  joined
}

// Its traveller then notes when each city was last left, and that stay's day 1.
fn model_basis(rules: [Rule], legs: [Leg], instant: Int, date: Int) -> (Place, Int) {
  var left_at = Map<Place, Int>(), day_one = Map<Place, Int>(), here = legs[0].to
  for index, leg in legs[..legs.size - 1] {
    if instant < leg.departs { break }
    if instant < leg.arrives { return (leg.to, 1) }
    here = leg.to
    resumes = left_at.get(here) is some(left)
      and rules.any(
        rule => rule is :side_trip(terms) and leg.arrives - left < terms.hours.units * 6
      )
    if not resumes { day_one[here] = here.reading_at(leg.arrives) / 1440 }
    left_at[here] = legs[index + 1].departs
  }

  (here, 1 + max(0, date - (day_one.get(here) else panic("the traveller has arrived"))))
}

test "each city and day is what joining the legs and following the traveller gives" (seed: u64) {
  var rng = random.new(seed)
  grain = [1, 30, 60][rng.below(3)]
  tour = any_tour(edit rng, grain: grain)
  written = any_stay_rules(edit rng)
  all_clauses = written.map(rule => Clause { rule, is_on: rng.below(4) > 0 })
  rules = all_clauses.filter(clause => clause.is_on).map(clause => clause.rule)
  date = date_of(tour.returns()) + 1 - rng.below(3)
  for item in Item.all {
    (met, legs) = (at_each_stage(tour, date, item), joined_legs(rules, tour, item))
    expect bases_of(all_clauses, tour, met).map(basis => (basis.place, basis.stay_day))
      == met.map(occasion => model_basis(rules, legs, occasion.opens, date))
  }
}
