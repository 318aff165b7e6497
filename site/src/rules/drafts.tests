// Builds drafts and their parts for tests, by hand or from generated values.
import random
import ./clauses {
  Area, Clause, Connection, DailyMaximum, Dollars, Item, LongStay, Rule, Scope, SideTrip, Tenths,
}
import ./clock { hours }
import ./draft { Definitions, Draft, Window, shortest_window }
import ./itinerary { Itinerary }
import ./journeys { any_minutes }

pub fn draft_of(rules: [Rule]) -> Draft {
  Draft { title: "", clauses: rules.map(rule => Clause { rule }) }
}

// A window may be anything that a saved file can hold, from half an hour to a day and a half.
pub fn any_definitions(edit rng: random.Rng, grain: Int) -> Definitions {
  var definitions = Definitions { same_meal_hours: 6 + rng.below(13) }
  for item in Item.all {
    if rng.below(4) == 0 { continue }
    longest = [shortest_window, hours(5), hours(36)][rng.below(3)]
    length = shortest_window + any_minutes(edit rng, longest - shortest_window + 1, grain)
    from = any_minutes(edit rng, hours(36) - length + 1, grain)
    definitions.window(item) = Window { from, to: from + length }
  }

  definitions
}

// Some rules on connections and side trips, and one that makes the day of a stay matter. Their
// hours go by halves, so that on a coarse journey a stop or an absence may last just that long.
pub fn any_stay_rules(edit rng: random.Rng) -> List<Rule> {
  var rules: List<Rule> = [
    :long_stay(LongStay { scope: :everything, from_day: 2 + rng.below(2), percent: 30 }),
  ]
  for _ in 0..rng.below(3) {
    scope = Scope.all[rng.below(Scope.all.size)]
    halves = [12, 60][rng.below(2)]
    rules.push(:connection(Connection { scope, hours: Tenths.units(5 * rng.below(halves)) }))
  }

  for _ in 0..rng.below(3) {
    rules.push(:side_trip(SideTrip { hours: Tenths.units(5 * rng.below(120)) }))
  }

  rules
}

// Some maximums of under `limit` dollars, most of them for places that the journey goes to.
pub fn any_maximums(edit rng: random.Rng, itinerary: Itinerary, limit: Int) -> List<Rule> {
  List.filled_by(1 + rng.below(4), _ => {
    place = itinerary.legs[rng.below(itinerary.legs.size)].to
    areas: List<Area> = [:anywhere, :region(place.region), :city(place)]
    amount = Dollars.units(100 * rng.below(limit))
    :daily_maximum(DailyMaximum { area: areas[rng.below(3)], amount })
  })
}
