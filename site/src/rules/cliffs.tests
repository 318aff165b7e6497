import random
import ./clauses {
  Clause, Cutoff, Item, LongStay, MinimumAway, Provision, Rates, Rule, Scope, Tenths,
}
import ./clock { date_of }
import ./draft { Window }
import ./journeys { any_journey, day, journey }
import ./trip { Mark }

const rates: List<Rule> = [
  :rates(Rates { area: :anywhere, breakfast: 1, lunch: 10, dinner: 100, night: 1000 }),
  :rates(Rates { area: :region(:overseas), breakfast: 2, lunch: 20, dinner: 200 }),
]

fn draft_of(rules: [Rule]) -> Draft {
  Draft { title: "", clauses: (rates + rules.list()).map(rule => Clause { rule }) }
}

const halifax = Trip {
  id: 0,
  name: "",
  itinerary: journey(:ottawa, [
    ("2027-02-01T07:10", :halifax, "2027-02-01T10:00"),
    ("2027-02-05T17:30", :ottawa, "2027-02-05T18:45"),
  ]),
}

test "each day has its own nearest change, and one far from both ends has none" {
  guidance = draft_of([
    :cutoff(Cutoff { end: :departure, scope: :breakfast, time: hours(7) }),
    :cutoff(Cutoff { end: :homecoming, scope: :dinner, time: hours(19) }),
  ])
  plateaus = sweep_both_ends(guidance, halifax)
  earlier = Cliff { end: :departure, minutes: -11, difference: 1 }
  expect nearest(plateaus, :total, 4454) == earlier
  expect nearest(plateaus, :day(day("2027-02-01")), 1110) == earlier
  expect nearest(plateaus, :day(day("2027-02-03")), 1111) is none
  expect nearest(plateaus, :day(day("2027-02-05")), 11)
    == Cliff { end: :homecoming, minutes: 16, difference: 100 }

  // Leaving Halifax at 01:00 gives up the night before.
  expect nearest(plateaus, :day(day("2027-02-04")), 1111)
    == Cliff { end: :homecoming, minutes: -hours(16, minutes: 30), difference: -1000 }
}

fn any_rule(edit rng: random.Rng) -> Rule {
  scope = Scope.all[rng.below(Scope.all.size)]
  match rng.below(5) {
    0 => :cutoff(Cutoff { end: End.all[rng.below(2)], scope, time: rng.below(1440) })
    1 => :minimum_away(MinimumAway { scope, hours: Tenths.units(rng.below(260)), period: :day })
    2 => :minimum_away(MinimumAway { scope, hours: Tenths.units(rng.below(600)), period: :trip })
    3 => :long_stay(LongStay { scope, from_day: 1 + rng.below(3), percent: 50 })
    else => :provision(Provision { scope, treatment: :not_paid })
  }
}

fn any_draft(edit rng: random.Rng) -> Draft {
  var guidance = draft_of(List.filled_by(rng.below(6), _ => any_rule(edit rng)))
  guidance.definitions.same_meal_hours = 6 + rng.below(13)
  for item in Item.all {
    if rng.below(2) == 0 { continue }
    from = guidance.definitions.window(item).from + rng.below(120)
    guidance.definitions.window(item) = Window { from, to: from + shortest_window }
  }

  guidance
}

fn expect_sweep_is_exact(seed: u64, end: End) {
  var rng = random.new(seed)
  itinerary = any_journey(edit rng)
  guidance = any_draft(edit rng)
  first_date = date_of(itinerary.departure_reading())
  provided = List.filled_by(3, at => Mark { date: first_date + at, item: Item.all[rng.below(4)] })
  sample = Trip { id: 0, name: "", itinerary, provided }
  plateaus = sweep(guidance, sample, end)
  for minutes in -reach..=reach {
    found = plateaus.filter(plateau => plateau.from <= minutes <= plateau.to)
    moved = itinerary.shifted(Shift {}.plus(end, minutes)) else {
      expect found.is_empty()
      continue
    }

    actual = assess(guidance, Trip { ..sample, itinerary: moved })
    expect found.map(plateau => plateau.amount(:total)) == [actual.total]
    expect actual.days.all(it => found[0].amount(:day(it.date)) == it.amount)
  }
}

test "a sweep agrees with assessing every minute" {
  set_time_limit(120s)
  for seed in 0..40 {
    for end in End.all { expect_sweep_is_exact(u64(seed), end) }
  }
}
