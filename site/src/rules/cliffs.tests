import random
import ./clauses { Cutoff, Item, LongStay, MinimumAway, Provision, Rates, Rule, Scope, Tenths }
import ./clock { date_of }
import ./draft { Window }
import ./drafts { any_definitions, any_maximums, any_stay_rules, draft_of }
import ./journeys { any_journey, any_tour, day, journey, trip_of, with_connections }
import ./trip { Tick }

const rates: List<Rule> = [
  :rates(Rates { area: :anywhere, breakfast: 1, lunch: 10, dinner: 100, night: 1000 }),
  :rates(Rates { area: :region(:overseas), breakfast: 2, lunch: 20, dinner: 200 }),
]

const halifax = trip_of(journey(:ottawa, [
  ("2027-02-01T07:10", :halifax, "2027-02-01T10:00"),
  ("2027-02-05T17:30", :ottawa, "2027-02-05T18:45"),
]))

test "each day has its own nearest change, and one far from both ends has none" {
  guidance = draft_of(
    rates + [
      :cutoff(Cutoff { end: :departure, scope: :breakfast, time: hours(7) }),
      :cutoff(Cutoff { end: :homecoming, scope: :dinner, time: hours(19) }),
    ]
  )
  plateaus = sweep_both_ends(guidance, halifax)
  earlier = Cliff { end: :departure, minutes: -11, difference: 1 }
  expect nearest(plateaus, :total, 4454) == earlier
  expect nearest(plateaus, :day(day("2027-02-01")), 1110) == earlier
  expect nearest(plateaus, :day(day("2027-02-03")), 1111) is none
  expect nearest(plateaus, :day(day("2027-02-05")), 11)
    == Cliff { end: :homecoming, minutes: 16, difference: 100 }

  // Leaving Halifax at 01:00 gives up the night before.
  expect nearest(plateaus, :day(day("2027-02-04")), 1111)
    == Cliff { end: :homecoming, minutes: -hours(16, minutes: 30), difference: -1000 }
}

fn any_rule(edit rng: random.Rng) -> Rule {
  scope = Scope.all[rng.below(Scope.all.size)]
  match rng.below(5) {
    0 => :cutoff(Cutoff { end: End.all[rng.below(2)], scope, time: rng.below(1440) })
    1 => :minimum_away(MinimumAway { scope, hours: Tenths.units(rng.below(260)), period: :day })
    2 => :minimum_away(MinimumAway { scope, hours: Tenths.units(rng.below(600)), period: :trip })
    3 => :long_stay(LongStay { scope, from_day: 1 + rng.below(3), percent: 50 })
    else => :provision(Provision { scope, treatment: :not_paid })
  }
}

fn any_draft(edit rng: random.Rng) -> Draft {
  var guidance = draft_of(rates + List.filled_by(rng.below(6), _ => any_rule(edit rng)))
  guidance.definitions.same_meal_hours = 6 + rng.below(13)
  for item in Item.all {
    if rng.below(2) == 0 { continue }
    from = guidance.definitions.window(item).from + rng.below(120)
    guidance.definitions.window(item) = Window { from, to: from + shortest_window }
  }

  guidance
}

fn expect_sweep_is_exact(guidance: Draft, sample: Trip, end: End) {
  plateaus = sweep(guidance, sample, end)
  for minutes in -reach..=reach {
    found = plateaus.filter(plateau => plateau.from <= minutes <= plateau.to)
    moved = sample.itinerary.shifted(Shift {}.plus(end, minutes)) else {
      expect found.is_empty()
      continue
    }

    actual = assess(guidance, Trip { ..sample, itinerary: moved })
    expect found.map(plateau => plateau.amount(:total)) == [actual.total]
    expect actual.days.all(it => found[0].amount(:day(it.date)) == it.amount)
  }
}

test "a sweep agrees with assessing every minute" {
  set_time_limit(120s)
  for seed in 0..40 {
    var rng = random.new(u64(seed))
    itinerary = any_journey(edit rng)
    guidance = any_draft(edit rng)
    first_date = date_of(itinerary.departure_reading())
    provided = List.filled_by(3, at => Tick { date: first_date + at, item: Item.all[rng.below(4)] })
    for end in End.all {
      expect_sweep_is_exact(guidance, trip_of(itinerary, provided: provided), end)
    }
  }
}

test "a sweep agrees with every minute under any windows, with half of all items provided" (
  seed: u64,
  end: End,
) {
  set_time_limit(120s)
  var rng = random.new(seed)
  grain = [1, 10, 30][rng.below(3)]
  itinerary = any_journey(edit rng, grain: grain)
  expect_exact_under_any_draft(edit rng, grain, itinerary, end)
}

test "a sweep agrees with every minute when connections move along" (seed: u64, end: End) {
  set_time_limit(120s)
  var rng = random.new(seed)
  grain = [1, 10, 30][rng.below(3)]
  itinerary = any_tour(edit rng, grain: grain)
  expect_exact_under_any_draft(edit rng, grain, itinerary, end)
}

test "a sweep agrees with every minute under daily maximums" (seed: u64, end: End) {
  set_time_limit(120s)
  var rng = random.new(seed)
  grain = [1, 10, 30][rng.below(3)]
  itinerary = any_tour(edit rng, grain: grain)
  maximums = any_maximums(edit rng, itinerary, [25, 200][rng.below(2)])
  expect_exact_under_any_draft(edit rng, grain, itinerary, end, more_rules: maximums)
}

fn expect_exact_under_any_draft(
  edit rng: random.Rng,
  grain: Int,
  itinerary: Itinerary,
  end: End,
  more_rules: List<Rule> = [],
) {
  halved: Rule = :provision(Provision { scope: :everything, treatment: :share(50) })
  rules =
    List.filled_by(rng.below(4), _ => any_rule(edit rng)) + [halved] + any_stay_rules(edit rng)
  guidance = Draft {
    ..draft_of(rates + rules + more_rules),
    definitions: any_definitions(edit rng, grain),
  }

  var provided = List<Tick>()
  for date in date_of(itinerary.departs()) - 2..=date_of(itinerary.returns()) + 2 {
    for item in Item.all {
      if rng.below(2) == 0 { provided.push(Tick { date, item }) }
    }
  }

  expect_sweep_is_exact(guidance, trip_of(itinerary, provided: provided), end)
}

test "a return cutoff is seen though it's met for only minutes before the clocks at home go back" {
  guidance = draft_of(
    rates + [:cutoff(Cutoff { end: :homecoming, scope: :meals, time: hours(1, minutes: 50) })]
  )
  itinerary = journey(:ottawa, [
    ("2027-11-01T19:00", :paris, "2027-11-02T08:00"),
    ("2027-11-06T22:45", :ottawa, "2027-11-07T01:15"),
  ])
  sample = trip_of(itinerary)
  expect nearest(sweep_both_ends(guidance, sample), :day(day("2027-11-07")), 0)
    == Cliff { end: :homecoming, minutes: 36, difference: 2 }
  expect_sweep_is_exact(guidance, sample, :homecoming)
}

// Lunch on the day of departure isn't due, so a tick on it can pass to another.
const first_lunch_refused = draft_of(
  rates + [
    :cutoff(Cutoff { end: :departure, scope: :lunch, time: hours(5) }),
    :provision(Provision { scope: :meals, treatment: :not_paid }),
  ]
)

// Landing in Vancouver at 11:00 sharp, the traveller is still at Ottawa's lunch. A minute to either
// side, lunch comes round again. It's refused, and is close enough to Sydney's to pass its tick on.
test "a change that lasts one minute is seen, where a meal briefly stops coming round again" {
  itinerary = journey(:ottawa, [
    ("2027-07-05T08:10", :vancouver, "2027-07-05T10:20"),
    ("2027-07-05T16:00", :sydney, "2027-07-07T00:30"),
    ("2027-07-09T10:00", :ottawa, "2027-07-09T16:00"),
  ])
  sample = trip_of(itinerary, provided: [Tick { date: day("2027-07-05"), item: :lunch }])
  total = assess(first_lunch_refused, sample).total
  expect nearest(sweep_both_ends(first_lunch_refused, sample), :total, total)
    == Cliff { end: :departure, minutes: 40, difference: 20 }
  expect_sweep_is_exact(first_lunch_refused, sample, :departure)
}

test "a change that lasts one minute is seen after a connection on another clock" {
  itinerary = with_connections(
    journey(:halifax, [
      ("2027-07-05T07:00", :ottawa, "2027-07-05T07:40"),
      ("2027-07-05T08:10", :vancouver, "2027-07-05T10:20"),
      ("2027-07-05T16:00", :sydney, "2027-07-07T00:30"),
      ("2027-07-09T10:00", :halifax, "2027-07-09T17:00"),
    ]),
    [0],
  )
  provided = [Tick { date: day("2027-07-05"), item: :lunch }]
  sample = trip_of(itinerary, provided: provided)
  expect sweep(first_lunch_refused, sample, :departure).any(it => (it.from, it.to) == (40, 40))
  expect_sweep_is_exact(first_lunch_refused, sample, :departure)
}

// The traveller is on Vancouver time for just four minutes, and lunch may begin again in those.
test "a change is seen though it lasts only as long as a connection's clock is kept" {
  itinerary = with_connections(
    journey(:winnipeg, [
      ("2027-07-05T12:00", :vancouver, "2027-07-05T10:15"),
      ("2027-07-05T10:17", :sydney, "2027-07-06T03:19"),
      ("2027-07-09T10:00", :winnipeg, "2027-07-09T16:00"),
    ]),
    [0],
  )
  provided = [Tick { date: day("2027-07-05"), item: :lunch }]
  sample = trip_of(itinerary, provided: provided)
  expect sweep(first_lunch_refused, sample, :departure).any(it => (it.from, it.to) == (42, 44))
  expect_sweep_is_exact(first_lunch_refused, sample, :departure)
}

test "a change is found 24 hours away, and no further" {
  guidance =
    draft_of(rates + [:minimum_away(MinimumAway { scope: :meals, hours: 132, period: :trip })])
  for (returns, shortfall) in [("19:00", some(hours(24))), ("18:59", none)] {
    itinerary = journey(:ottawa, [
      ("2027-02-01T07:00", :halifax, "2027-02-01T10:00"),
      ("2027-02-05T17:30", :ottawa, "2027-02-05T{returns}"),
    ])
    plateaus = sweep_both_ends(guidance, Trip { ..halifax, itinerary })
    cliff = nearest(plateaus, :day(day("2027-02-03")), 1000)
    expect cliff.map(it => it.minutes.abs()) == shortfall
  }
}

test "a sweep stops at the first and the last date that the clocks are known for" {
  for (first, last) in [("2020-01-01", "2020-01-02"), ("2059-12-30", "2059-12-31")] {
    itinerary = journey(:london, [
      ("{first}T06:00", :paris, "{first}T08:00"),
      ("{last}T18:00", :london, "{last}T18:00"),
    ])
    for end in End.all {
      expect_sweep_is_exact(draft_of(rates), trip_of(itinerary), end)
    }
  }
}
