// Which payment a tick takes away. views/ticks.tests has the checkboxes, and
// views/edited_ticks.tests has what an edit does to them.
import random
import ./clauses { Connection, Cutoff, Provision, Rule }
import ./clock { hours }
import ./drafts { any_definitions, draft_of }
import ./itinerary { End }
import ./journeys {
  any_journey, any_tour, day, journey, to_sydney, trip_of, via_auckland, with_connections,
}
import ./statement { assess, assessed, daily, digits }

test "a meal that's provided under one of its two dates isn't paid under the other" {
  nothing: Rule = :provision(Provision { scope: :meals, treatment: :not_paid })
  for date in ["2027-02-02", "2027-02-03"] {
    lunch = Tick { date: day(date), item: :lunch }
    expect daily(assessed([nothing], to_sydney, provided: [lunch])) == [0, 101, 1100, 111, 0]
  }
}

test "a tick stops at its own date's meal, though a repeat of that is the same as another" {
  nothing: Rule = :provision(Provision { scope: :meals, treatment: :not_paid })
  july = journey(:ottawa, [
    ("2027-07-05T18:00", :vancouver, "2027-07-05T20:20"),
    ("2027-07-05T23:15", :sydney, "2027-07-07T07:45"),
    ("2027-07-09T10:00", :ottawa, "2027-07-09T16:00"),
  ])
  monday = Tick { date: day("2027-07-05"), item: :dinner }
  expect daily(assessed([nothing], july))[..2] == [100, 111]
  expect daily(assessed([nothing], july, provided: [monday]))[..2] == [0, 111]

  // Friday's dinner is in Auckland, a whole day before Saturday's on the flight to Honolulu.
  friday = Tick { date: day("2027-02-05"), item: :dinner }
  expect daily(assessed([], via_auckland))[4..6] == [2111, 1111]
  expect daily(assessed([nothing], via_auckland, provided: [friday]))[4..6] == [2011, 1111]
}

test "any one tick takes away one payment, and it's that line's if it has one" (
  seed: u64,
  has_connections: Bool,
) {
  var rng = random.new(seed)
  itinerary = if has_connections { any_tour(edit rng) } else { any_journey(edit rng) }
  rules: List<Rule> = [
    :rates(digits),
    :connection(Connection { scope: :everything, hours: 24 }),
    :provision(Provision { scope: :everything, treatment: :not_paid }),
    :cutoff(Cutoff { end: End.all[rng.below(2)], scope: :everything, time: rng.below(1440) }),
  ]
  guidance = Draft { ..draft_of(rules), definitions: any_definitions(edit rng, 1) }
  before = assess(guidance, trip_of(itinerary)).lines
  for at, line in before {
    after = assess(guidance, trip_of(itinerary, provided: [tick_for(line.case.occasion)])).lines
    positions = List.filled_by(before.size, it => it)
    docked = positions.filter(it => after[it].amount() != before[it].amount())
    match line.verdict {
      :due(_) => expect docked == [at]
      :repeat(_) => expect docked.size == 1
      :barred(_) | :connecting(_) => expect docked.size <= 1
    }
  }
}

test "a connection's night passes on no tick, though it's a condition that refuses it" {
  rules: List<Rule> = [
    :connection(Connection { scope: :lodging, hours: 8 }),
    :provision(Provision { scope: :lodging, treatment: :not_paid }),
    :cutoff(Cutoff { end: :departure, scope: :lodging, time: hours(19) }),
  ]
  hop = journey(:vancouver, [
    ("2027-02-01T20:00", :honolulu, "2027-02-02T01:00"),
    ("2027-02-02T01:30", :auckland, "2027-02-03T04:00"),
    ("2027-02-03T12:00", :vancouver, "2027-02-03T05:00"),
  ])
  provided = [Tick { date: day("2027-02-01"), item: :night, place: :honolulu }]
  expect assessed(rules, hop, provided: provided).lodging() == 0
  statement = assessed(rules, with_connections(hop, [0]), provided: provided)
  expect statement.lines_on(day("2027-02-01")).last()?.verdict == :barred(2)
  expect statement.lodging() == 1000
}

test "a night's tick is for the city that it names, or for both of a date's if it names none" {
  nothing: Rule = :provision(Provision { scope: :lodging, treatment: :not_paid })
  friday = Tick { date: day("2027-02-05"), item: :night }
  expect assessed([nothing], via_auckland, provided: [friday]).amount_on(friday.date) == 111
  in_auckland = Tick { ..friday, place: :auckland }
  expect assessed([nothing], via_auckland, provided: [in_auckland]).amount_on(friday.date) == 1111
}
