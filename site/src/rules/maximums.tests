import random
import ./clauses { Area, Cutoff, DailyMaximum, MinimumAway, Provision, Rates, Rule, Treatment }
import ./draft { Draft }
import ./drafts { any_definitions, any_maximums, any_stay_rules, draft_of }
import ./itinerary { End, Itinerary }
import ./journeys { any_tour, day, journey, trip_of }
import ./places { Place }
import ./statement { Statement, assess }
import ./ticks { tick_for }
import ./trip { Tick, Trip }

const rates: List<Rule> = [
  :rates(Rates { area: :region(:provinces), breakfast: 2, lunch: 3, dinner: 5, night: 19 }),
  :rates(Rates { area: :region(:overseas), breakfast: 3, lunch: 4, dinner: 9, night: 30 }),
]

fn maximum(area: Area, amount: Amount) -> Rule { :daily_maximum(DailyMaximum { area, amount }) }

// The amounts of the meals that are due on one date.
fn meals_on(
  date: Str,
  rules: List<Rule>,
  itinerary: Itinerary,
  provided: List<Tick> = [],
) -> List<Dollars> {
  assess(draft_of(rates + rules), trip_of(itinerary, provided: provided))
    .lines_on(day(date))
    .filter(line => line.is_due() and line.case.occasion.item != :night)
    .map(line => line.amount())
}

// On the 3rd, breakfast has London's rates, lunch has Paris's and dinner has Geneva's.
const three_cities = journey(:ottawa, [
  ("2027-02-01T19:00", :london, "2027-02-02T07:00"),
  ("2027-02-03T10:00", :paris, "2027-02-03T12:00"),
  ("2027-02-03T15:00", :geneva, "2027-02-03T16:30"),
  ("2027-02-05T10:00", :ottawa, "2027-02-05T13:00"),
])

const by_city: List<Rule> = [
  maximum(:city(:london), 1), maximum(:city(:paris), 5), maximum(:city(:geneva), 10),
]

test "a date's maximum goes by dinner's city, or else by lunch's, or else by breakfast's" {
  (no_dinner, no_lunch): (Rule, Rule) = (
    :minimum_away(MinimumAway { scope: :dinner, hours: 999, period: :trip }),
    :minimum_away(MinimumAway { scope: :lunch, hours: 999, period: :trip }),
  )
  expect meals_on("2027-02-03", by_city, three_cities) == [3, 4, 3]
  expect meals_on("2027-02-03", by_city + [no_dinner], three_cities) == [3, 2]
  expect meals_on("2027-02-03", by_city + [no_dinner, no_lunch], three_cities) == [1]

  // It doesn't fall back on lunch's city just because dinner's has no maximum.
  expect meals_on("2027-02-03", by_city[..2], three_cities) == [3, 4, 9]
}

test "a provided dinner still decides the maximum, and gets what its clause says of what's left" {
  dinner = Tick { date: day("2027-02-03"), item: :dinner }
  cases: List<(Treatment, Dollars)> = [
    (:not_paid, 0), (:share(50), 1.50), (:less(1), 2), (:less(4), 0), (:in_full, 3),
  ]
  for (treatment, paid) in cases {
    rules = by_city + [:provision(Provision { scope: :meals, treatment })]
    expect meals_on("2027-02-03", rules, three_cities, provided: [dinner]) == [3, 4, paid]
  }
}

test "under a maximum, dinner doesn't get back what a provided breakfast loses" {
  rules = by_city + [:provision(Provision { scope: :meals, treatment: :less(2) })]
  breakfast = Tick { date: day("2027-02-03"), item: :breakfast }
  expect meals_on("2027-02-03", rules, three_cities, provided: [breakfast]) == [1, 4, 3]
}

// The position of the clause that gives a city's maximum.
fn clause_for(guidance: Draft, place: Place) -> Size? {
  areas: List<Area> = [:city(place), :region(place.region), :anywhere]
  areas
    .filter_map(area => {
      guidance.clauses.find_where(
        it => it.is_on and it.rule is :daily_maximum(terms) and terms.area == area
      )
    })
    .first()
}

// Takes the excess off each day as the officer would by hand. Each line gets its amount, and the
// clause that cut it.
fn cut_by_hand(guidance: Draft, uncut: Statement) -> List<(Amount, Size?)> {
  var found: List<(Amount, Size?)> = uncut.lines.map(line => (line.amount(), none))
  for each_day in uncut.days {
    last_first = [Item.dinner, Item.lunch, Item.breakfast].filter_map(item => {
      uncut.lines.find_where(line => {
        line.is_due()
          and line.case.occasion.date == each_day.date
          and line.case.occasion.item == item
      })
    })

    last = last_first.first() else continue
    index = clause_for(guidance, uncut.lines[last].case.basis.place) else continue
    :daily_maximum(terms) = guidance.clauses[index].rule else panic("that's what was looked for")
    var excess = last_first.sum(at => found[at].0) - terms.amount
    for at in last_first {
      cut = min(excess, found[at].0)
      if cut <= 0 { continue }
      found[at] = (found[at].0 - cut, index)
      excess -= cut
    }
  }

  found
}

// The position of the clause in section 9 that any step of a line's price cites.
fn maximum_cited(guidance: Draft, line: Line) -> Size? {
  :due(price) = line.verdict else return none
  [price.rate, price.after_stay, price.after_maximum, price.after_provision]
    .filter_map(step => step.clause)
    .first_where(at => guidance.clauses[at].section() == :maximums)
}

// Honolulu has no rates, so some meals are due and come to nothing.
fn any_case(seed: u64) -> (Draft, Trip) {
  var rng = random.new(seed)
  itinerary = any_tour(edit rng)
  others: List<Rule> = [
    :cutoff(Cutoff { end: End.all[rng.below(2)], scope: :dinner, time: rng.below(1440) }),
    :provision(Provision { scope: :everything, treatment: :less(1) }),
  ]
  var guidance =
    draft_of(rates + any_maximums(edit rng, itinerary, 18) + any_stay_rules(edit rng) + others)
  guidance.definitions = any_definitions(edit rng, 1)
  guidance.clauses[rates.size].is_on = rng.below(3) > 0
  (guidance, trip_of(itinerary))
}

test "the cuts are those that would be made by hand, and the same items are due" (seed: u64) {
  (guidance, tour) = any_case(seed)
  others = guidance.clauses.filter(clause => clause.section() != :maximums)
  uncut = assess(Draft { ..guidance, clauses: others }, tour)
  lines = assess(guidance, tour).lines
  expect lines.map(line => (line.case.occasion, line.is_due()))
    == uncut.lines.map(line => (line.case.occasion, line.is_due()))
  expect lines.map(line => (line.amount(), maximum_cited(guidance, line)))
    == cut_by_hand(guidance, uncut)
}

test "under any maximums, a tick takes its deduction off one item and changes no other" (
  seed: u64,
) {
  (guidance, tour) = any_case(seed)
  before = assess(guidance, tour).lines
  for at, line in before {
    if not line.is_due() { continue }
    var expected: List<Dollars> = before.map(it => it.amount())
    expected[at] = max(0, expected[at] - 1)
    ticked = Trip { ..tour, provided: [tick_for(line.case.occasion)] }
    expect assess(guidance, ticked).lines.map(it => it.amount()) == expected
  }
}
