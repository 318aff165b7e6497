import random
import ./findings { findings_of }
import ./rules/clauses { Clause, Provision, Rule, Section }
import ./rules/drafts { any_definitions, any_maximums, any_stay_rules }
import ./rules/journeys { any_tour, day, journey, trip_of, without_connection }
import ./rules/statement { Statement, assess }
import ./rules/ticks { tick_for }
import ./rules/trip { Trip }
import ./samples { sample_draft, sample_trips }

fn rulings_for(guidance: Draft, trip: Trip, date: Str, item: Item) -> List<Ruling> {
  rulings_on(findings_of(guidance, trip), day("2027-{date}"), item)
}

// The ruling on each of a statement's lines.
pub fn all_rulings(findings: Findings) -> List<Ruling> {
  findings.statement.lines.map(line => ruling_of(findings, line))
}

fn said(trip: Trip, date: Str, item: Item, guidance: Draft = sample_draft) -> List<Text> {
  rulings_for(guidance, trip, date, item)
    .flat_map(it => it.reasons)
    .map(it => "{it.text} {it.paragraph?.number(guidance) else "-"}")
}

fn without(numbers: [Str]) -> Draft {
  var guidance = sample_draft
  for index, clause in sample_draft.clauses {
    is_on = not numbers.has(Paragraph.clause(index).number(sample_draft))
    guidance.clauses[index] = Clause { ..clause, is_on }
  }

  guidance
}

test "a refusal gives the traveller's figure beside the clause's" {
  expect said(sample_trips[0], "02-08", :breakfast) == ["Left at 07:10, not before 07:00. 2.1"]
  expect said(sample_trips[0], "02-10", :dinner) == ["Back at 18:45, not after 19:00. 2.4"]
  expect said(sample_trips[2], "03-13", :night)
    == ["Away 11 h 40 min on the whole trip, short of 12 h. 3.2"]
}

test "a payment gives each step that it went through" {
  expect said(sample_trips[0], "02-10", :breakfast)
    == ["In Vancouver, at the provincial rate of $25.00. 4.2", "Provided, so 20% is paid. 6.2"]
  expect said(sample_trips[5], "06-02", :dinner) == [
    "In Iqaluit, at the territorial rate of $96.00. 4.3",
    "Day 31 of the stay, so 75% is paid. 5.1",
  ]
}

test "a meal or a night that never comes up has a reason" {
  expect said(sample_trips[3], "04-12", :lunch) == ["Over at 14:00, before the trip. 1.1"]
  expect said(sample_trips[3], "04-12", :night)
    == ["Not at a destination between 01:00 and 05:00. 1.2"]
  expect said(sample_trips[1], "02-16", :dinner) == ["Begins at 17:00, after the trip. 1.1"]
  expect said(sample_trips[1], "02-16", :night) == ["Home for the night. 1.2"]
}

test "a repeat says which meal it repeats" {
  expect said(sample_trips[4], "02-24", :lunch)
    == ["The same lunch as on Tue 23 Feb, only 6 h apart. 1.3"]
  expect said(sample_trips[4], "02-26", :breakfast) == [
    "In Sydney, at the general rate of $35.00. 4.1",
    "Comes round again on Vancouver time, and is counted once. 1.3",
  ]
}

test "a meal that a tick passes to says which meal was ticked, even if it has no rate" {
  provided = [Tick { date: day("2027-02-24"), item: :lunch }]
  trip = Trip { ..sample_trips[4], provided }
  passed = "The lunch on Wed 24 Feb was ticked, and this is the same lunch. 1.3"
  expect said(trip, "02-23", :lunch)[1..] == [passed, "Provided, so nothing is paid. 6.1"]
  expect said(trip, "02-23", :lunch, guidance: without(["4.1"]))[1..] == [passed]
}

test "what the draft leaves unsaid is pointed out" {
  expect said(sample_trips[3], "04-14", :lunch, guidance: without(["4.1"]))
    == ["No clause gives a rate for Brussels. -"]
  expect said(sample_trips[0], "02-09", :lunch, guidance: without(["6.1"]))[1]
    == "Provided, but no clause says what follows. -"
}

fn beginning_with(rules: [Rule]) -> Draft {
  Draft { ..sample_draft, clauses: rules.map(rule => Clause { rule }) + sample_draft.clauses }
}

test "a reason gives the figure that its clause went by" {
  long_day = beginning_with([:minimum_away(MinimumAway { scope: :meals, hours: 19, period: :day })])
  expect said(sample_trips[0], "02-08", :dinner, guidance: long_day)
    == ["Away 18 h 50 min on that day, short of 19 h. 3.1"]
  expect said(sample_trips[5], "06-05", :dinner)[1] == "Day 34 of the stay, so 75% is paid. 5.1"
  treatments: List<(Treatment, Text)> = [
    (:not_paid, "Provided, so nothing is paid. 6.1"),
    (:less(7.5), "Provided, so $7.50 comes off. 6.1"),
    (:in_full, "Provided, and still paid in full. 6.1"),
  ]
  for (treatment, text) in treatments {
    guidance = beginning_with([:provision(Provision { scope: :lunch, treatment })])
    expect said(sample_trips[0], "02-09", :lunch, guidance: guidance)[1] == text
  }
}

test "a cutoff on another date than the departure names both weekdays" {
  evening = beginning_with([:cutoff(Cutoff { end: :departure, scope: :lodging, time: 23 * 60 })])
  late = trip_of(journey(:ottawa, [
    ("2027-02-02T00:30", :montreal, "2027-02-02T02:30"),
    ("2027-02-03T08:00", :ottawa, "2027-02-03T10:00"),
  ]))
  expect said(late, "02-01", :night, guidance: evening)
    == ["Left at 00:30 on Tue, not before 23:00 on Mon. 2.1"]
}

test "a meal that's missed to the minute isn't blamed on the clocks" {
  between = trip_of(journey(:ottawa, [
    ("2027-02-01T10:00", :montreal, "2027-02-01T12:00"),
    ("2027-02-01T15:00", :ottawa, "2027-02-01T17:00"),
  ]))
  expect said(between, "02-01", :breakfast) == ["Over at 10:00, before the trip. 1.1"]
  expect said(between, "02-01", :dinner) == ["Begins at 17:00, after the trip. 1.1"]
}

fn outcomes(trip: Trip, date: Str, guidance: Draft) -> List<Outcome> {
  rulings_for(guidance, trip, date, :dinner).map(it => it.outcome)
}

test "a long stay's share counts as reduced, and a missing rate as unsaid" {
  expect outcomes(sample_trips[5], "06-01", sample_draft) == [:paid]
  expect outcomes(sample_trips[5], "06-02", sample_draft) == [:reduced]
  expect outcomes(sample_trips[3], "04-14", without(["4.1"])) == [:unsaid]
}

test "whatever a tick passes to names it, and a connection's night passes none on" (seed: u64) {
  var rng = random.new(seed)
  tour = trip_of(any_tour(edit rng))
  drawn = any_stay_rules(edit rng).map(rule => Clause { rule, is_on: rng.below(4) > 0 })
  guidance = Draft {
    title: "",
    definitions: any_definitions(edit rng, 1),
    clauses: drawn + sample_draft.clauses.filter(_ => rng.below(4) > 0),
  }

  for source in assess(guidance, tour).lines {
    (occasion, tick) = (source.case.occasion, tick_for(source.case.occasion))
    city = if occasion.item == :night { " in {occasion.clock.label}" } else { "" }
    name = "The {occasion.item.noun}{city} on {short_date(occasion.date)} was ticked"
    findings = findings_of(guidance, Trip { ..tour, provided: [tick] })
    assessed = findings.statement
    is_at_a_stay = assessed.lines.any(it => {
      tick_for(it.case.occasion) == tick and it.case.basis.connection is none
    })

    for index, ruling in all_rulings(findings) {
      line = assessed.lines[index]
      is_heir = line.case.is_provided and tick_for(line.case.occasion) != tick
      if is_heir and occasion.item == :night { expect is_at_a_stay }
      texts = ruling.reasons.map(it => it.text)
      expect texts.filter(it => it.contains("ticked")).map(it => Text(it.cut(',').0))
        == if is_heir { [name] } else { [] }
    }
  }
}

// A tour with connections, and the sample draft with some more rules on stays ahead of its own.
pub fn any_case_with_stays(
  edit rng: random.Rng,
  has_maximums: Bool,
  most_stops: Int = 6,
) -> (Draft, Trip) {
  tour = trip_of(any_tour(edit rng, most_stops: most_stops))
  var drawn = any_stay_rules(edit rng)
  if has_maximums { drawn += any_maximums(edit rng, tour.itinerary, 160) }
  (beginning_with(drawn), tour)
}

// What a trip would come to if each of its stops in turn were the only one to be unmarked.
pub fn with_each_stop_unmarked(guidance: Draft, trip: Trip) -> List<Statement> {
  List.filled_by(trip.itinerary.legs.size - 1, stop => {
    assess(guidance, Trip { ..trip, itinerary: without_connection(trip.itinerary, stop) })
  })
}

// What a trip comes to without section 8, and without section 7 at each stop in turn.
fn alternatives(guidance: Draft, trip: Trip) -> List<(Section, Statement)> {
  others = guidance.clauses.filter(clause => clause.section() != :side_trips)
  [(Section.side_trips, assess(Draft { ..guidance, clauses: others }, trip))]
    + with_each_stop_unmarked(guidance, trip).map(it => (Section.connections, it))
}

fn cites(section: Section, guidance: Draft, ruling: Ruling) -> Bool {
  ruling.reasons.any(reason => {
    reason.paragraph is some(:clause(at)) and guidance.clauses[at].section() == section
  })
}

test "section 7 or 8 is cited wherever it refuses a night or changes a price" (seed: u64) {
  has_maximums = each(false, true)
  var rng = random.new(seed)
  (guidance, tour) = any_case_with_stays(edit rng, has_maximums)
  findings = findings_of(guidance, tour)
  (assessed, rulings) = (findings.statement, all_rulings(findings))
  for (section, alternative) in alternatives(guidance, tour) {
    for index, otherwise in alternative.lines {
      line = assessed.lines[index]
      if not otherwise.is_due() or line.verdict is :repeat(_) { continue }

      // A meal's cut can change because of another meal's price, and it's that one which cites.
      same_day = List
        .filled_by(rulings.size, at => at)
        .filter(at => assessed.lines[at].case.occasion.date == line.case.occasion.date)
      may_cite = if has_maximums { same_day } else { [index] }
      expect line.amount() == otherwise.amount()
        or may_cite.any(at => cites(section, guidance, rulings[at]))
    }
  }
}
