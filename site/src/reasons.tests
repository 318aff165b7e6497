import ./rules/clauses { Clause }
import ./rules/journeys { day }
import ./rules/statement { assess }
import ./rules/trip { Trip }
import ./samples { sample_draft, sample_trips }

fn said(trip: Trip, date: Str, item: Item, guidance: Draft = sample_draft) -> List<Text> {
  rulings = rulings_on(guidance, trip.itinerary, assess(guidance, trip), day("2027-{date}"), item)
  rulings
    .flat_map(it => it.reasons)
    .map(it => "{it.text} {it.paragraph?.number(guidance) else "-"}")
}

fn without(numbers: [Str]) -> Draft {
  var guidance = sample_draft
  for index, clause in sample_draft.clauses {
    is_on = not numbers.has(Paragraph.clause(index).number(sample_draft))
    guidance.clauses[index] = Clause { ..clause, is_on }
  }

  guidance
}

test "a refusal gives the traveller's figure beside the clause's" {
  expect said(sample_trips[0], "02-08", :breakfast) == ["Left at 07:10, not before 07:00. 2.1"]
  expect said(sample_trips[0], "02-10", :dinner) == ["Back at 18:45, not after 19:00. 2.4"]
  expect said(sample_trips[2], "03-13", :night)
    == ["Away 11 h 40 min on the whole trip, short of 12 h. 3.2"]
}

test "a payment gives each step that it went through" {
  expect said(sample_trips[0], "02-10", :breakfast)
    == ["In Vancouver, at the provincial rate of $25.00. 4.2", "Provided, so 20% is paid. 6.2"]
  expect said(sample_trips[5], "06-02", :dinner) == [
    "In Iqaluit, at the territorial rate of $96.00. 4.3",
    "Day 31 of the stay, so 75% is paid. 5.1",
  ]
}

test "a meal or a night that never comes up has a reason too" {
  expect said(sample_trips[3], "04-12", :lunch) == ["Over at 14:00, before the trip. 1.1"]
  expect said(sample_trips[3], "04-12", :night)
    == ["Not at a destination between 01:00 and 05:00. 1.2"]
  expect said(sample_trips[1], "02-16", :dinner) == ["Begins at 17:00, after the trip. 1.1"]
  expect said(sample_trips[1], "02-16", :night) == ["Home for the night. 1.2"]
}

test "a repeat says which meal it repeats" {
  expect said(sample_trips[4], "02-24", :lunch)
    == ["The same lunch as on Tue 23 Feb, only 6 h apart. 1.3"]
  expect said(sample_trips[4], "02-26", :breakfast) == [
    "In Sydney, at the general rate of $35.00. 4.1",
    "Comes round again on Vancouver time, and is counted once. 1.3",
  ]
}

test "what the draft leaves unsaid is pointed out" {
  expect said(sample_trips[3], "04-14", :lunch, guidance: without(["4.1"]))
    == ["No clause gives a rate for Brussels. -"]
  expect said(sample_trips[0], "02-09", :lunch, guidance: without(["6.1"]))[1]
    == "Provided, but no clause says what follows. -"
}
