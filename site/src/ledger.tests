import random
import ./findings { findings_of }
import ./reasons { rulings_on }
import ./rules/clauses { Item }
import ./rules/cliffs { sweep_both_ends }
import ./rules/draft { Draft }
import ./rules/journeys { any_journey, day, journey, trip_of }
import ./rules/trip { Tick }
import ./samples { sample_draft }

test "for any journey, every item has a reason, and the amounts that are shown add up" (
  seed: u64,
  should_fold: Bool,
) {
  set_time_limit(120s)
  var rng = random.new(seed)
  sample = trip_of(any_journey(edit rng))
  findings = findings_of(sample_draft, sample)
  entries = ledger_of(findings, sweep_both_ends(sample_draft, sample), should_fold)
  expect entries.sum(entry => entry.day.amount + entry.folded_amount()) == findings.statement.total
  for day in findings.statement.days {
    cells = Item.all.map(item => rulings_on(findings, day.date, item))
    expect cells.all(rulings => rulings.size > 0 and rulings.all(it => it.reasons.size > 0))
    expect cells.sum(rulings => rulings.sum(it => it.amount)) == day.amount
  }
}

// With no clauses every day comes to nothing, so it's never the amount that tells days apart.
test "a day isn't folded away if its length, its place or what was provided is different" {
  itinerary = journey(:ottawa, [
    ("2027-03-01T07:00", :toronto, "2027-03-01T08:00"),
    ("2027-03-20T15:00", :montreal, "2027-03-20T16:00"),
    ("2027-03-25T15:00", :ottawa, "2027-03-25T16:00"),
  ])
  provided = [Tick { date: day("2027-03-06"), item: :lunch }]
  findings = findings_of(Draft { title: "", clauses: [] }, trip_of(itinerary, provided: provided))
  shown = ledger_of(findings, [], true).map(entry => entry.day.date - day("2027-03-01") + 1)
  expect shown == [1, 2, 6, 7, 14, 15, 20, 21, 25]
}
