import random
import ./reasons { rulings_on }
import ./rules/clauses { Item }
import ./rules/cliffs { sweep_both_ends }
import ./rules/journeys { any_journey }
import ./rules/statement { assess }
import ./rules/trip { Trip }
import ./samples { sample_draft }

test "for any journey, every item has a reason, and the amounts that are shown add up" (
  seed: u64,
  should_fold: Bool,
) {
  set_time_limit(120s)
  var rng = random.new(seed)
  sample = Trip { id: 1, name: "", itinerary: any_journey(edit rng) }
  assessed = assess(sample_draft, sample)
  entries = ledger_of(assessed, sweep_both_ends(sample_draft, sample), should_fold)
  expect entries.sum(entry => entry.day.amount + entry.folded_amount()) == assessed.total
  for day in assessed.days {
    cells =
      Item.all.map(item => rulings_on(sample_draft, sample.itinerary, assessed, day.date, item))
    expect cells.all(rulings => rulings.size > 0 and rulings.all(it => it.reasons.size > 0))
    expect cells.sum(rulings => rulings.sum(it => it.amount)) == day.amount
  }
}
