// Compares what's said of an earlier connection with really unmarking it. views/recounts.tests has
// the cases that were worked out by hand.
import random
import ./findings { findings_of }
import ./reasons { Ruling, all_rulings, any_case_with_stays, with_each_stop_unmarked }
import ./rules/places { Place }
import ./rules/statement { Statement }
import ./rules/ticks { tick_for }
import ./words { duration }

// The city and the length of a connection, and the day that it's said to make a meal or night.
fn supposing(itinerary: Itinerary, stop: Int, stay_day: Int) -> Text {
  (city, lasts) = (itinerary.legs[stop].to.label, duration(itinerary.minutes_at(stop)))
  "The connection in {city} lasts {lasts}: {stay_day}."
}

fn supposed_by(ruling: Ruling) -> List<Text> {
  ruling.reasons.filter_map(reason => {
    (cause, effect) = reason.text.cut_text(" If it were a stay, this would be day ")
    "{cause.cut(',').0}: {try effect}"
  })
}

fn long_stay_of(line: Line) -> Size? {
  :due(price) = line.verdict else return none
  price.after_stay.clause
}

fn cities_on(assessed: Statement, date: Int) -> List<Place> {
  assessed.lines_on(date).map(line => line.case.basis.place)
}

fn expect_true_of_unmarking(seed: u64, has_maximums: Bool) {
  var rng = random.new(seed)
  (guidance, unticked) = any_case_with_stays(edit rng, has_maximums, most_stops: 12)
  ticks = assess(guidance, unticked).lines.map(it => tick_for(it.case.occasion))
  tour = Trip { ..unticked, provided: ticks.filter(_ => rng.below(5) == 0) }
  findings = findings_of(guidance, tour)
  assessed = findings.statement
  unmarked = with_each_stop_unmarked(guidance, tour)
  for index, ruling in all_rulings(findings) {
    line = assessed.lines[index]
    (occasion, basis) = (line.case.occasion, line.case.basis)
    var may_say = List<Text>(), must_say = List<Text>()
    for stop in 0..own_stop(tour.itinerary, occasion) {
      then = unmarked[stop].lines[index]
      if not line.is_due() or not then.is_due() or then.case.basis.stay_day == basis.stay_day {
        continue
      }

      // A meal can change a later one's amount by leaving it more or less of a maximum.
      is_repriced = long_stay_of(then) != long_stay_of(line)
      others = unmarked[stop].lines_on(occasion.date).map(it => it.amount())
      knocks_on = has_maximums
        and is_repriced
        and occasion.item is :breakfast | :lunch
        and others != assessed.lines_on(occasion.date).map(it => it.amount())
      is_changed = then.amount() != line.amount()
      text = supposing(tour.itinerary, stop, then.case.basis.stay_day)
      if (is_changed and (is_repriced or has_maximums)) or knocks_on { may_say.push(text) }

      // Under a maximum, the change may be all due to another city's rates for one of the meals.
      is_relocated = has_maximums
        and cities_on(unmarked[stop], occasion.date) != cities_on(assessed, occasion.date)
      if is_changed and is_repriced and not is_relocated { must_say.push(text) }
    }

    supposed = supposed_by(ruling)
    expect supposed.filter(text => not may_say.has(text)) == []
    expect must_say.filter(text => not supposed.has(text)) == []
  }
}

test "what's said of an earlier connection is what happens when it alone is unmarked" (
  seed: u64,
  has_maximums: Bool,
) {
  set_time_limit(120s)
  expect_true_of_unmarking(seed, has_maximums)
}

// This tour crosses the date line on its way home, so a provided dinner follows that date's night.
test "a meal doesn't cite a connection for the night that it would earn" {
  expect_true_of_unmarking(1287001410490641101, false)
}
