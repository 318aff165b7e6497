// A connection that counts as travel starts no stay, and carries none on. That can change an amount
// weeks afterwards, and this finds where it does, so that a reason can say so.
import ./rules/clauses { Amount }
import ./rules/draft { Draft }
import ./rules/itinerary { Itinerary }
import ./rules/judging { Line }
import ./rules/maximums { apply_maximums }
import ./rules/occasions { Occasion }
import ./rules/pricing { Facts, governing, price_of }
import ./rules/statement { assess }
import ./rules/stays { bases_of, own_stop, travel_clause }
import ./rules/trip { Trip }

// If `stop` alone were unmarked, `occasion` would be on `stay_day`, and so it or a later meal of
// its date would pay another amount. It's `clause` that counts that stop as travel.
pub data Recount { occasion: Occasion, stay_day: Int, stop: Int, clause: Size }

// `lines` is all of the trip's.
pub fn recounts_of(draft: Draft, trip: Trip, lines: [Line]) -> List<Recount> {
  var recounts = List<Recount>()
  for stop, leg in trip.itinerary.legs {
    if leg.is_connection { recounts += recounts_by(draft, trip, lines, stop) }
  }

  recounts
}

// A meal or night cites an earlier connection just where unmarking that one alone would change its
// day of the stay, and so its amount or a later meal's.
fn recounts_by(draft: Draft, trip: Trip, lines: [Line], stop: Int) -> List<Recount> {
  var unmarked = trip
  unmarked.itinerary.legs[stop].is_connection = false

  // A day only changes an amount through a long stay's share. Most connections change none, and so
  // needn't have the whole trip assessed again.
  dates = dates_of_changed_shares(draft, unmarked.itinerary, lines)
  if dates.is_empty() { return [] }
  actual = lines_on(dates, lines)
  supposed = lines_on(dates, assess(draft, unmarked).lines)

  var recounts = List<Recount>()
  for _, same_date in contrasts_by_date(draft, actual, supposed) {
    for it in same_date {
      if stop < own_stop(trip.itinerary, it.occasion())
          and it.changes_day()
          and (it.changes_amount() or it.changes_later_meal(draft, same_date)) {
        clause = travel_clause(draft.clauses, trip.itinerary, it.occasion().item, stop)
          else panic("unmarking a stay changes no day")
        stay_day = stay_day_of(it.supposed)
        recounts.push(Recount { occasion: it.occasion(), stay_day, stop, clause })
      }
    }
  }

  recounts
}

// A meal or night as it is, and as it would be if one connection were a stay. Unmarking can give it
// another city's rates too, and `by_rates_alone` is what it would pay if no day changed with them.
data Contrast { actual: read Line, supposed: read Line, by_rates_alone: Amount }

fn Contrast.occasion(self) -> read Occasion { @actual.case.occasion }

fn Contrast.changes_day(self) -> Bool {
  @actual.is_due() and @supposed.is_due() and stay_day_of(@supposed) != stay_day_of(@actual)
}

// A change that comes only from another city's rates doesn't count.
fn Contrast.changes_amount(self) -> Bool {
  @supposed.amount() != @actual.amount() and @supposed.amount() != @by_rates_alone
}

// Whether its new share would leave more or less of a maximum to a later meal. One whose own day
// would change cites the connection itself.
fn Contrast.changes_later_meal(self, draft: Draft, same_date: [Contrast]) -> Bool {
  changes_share(draft, @actual, stay_day_of(@supposed)) and same_date.any(other => {
    item = other.occasion().item
    is_later_meal = item != :night and Int(item) > Int(@occasion().item)
    is_later_meal and other.changes_amount() and not other.changes_day()
  })
}

// Unmarking a stop changes no occasion, so each has the same position in both lists.
fn contrasts_by_date(draft: Draft, actual: [Line], supposed: [Line]) -> Map<Int, List<Contrast>> {
  var by_date = Map<Int, List<Contrast>>()
  for index, line in priced_on_actual_days(draft, actual, supposed) {
    by_date.get_or_insert(line.case.occasion.date, []).push(Contrast {
      actual: actual[index],
      supposed: supposed[index],
      by_rates_alone: line.amount(),
    })
  }

  by_date
}

fn priced_on_actual_days(draft: Draft, actual: [Line], supposed: [Line]) -> List<Line> {
  var uncut = supposed.list()
  for index, line in supposed {
    if not line.is_due() { continue }
    facts = Facts { ..line.case.facts(), stay_day: stay_day_of(actual[index]) }
    uncut[index].verdict = :due(price_of(draft.clauses, facts))
  }

  apply_maximums(draft.clauses, uncut)
}

fn dates_of_changed_shares(draft: Draft, unmarked: Itinerary, lines: [Line]) -> Set<Int> {
  var dates = Set<Int>()
  for index, basis in bases_of(draft.clauses, unmarked, lines.map(line => line.case.occasion)) {
    line = lines[index]
    if changes_share(draft, line, basis.stay_day) { dates.add(line.case.occasion.date) }
  }

  dates
}

fn lines_on(dates: Set<Int>, lines: [Line]) -> List<Line> {
  lines.filter(line => dates.has(line.case.occasion.date))
}

// Whether a line would have another clause on long stays, if it were on `stay_day`.
fn changes_share(draft: Draft, line: Line, stay_day: Int) -> Bool {
  :due(price) = line.verdict else return false
  stay_day != stay_day_of(line)
    and governing(draft.clauses, :long_stays, Facts { ..line.case.facts(), stay_day })
      != price.after_stay.clause
}

fn stay_day_of(line: Line) -> Int { line.case.basis.stay_day }
