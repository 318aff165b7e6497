// A connection that counts as travel starts no stay, and carries none on. That can change an amount
// weeks afterwards, and this finds where it does, so that a reason can say so.
import ./rules/draft { Draft }
import ./rules/itinerary { Itinerary }
import ./rules/judging { Line }
import ./rules/maximums { apply_maximums }
import ./rules/occasions { Occasion }
import ./rules/pricing { Facts, governing, price_of }
import ./rules/statement { assess }
import ./rules/stays { bases_of, own_stop, travel_clause }
import ./rules/trip { Trip }

// If `stop` alone were unmarked, `occasion` would be on `stay_day`, and so it or a later meal of
// its date would pay another amount. It's `clause` that counts that stop as travel.
pub data Recount { occasion: Occasion, stay_day: Int, stop: Int, clause: Size }

// `lines` is all of the trip's.
pub fn recounts_of(draft: Draft, trip: Trip, lines: [Line]) -> List<Recount> {
  var recounts = List<Recount>()
  for stop, leg in trip.itinerary.legs {
    if leg.is_connection { recounts += recounts_by(draft, trip, lines, stop) }
  }

  recounts
}

fn recounts_by(draft: Draft, trip: Trip, lines: [Line], stop: Int) -> List<Recount> {
  var unmarked = trip
  unmarked.itinerary.legs[stop].is_connection = false
  new_days = days_changed(draft, unmarked.itinerary, lines)

  // Most connections change no price, and so needn't have the whole trip assessed again.
  if not new_days.any((index, stay_day) => is_repriced(draft, lines[index], stay_day)) { return [] }
  otherwise = assess(draft, unmarked).lines
  changed = amounts_changed_by_day(draft, lines, otherwise)

  // These meals keep their day, and would be left more or less of a maximum by an earlier one.
  knocked_on = changed.keys()
    .filter(index => not new_days.has(index))
    .map(index => lines[index].case.occasion)
    .filter(occasion => occasion.item != :night)
  var recounts = List<Recount>()
  for index, stay_day in new_days {
    occasion = lines[index].case.occasion
    if own_stop(trip.itinerary, occasion) <= stop or not otherwise[index].is_due() { continue }
    knocks_on = is_repriced(draft, lines[index], stay_day)
      and knocked_on.any(it => it.date == occasion.date and Int(it.item) > Int(occasion.item))
    if not changed.has(index) and not knocks_on { continue }
    clause = travel_clause(draft.clauses, trip.itinerary, occasion.item, stop)
      else panic("unmarking a stay changes no day")
    recounts.push(Recount { occasion, stay_day, stop, clause })
  }

  recounts
}

// The day that `unmarked` gives each line that's due, by its position, where that's another.
fn days_changed(draft: Draft, unmarked: Itinerary, lines: [Line]) -> Map<Int, Int> {
  var days = Map<Int, Int>()
  for index, basis in bases_of(draft.clauses, unmarked, lines.map(line => line.case.occasion)) {
    if lines[index].is_due() and basis.stay_day != lines[index].case.basis.stay_day {
      days[index] = basis.stay_day
    }
  }

  days
}

// Whether a line would have another clause on long stays, if it were on `stay_day`.
fn is_repriced(draft: Draft, line: Line, stay_day: Int) -> Bool {
  :due(price) = line.verdict else return false
  governing(draft.clauses, :long_stays, Facts { ..line.case.facts(), stay_day })
    != price.after_stay.clause
}

// The positions at which `otherwise` pays another amount because of its days. Unmarking can give a
// meal another city's rates too, so it's also priced on the days that `lines` has.
fn amounts_changed_by_day(draft: Draft, lines: [Line], otherwise: [Line]) -> Set<Int> {
  var uncut = otherwise.list()
  for index, line in otherwise {
    if not line.is_due() { continue }
    facts = Facts { ..line.case.facts(), stay_day: lines[index].case.basis.stay_day }
    uncut[index].verdict = :due(price_of(draft.clauses, facts))
  }

  var changed = Set<Int>()
  for index, on_old_day in apply_maximums(draft.clauses, uncut) {
    amount = otherwise[index].amount()
    if amount != lines[index].amount() and amount != on_old_day.amount() { changed.add(index) }
  }

  changed
}
