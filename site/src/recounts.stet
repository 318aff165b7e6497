// A connection that counts as travel starts no stay for a later stop in its city to resume. That
// can change an amount weeks afterwards, and this finds where it does, so that a reason can say so.
import ./rules/draft { Draft }
import ./rules/itinerary { Itinerary }
import ./rules/judging { Line }
import ./rules/maximums { apply_maximums }
import ./rules/occasions { Occasion }
import ./rules/pricing { Facts, price_of }
import ./rules/stays { bases_of, travel_clause }

// `occasion` would be on `stay_day`, and it or its date's other meals would pay another amount, if
// `clause` didn't count `stop` as travel.
pub data Recount { occasion: Occasion, stay_day: Int, stop: Int, clause: Size }

// `lines` has all of each date's lines, since its meals may share a maximum.
pub fn recounts_of(draft: Draft, itinerary: Itinerary, lines: [Line]) -> List<Recount> {
  if not itinerary.legs.any(leg => leg.is_connection) { return [] }
  others = draft.clauses.filter(clause => clause.section() != :connections)
  otherwise = bases_of(others, itinerary, lines.map(line => line.case.occasion))
  var found = Map<Int, Recount>()
  for index, line in lines {
    (occasion, basis, stay_day) = (line.case.occasion, line.case.basis, otherwise[index].stay_day)
    if not line.is_due() or stay_day == basis.stay_day { continue }
    stop = itinerary.legs[..basis.stay.first_stop].find_last_where(leg => leg.to == basis.place)
      else continue
    clause = travel_clause(draft.clauses, itinerary, occasion.item, stop) else continue
    found[index] = Recount { occasion, stay_day, stop, clause }
  }

  if found.is_empty() { return [] }
  recounted = repriced(draft, lines, found)

  // On these dates, a meal that has no recount to cite would be left more or less of the maximum.
  var knocked_on = Set<Int>()
  for index, line in lines {
    if not found.has(index) and recounted[index].amount() != line.amount() {
      knocked_on.add(line.case.occasion.date)
    }
  }

  found.retain((index, recount) => {
    recounted[index].amount() != lines[index].amount() or knocked_on.has(recount.occasion.date)
  })

  found.values()
}

// What the lines would pay, with a recount for those at some positions.
fn repriced(draft: Draft, lines: [Line], recounts: Map<Int, Recount>) -> List<Line> {
  var uncut = lines.list()
  for index, line in lines {
    if not line.is_due() { continue }
    stay_day = recounts.get(index)?.stay_day else line.case.basis.stay_day
    uncut[index].verdict = :due(price_of(draft.clauses, Facts { ..line.case.facts(), stay_day }))
  }

  apply_maximums(draft.clauses, uncut)
}
