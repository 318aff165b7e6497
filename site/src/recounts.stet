// A connection that counts as travel starts no stay for a later stop in its city to resume. That
// can change an amount weeks afterwards, and this finds where it does, so that a reason can say so.
import ./rules/draft { Draft }
import ./rules/itinerary { Itinerary }
import ./rules/judging { Line }
import ./rules/pricing { Facts, price_of }
import ./rules/stays { bases_of, travel_clause }

// An item on `date` would be on `stay_day`, and pay another amount, if `clause` didn't count `stop`
// as travel.
pub data Recount { date: Int, stay_day: Int, stop: Int, clause: Size }

pub fn recounts_of(draft: Draft, itinerary: Itinerary, lines: [Line]) -> List<Recount> {
  if not itinerary.legs.any(leg => leg.is_connection) { return [] }
  others = draft.clauses.filter(clause => clause.section() != :connections)
  otherwise = bases_of(others, itinerary, lines.map(line => line.case.occasion))
  var found = List<Recount>()
  for index, line in lines {
    (occasion, basis, stay_day) = (line.case.occasion, line.case.basis, otherwise[index].stay_day)
    if not line.is_due() or stay_day == basis.stay_day { continue }
    stop = itinerary.legs[..basis.stay.first_stop].find_last_where(leg => leg.to == basis.place)
      else continue
    clause = travel_clause(draft.clauses, itinerary, occasion.item, stop) else continue
    if price_of(others, Facts { ..line.case.facts(), stay_day }).amount() != line.amount() {
      found.push(Recount { date: occasion.date, stay_day, stop, clause })
    }
  }

  found
}
