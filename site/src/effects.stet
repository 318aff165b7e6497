// What difference one clause makes to the sample trips.
import ./rules/clauses { Dollars }
import ./rules/draft { Draft }
import ./rules/statement { assess }
import ./rules/trip { Trip }

// `difference` is what all the trips come to with the clause, less what they do without it.
pub data Effect { trips_changed: Int, difference: Dollars }

// There's an effect for each clause, whether it's on or off, with the others as they are.
pub fn effects_of(guidance: Draft, trips: [Trip]) -> List<Effect> {
  totals = trips.map(trip => assess(guidance, trip).total)
  List.filled_by(guidance.clauses.size, index => {
    is_on = guidance.clauses[index].is_on
    var switched = guidance
    switched.clauses[index].is_on = not is_on
    differences = List.filled_by(trips.size, at => {
      other = assess(switched, trips[at]).total
      if is_on { totals[at] - other } else { other - totals[at] }
    })

    Effect { trips_changed: differences.count(it => it != 0), difference: differences.sum() }
  })
}
