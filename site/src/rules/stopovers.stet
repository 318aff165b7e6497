// Says which stay each meal and night is priced by. The code that finds it is proved against this,
// so nothing here may call that code.
import ./clauses { Clause, Item }
import ./draft { Definitions }
import ./encounters { comes_round, records, sitting_of }
import ./itinerary { Itinerary }
import ./meaning { is_about }
import ./occasions { Occasion }
import ./stays { Basis }
import ./whereabouts { date_at, rates_at, stay_began }

// Whether a clause says that a stop counts as travel for an item.
spec fn makes_travel(clause: Clause, itinerary: Itinerary, item: Item, stop: Int) -> Bool {
  legs = itinerary.legs
  0 <= stop < legs.size - 1
    and legs[stop].is_connection
    and clause.is_on
    and clause.rule is :connection(terms)
    and is_about(terms.scope, item)
    and (legs[stop + 1].departs - legs[stop].arrives) * 10 < terms.hours.units * 60
}

pub spec fn is_stay(clauses: [Clause], itinerary: Itinerary, item: Item, stop: Int) -> Bool {
  0 <= stop < itinerary.legs.size - 1
    and every clause in clauses { not makes_travel(clause, itinerary, item, stop) }
}

// Whether the clause at `index` is the first to say that a stop counts as travel.
pub spec fn is_travel_by(clauses: [Clause], itinerary: Itinerary, item: Item, stop: Int, index: Int) -> Bool {
  0 <= index < clauses.size
    and makes_travel(clauses[index], itinerary, item, stop)
    and every clause in clauses[..index] { not makes_travel(clause, itinerary, item, stop) }
}

// Whether `stop` is the next stay that's reached on or after a leg, or the last if there's none.
pub spec fn sets_rates(clauses: [Clause], itinerary: Itinerary, item: Item, leg: Int, stop: Int) -> Bool {
  is_stay(clauses, itinerary, item, stop) and every other in 0..itinerary.legs.size - 1 {
    if is_stay(clauses, itinerary, item, other) {
      if other >= leg { leg <= stop <= other } else { other <= stop }
    }
  }
}

pub spec fn is_right_basis(clauses: [Clause], itinerary: Itinerary, occasion: Occasion, basis: Basis) -> Bool {
  (item, leg) = (occasion.item, occasion.leg)
  if not sets_rates(clauses, itinerary, item, leg, basis.stop) { return false }
  day_one = date_at(itinerary, itinerary.legs[basis.stop].arrives)
  is_on_the_way = leg < basis.stop or (leg == basis.stop and occasion.is_travelling)
  own = if leg >= itinerary.legs.size - 1 { itinerary.legs.size - 2 } else { leg }
  basis.place == itinerary.legs[basis.stop].to
    and basis.stay_day == (if is_on_the_way or occasion.date < day_one { 1 } else { occasion.date - day_one + 1 })
    and if basis.connection is some(index) {
      is_travel_by(clauses, itinerary, item, own, index)
    } else {
      is_stay(clauses, itinerary, item, own)
    }
}

// Whether an occasion has the city and the day that it would if each stop began a stay of its own.
pub spec fn is_stop_by_stop(
  definitions: Definitions,
  itinerary: Itinerary,
  occasion: Occasion,
  basis: Basis,
) -> Bool {
  sitting = sitting_of(definitions, occasion.item, occasion.date)
  any instant in itinerary.departs()..=itinerary.returns() {
    away = min(instant, itinerary.returns() - 1)
    stay_day = if stay_began(itinerary, away) is some(arrival) and arrival < sitting.date {
      sitting.date - arrival + 1
    } else {
      1
    }

    comes_round(itinerary, sitting, instant)
      and records(itinerary, occasion, sitting, instant)
      and basis.place == rates_at(itinerary, away)
      and basis.stay_day == stay_day
  }
}
