// Says which stay each meal and night is priced by. The code that finds it is proved against this,
// so nothing here may call that code.
import ./clauses { Clause, Item }
import ./draft { Definitions }
import ./encounters { comes_round, is_real, records, sitting_of }
import ./itinerary { Itinerary }
import ./meaning { is_about }
import ./occasions { Occasion }
import ./stays { Basis, Stay }
import ./whereabouts { date_at, is_en_route, leg_at, rates_at, stay_began }

part proofs/stopovers

// Whether a clause says that a stop counts as travel for an item.
spec fn makes_travel(clause: Clause, itinerary: Itinerary, item: Item, stop: Int) -> Bool {
  legs = itinerary.legs
  0 <= stop < legs.size - 1
    and legs[stop].is_connection
    and clause.is_on
    and clause.rule is :connection(terms)
    and is_about(terms.scope, item)
    and (legs[stop + 1].departs - legs[stop].arrives) * 10 < terms.hours.units * 60
}

pub spec fn is_stay(clauses: [Clause], itinerary: Itinerary, item: Item, stop: Int) -> Bool {
  0 <= stop < itinerary.legs.size - 1
    and every clause in clauses { not makes_travel(clause, itinerary, item, stop) }
}

// Whether the clause at `index` is the first to say that a stop counts as travel.
pub spec fn is_travel_by(
  clauses: [Clause],
  itinerary: Itinerary,
  item: Item,
  stop: Int,
  index: Int,
) -> Bool {
  0 <= index < clauses.size
    and makes_travel(clauses[index], itinerary, item, stop)
    and every clause in clauses[..index] { not makes_travel(clause, itinerary, item, stop) }
}

// Whether `stop` is the next stay that's reached on or after a leg, or the last if there's none.
pub spec fn sets_rates(
  clauses: [Clause],
  itinerary: Itinerary,
  item: Item,
  leg: Int,
  stop: Int,
) -> Bool {
  is_stay(clauses, itinerary, item, stop) and every other in 0..itinerary.legs.size - 1 {
    if is_stay(clauses, itinerary, item, other) {
      if other >= leg { leg <= stop <= other } else { other <= stop }
    }
  }
}

// Whether `from` is the latest stay in the same city before `stop`.
pub spec fn is_last_visit(
  clauses: [Clause],
  itinerary: Itinerary,
  item: Item,
  from: Int,
  stop: Int,
) -> Bool {
  legs = itinerary.legs
  0 <= from < stop < legs.size
    and legs[from].to == legs[stop].to
    and is_stay(clauses, itinerary, item, from)
    and every other in from + 1..stop {
      not (legs[other].to == legs[stop].to and is_stay(clauses, itinerary, item, other))
    }
}

// Whether a clause says that the absence between two stops doesn't end a stay.
spec fn excuses(clause: Clause, itinerary: Itinerary, from: Int, stop: Int) -> Bool {
  legs = itinerary.legs
  0 <= from < stop < legs.size
    and clause.is_on
    and clause.rule is :side_trip(terms)
    and (legs[stop].arrives - legs[from + 1].departs) * 10 < terms.hours.units * 60
}

// The earlier stop whose stay is resumed at `stop`, if there is one.
pub spec fn resumed_from(clauses: [Clause], itinerary: Itinerary, item: Item, stop: Int) -> Int? {
  claim if result is some(from) { 0 <= from < stop }

  range_list(0, stop).first_where(from => {
    is_last_visit(clauses, itinerary, item, from, stop)
      and any clause in clauses { excuses(clause, itinerary, from, stop) }
  })
}

// Where the stay at `stop` began, back through any number of absences.
spec fn began_at(clauses: [Clause], itinerary: Itinerary, item: Item, stop: Int) -> Int {
  decreases max(0, stop)

  from = resumed_from(clauses, itinerary, item, stop) else return stop
  began_at(clauses, itinerary, item, from)
}

// Whether `stay` has the right day 1, and names the first clause that lets `stop` resume it.
pub spec fn is_right_stay(
  clauses: [Clause],
  itinerary: Itinerary,
  item: Item,
  stop: Int,
  stay: Stay,
) -> Bool {
  stay.first_stop == began_at(clauses, itinerary, item, stop)
    and 0 <= stay.first_stop <= stop < itinerary.legs.size
    and is_stay(clauses, itinerary, item, stay.first_stop)
    and itinerary.legs[stay.first_stop].to == itinerary.legs[stop].to
    and stay.since == date_at(itinerary, itinerary.legs[stay.first_stop].arrives)
    and stay.resumed?.from == resumed_from(clauses, itinerary, item, stop)
    and if stay.resumed is some(cited) {
      cited.clause < clauses.size
        and excuses(clauses[cited.clause], itinerary, cited.from, stop)
        and every clause in clauses[..cited.clause] {
          not excuses(clause, itinerary, cited.from, stop)
        }
    }
}

pub spec fn is_right_basis(
  clauses: [Clause],
  itinerary: Itinerary,
  occasion: Occasion,
  basis: Basis,
) -> Bool {
  (item, leg) = (occasion.item, occasion.leg)
  if not sets_rates(clauses, itinerary, item, leg, basis.stop) { return false }
  day_one = basis.stay.since
  is_on_the_way = leg < basis.stop or (leg == basis.stop and occasion.is_travelling)
  own = if leg >= itinerary.legs.size - 1 { itinerary.legs.size - 2 } else { leg }
  basis.place == itinerary.legs[basis.stop].to
    and is_right_stay(clauses, itinerary, item, basis.stop, basis.stay)
    and basis.stay_day
      == (if is_on_the_way or occasion.date < day_one { 1 } else { occasion.date - day_one + 1 })
    and if basis.connection is some(index) {
      is_travel_by(clauses, itinerary, item, own, index)
    } else {
      is_stay(clauses, itinerary, item, own)
    }
}

// This is about harm. A night is spent at a stay, in the city whose rate it gets. Whatever the
// item, its rates are those of some stay, and its days are counted from the arrival at one.
pub spec fn is_owed_to_a_stay(
  clauses: [Clause],
  itinerary: Itinerary,
  occasion: Occasion,
  basis: Basis,
) -> Bool {
  item = occasion.item
  (if item == :night {
    is_stay(clauses, itinerary, item, occasion.leg) and basis.place == occasion.clock
  })
    and any stop, leg in itinerary.legs {
      is_stay(clauses, itinerary, item, stop)
        and leg.to == basis.place
        and (basis.stay_day == 1
          or basis.stay_day == occasion.date - date_at(itinerary, leg.arrives) + 1)
    }
}

pub spec fn has_no_connection_or_side_trip(clauses: [Clause], itinerary: Itinerary) -> Bool {
  (every leg in itinerary.legs { not leg.is_connection })
    and every clause in clauses { not (clause.is_on and clause.rule is :side_trip(_)) }
}

// Whether an occasion has the city and the day that it would if each stop began a stay of its own.
pub spec fn is_stop_by_stop(
  definitions: Definitions,
  itinerary: Itinerary,
  occasion: Occasion,
  basis: Basis,
) -> Bool {
  sitting = sitting_of(definitions, occasion.item, occasion.date)
  any instant in itinerary.departs()..=itinerary.returns() {
    away = min(instant, itinerary.returns() - 1)
    stay_day = if stay_began(itinerary, away) is some(arrival) and arrival < sitting.date {
      sitting.date - arrival + 1
    } else {
      1
    }

    comes_round(itinerary, sitting, instant)
      and records(itinerary, occasion, sitting, instant)
      and basis.place == rates_at(itinerary, away)
      and basis.stay_day == stay_day
  }
}
