// Finds the stay that each meal and night is priced by, and which day of that stay it is. A
// connection may count as travel for some items and not others, so each item has its own stays.
import ./clauses { Clause, Item, covers }
import ./clock { date_of }
import ./itinerary { Itinerary }
import ./occasions { Occasion }
import ./places { Place }
import ./stopovers {
  is_last_visit, is_right_basis, is_right_stay, is_stay, is_travel_by, resumed_from,
}

pub data Basis {
  // The position of the stop whose rates apply, and its city.
  stop: Int,
  place: Place,
  stay: Stay,
  stay_day: Int,
  // The clause by which the occasion's own stop counts as travel, if it does.
  connection: Size?,
}

// A stay began at `first_stop`, on the date `since`.
pub data Stay { first_stop: Int, since: Int, resumed: Resumption? }

// By this clause, a stop carries on the stay that was left at the stop `from`.
pub data Resumption { from: Int, clause: Size }

// What a stop is, for one item.
type Stop = travel(clause: Size) | stay(Stay)

// Whether `stops` says the right things of the trip's first so many.
spec fn are_right(clauses: [Clause], itinerary: Itinerary, item: Item, stops: [Stop]) -> Bool {
  every position, stop in stops {
    match stop {
      :travel(clause) => is_travel_by(clauses, itinerary, item, position, clause)
      :stay(stay) => is_stay(clauses, itinerary, item, position)
        and is_right_stay(clauses, itinerary, item, position, stay)
    }
  }
}

// The stop that an occasion is at or on the way to, or the last one if it's on the leg home.
pub fn own_stop(itinerary: Itinerary, occasion: Occasion) -> Int {
  min(occasion.leg, itinerary.legs.size - 2)
}

pub fn travel_clause(clauses: [Clause], itinerary: Itinerary, item: Item, stop: Int) -> Size? {
  if not itinerary.legs[stop].is_connection { return none }
  clauses.find_where(
    clause => clause.is_on
      and clause.rule is :connection(terms)
      and covers(terms.scope, item)
      and itinerary.minutes_at(stop) < terms.minutes()
  )
}

fn side_trip_clause(clauses: [Clause], absence: Int) -> Size? {
  clauses.find_where(it => it.is_on and it.rule is :side_trip(terms) and absence < terms.minutes())
}

// The stay at the stop that comes after `earlier`.
fn stay_after(clauses: [Clause], itinerary: Itinerary, item: Item, earlier: [Stop]) -> Stay {
  proved require are_right(clauses, itinerary, item, earlier)
  proved require is_stay(clauses, itinerary, item, earlier.size)
  claim is_right_stay(clauses, itinerary, item, earlier.size, result)

  stop = earlier.size
  arrival = itinerary.legs[stop]
  for from in reverse 0..stop {
    :stay(left) = earlier[from] else continue
    if itinerary.legs[from].to != arrival.to { continue }
    prove is_last_visit(clauses, itinerary, item, from, stop)
    clause = side_trip_clause(clauses, itinerary.minutes_between(from, stop)) else break
    prove resumed_from(clauses, itinerary, item, stop) == from
    return Stay { ..left, resumed: Resumption { from, clause } }
  }

  Stay { first_stop: stop, since: date_of(arrival.to.reading_at(arrival.arrives)), resumed: none }
}

fn stops_for(clauses: [Clause], itinerary: Itinerary, item: Item) -> List<Stop> {
  claim result.size == itinerary.legs.size - 1 and are_right(clauses, itinerary, item, result)

  var stops = List<Stop>()
  for stop in 0..itinerary.legs.size - 1 {
    invariant stops.size == stop and are_right(clauses, itinerary, item, stops)

    if travel_clause(clauses, itinerary, item, stop) is some(clause) {
      stops.push(:travel(clause))
    } else {
      stops.push(:stay(stay_after(clauses, itinerary, item, stops)))
    }
  }

  stops
}

// Travel has the rates of the next stay, as day 1, and the way home is the end of the last stay.
fn basis_of(itinerary: Itinerary, stops: [Stop], occasion: Occasion) -> Basis {
  own = own_stop(itinerary, occasion)
  stop: Int = if stops[own..].find_where(it => it is :stay(_)) is some(ahead) {
    own + ahead
  } else {
    stops.find_last_where(it => it is :stay(_)) else panic("some stop is unmarked")
  }

  :stay(stay) = stops[stop] else panic("a stay was found there")
  has_arrived = stop < occasion.leg or (stop == occasion.leg and not occasion.is_travelling)
  Basis {
    stop,
    place: itinerary.legs[stop].to,
    stay,
    stay_day: if has_arrived { max(1, occasion.date - stay.since + 1) } else { 1 },
    connection: if stops[own] is :travel(clause) { some(clause) } else { none },
  }
}

pub fn bases_of(clauses: [Clause], itinerary: Itinerary, occasions: [Occasion]) -> List<Basis> {
  claim result.size == occasions.size
  claim every index, basis in result { is_right_basis(clauses, itinerary, occasions[index], basis) }

  stops = Item.all.map(item => stops_for(clauses, itinerary, item))
  occasions.map(occasion => basis_of(itinerary, stops[Int(occasion.item)], occasion))
}
