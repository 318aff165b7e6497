// Shows that without connections or side trips, each stop is a stay of its own.
part of stopovers

proof fn rates_follow_the_leg(itinerary: Itinerary, instant: Int) {
  require itinerary.departs() <= instant < itinerary.returns()

  spec leg = leg_at(itinerary, instant)
  spec stop = min(leg, itinerary.legs.size - 2)
  claim 0 <= stop
  claim rates_at(itinerary, instant) == itinerary.legs[stop].to
  claim if leg == stop and is_en_route(itinerary, instant) {
    stay_began(itinerary, instant) is none
  } else {
    stay_began(itinerary, instant) == date_at(itinerary, itinerary.legs[stop].arrives)
  }
}

pub proof fn goes_stop_by_stop(
  definitions: Definitions,
  clauses: [Clause],
  itinerary: Itinerary,
  occasion: Occasion,
  basis: Basis,
) {
  require is_real(definitions, itinerary, occasion)
  require is_right_basis(clauses, itinerary, occasion, basis)
  claim if has_no_connection_or_side_trip(clauses, itinerary) {
    is_stop_by_stop(definitions, itinerary, occasion, basis)
  }

  if not has_no_connection_or_side_trip(clauses, itinerary) { return }

  prove basis.stay.first_stop == basis.stop
  prove every instant in itinerary.departs()..itinerary.returns() {
    if leg_at(itinerary, instant) == occasion.leg {
      rates_at(itinerary, instant) == basis.place
        and if occasion.leg == basis.stop and is_en_route(itinerary, instant) {
          stay_began(itinerary, instant) is none
        } else {
          stay_began(itinerary, instant) == basis.stay.since
        }
    }
  } by {
    rates_follow_the_leg(itinerary, instant)
  }
}
