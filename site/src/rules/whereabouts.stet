// Says where the traveller is at any one instant, straight from the legs. The calendar's claims are
// stated in these terms, so nothing here may call the calendar.
import ./itinerary { Itinerary, Leg }
import ./places { Place }

spec fn leg_under_way(itinerary: Itinerary, instant: Int) -> Leg? {
  itinerary.legs.first_where(leg => leg.departs <= instant < leg.arrives)
}

spec fn latest_arrival(itinerary: Itinerary, instant: Int) -> Leg? {
  itinerary.legs.last_where(leg => leg.arrives <= instant)
}

// The position of the latest leg to have left.
pub spec fn leg_at(itinerary: Itinerary, instant: Int) -> Int {
  itinerary.legs.find_last_where(leg => leg.departs <= instant) else 0
}

pub spec fn stops_in(itinerary: Itinerary, place: Place) -> Bool {
  place != itinerary.home and any leg in itinerary.legs { leg.to == place }
}

pub spec fn is_en_route(itinerary: Itinerary, instant: Int) -> Bool {
  leg_under_way(itinerary, instant) is not none
}

// The traveller's clock is that of the place where they last arrived, or of home until then.
pub spec fn clock_at(itinerary: Itinerary, instant: Int) -> Place {
  latest_arrival(itinerary, instant)?.to else itinerary.home
}

pub spec fn offset_at(itinerary: Itinerary, instant: Int) -> Int {
  clock_at(itinerary, instant).era_at(instant).offset
}

// What the traveller's clock shows.
pub spec fn shown_at(itinerary: Itinerary, instant: Int) -> Int {
  instant + offset_at(itinerary, instant)
}

// Whether `after` has as many legs as `before`, and each leaves and arrives `days` later by the
// traveller's clock, as its ticket would say.
pub spec fn is_moved_by(before: Itinerary, after: Itinerary, days: Int) -> Bool {
  before.legs.size == after.legs.size and every index, leg in before.legs {
    date_at(after, after.legs[index].departs) == date_at(before, leg.departs) + days
      and date_at(after, after.legs[index].arrives) == date_at(before, leg.arrives) + days
  }
}

pub spec fn date_at(itinerary: Itinerary, instant: Int) -> Int {
  shown_at(itinerary, instant).floor_div(1440)
}

// Whose rates apply if each stop is a stay of its own, as it is with no connections or side trips.
// A leg then has its destination's, and the way home has the last stop's. The general rule is
// `is_right_basis` in stopovers.stet.
pub spec fn rates_at(itinerary: Itinerary, instant: Int) -> Place {
  if leg_under_way(itinerary, instant) is some(leg) and leg.to != itinerary.home { return leg.to }
  clock_at(itinerary, instant)
}

// The local date on which the present stay began, again only with no connections or side trips.
// Each stop then starts afresh, and the way there isn't part of it, but the way home is part of the
// last.
pub spec fn stay_began(itinerary: Itinerary, instant: Int) -> Int? {
  if leg_under_way(itinerary, instant) is some(leg) and leg.to != itinerary.home { return none }
  arrival = try latest_arrival(itinerary, instant)
  shown_at(itinerary, arrival.arrives).floor_div(1440)
}

// For how many real minutes, from the departure up to `until`, the traveller's clock shows `date`.
pub spec fn minutes_showing(itinerary: Itinerary, date: Int, until: Int) -> Int {
  range_list(itinerary.departs(), until)
    .count(instant => shown_at(itinerary, instant).floor_div(1440) == date)
}
