// A sample trip: an itinerary, and what the traveller was given along the way.
import json { Json }
import ./clauses { Item }
import ./itinerary { Itinerary }
import ./places { Place }
import ./whereabouts { is_moved_by, stops_in }

// A night's mark has a place, since two nights can share a date. One that has none is for whichever
// nights its date has.
pub data Mark { date: Int, item: Item, place: Place? = none }

pub fn Mark.includes(self, other: Mark) -> Bool {
  @date == other.date and @item == other.item and (@place is none or @place == other.place)
}

pub data Trip { key id: Int, name: Text, itinerary: Itinerary, provided: List<Mark> = [] }
pub Trip is Json

pub fn Trip.is_ticked(self, mark: Mark) -> Bool { @provided.any(it => it.includes(mark)) }

pub fn Trip.set_provided(edit self, mark: Mark, is_provided: Bool) {
  claim @is_ticked(mark) == is_provided
  claim every other: Mark {
    other.includes(mark) or @provided.has(other) == (old @provided).has(other)
  }

  @provided.retain(other => not other.includes(mark))
  if is_provided { @provided.push(mark) }
}

// Ticks move with the whole trip, and a night that was provided stays so if its stop is changed to
// another city.
pub fn Trip.reroute(edit self, itinerary: Itinerary) {
  claim @provided.size == (old @provided).size
  claim @itinerary == itinerary and @id == old @id and @name == old @name
  claim every index, mark in old @provided { @provided[index].item == mark.item }

  // When the whole trip moves, each tick stays on the same day of it. Otherwise it keeps its date.
  claim every days: Int {
    if is_moved_by(old @itinerary, itinerary, days) {
      every index, mark in old @provided { @provided[index].date == mark.date + days }
    }
  }

  claim every index, mark in old @provided {
    @provided[index].date == mark.date
      or is_moved_by(old @itinerary, itinerary, @provided[index].date - mark.date)
  }

  // No edit makes one tick cost nights in two cities, which only a tick with no city can.
  claim every index, mark in old @provided {
    (@provided[index].place is none) == (mark.place is none)
  }

  // A night's tick keeps its city for as long as the trip stops there, and no longer.
  claim every index, mark in old @provided {
    is_stop = mark.place is some(place) and stops_in(itinerary, place)
    @provided[index].place == if is_stop { mark.place } else { none }
  }

  days = @itinerary.days_moved_to(itinerary)
  @itinerary = itinerary
  outbound = itinerary.legs[..itinerary.legs.size - 1]
  for edit mark in @provided {
    mark.date += days
    if not outbound.any(leg => leg.to == mark.place) { mark.place = none }
  }
}
