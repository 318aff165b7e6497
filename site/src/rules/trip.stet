// A sample trip: an itinerary, and what the traveller was given along the way.
import json { Json }
import ./calendar
import ./clauses { Item }
import ./draft { Definitions }
import ./encounters { has_night }
import ./itinerary { Itinerary }
import ./occasions { occasions_in }
import ./places { Place }
import ./whereabouts { is_moved_by, stops_in }

// Says that a meal or night was provided. A night's tick has a place, since two nights can share a
// date. One from an older save may have none, and is then for whichever nights its date has.
pub data Tick { date: Int, item: Item, place: Place? = none }

pub fn Tick.includes(self, other: Tick) -> Bool {
  @date == other.date and @item == other.item and (@place is none or @place == other.place)
}

pub data Trip { key id: Int, name: Text, itinerary: Itinerary, provided: List<Tick> = [] }
pub Trip is Json

pub fn Trip.is_ticked(self, tick: Tick) -> Bool { @provided.any(it => it.includes(tick)) }

pub fn Trip.set_provided(edit self, tick: Tick, is_provided: Bool) {
  claim @is_ticked(tick) == is_provided
  claim every other: Tick {
    other.includes(tick) or @provided.has(other) == (old @provided).has(other)
  }

  @provided.retain(other => not other.includes(tick))
  if is_provided { @provided.push(tick) }
}

// Whether `place` is the one city that's new to the trip and has a night on `date`.
spec fn is_only_new_night(
  definitions: Definitions,
  before: Itinerary,
  after: Itinerary,
  date: Int,
  place: Place,
) -> Bool {
  every city: Place {
    (has_night(definitions, after, date, city) and not stops_in(before, city)) == (city == place)
  }
}

// The date and city of each night that `after` has in a city where `before` doesn't stop.
fn new_nights(definitions: Definitions, before: Itinerary, after: Itinerary) -> List<(Int, Place)> {
  claim every date: Int {
    every city: Place {
      result.has((date, city))
        == (has_night(definitions, after, date, city) and not stops_in(before, city))
    }
  }

  occasions_in(definitions, after, calendar.cut(after))
    .filter(it => it.item == :night and not before.has_stop(it.clock))
    .map(night => (night.date, night.clock))
}

fn only_city_on(nights: [(Int, Place)], date: Int) -> Place? {
  claim every place: Place {
    (result == place) == every city: Place { nights.has((date, city)) == (city == place) }
  }

  (_, place) = try nights.first_where(night => night.0 == date)
  if nights.all(night => night.0 != date or night.1 == place) { place } else { none }
}

// Ticks move with the whole trip. If the edit takes a ticked night's city out of the trip, the tick
// goes to a city that's new to it, so long as exactly one of those has a night on its date.
// Otherwise it keeps its own city.
pub fn Trip.reroute(edit self, definitions: Definitions, itinerary: Itinerary) {
  claim @provided.size == (old @provided).size
  claim @itinerary == itinerary and @id == old @id and @name == old @name
  claim every index, tick in old @provided { @provided[index].item == tick.item }

  // When the whole trip moves, each tick stays on the same day of it. Otherwise it keeps its date.
  claim every days: Int {
    if is_moved_by(old @itinerary, itinerary, days) {
      every index, tick in old @provided { @provided[index].date == tick.date + days }
    }
  }

  claim every index, tick in old @provided {
    @provided[index].date == tick.date
      or is_moved_by(old @itinerary, itinerary, @provided[index].date - tick.date)
  }

  // No edit makes one tick cost nights in two cities, which only a tick with no city can.
  claim every index, tick in old @provided {
    (@provided[index].place is none) == (tick.place is none)
  }

  // A tick changes city just when the edit takes its own out of the trip, and brings in one other
  // for that night.
  claim every index, tick in old @provided {
    every place: Place {
      if tick.place is some(own) and place != own {
        (@provided[index].place == place)
          == (stops_in(old @itinerary, own)
            and not stops_in(itinerary, own)
            and is_only_new_night(
              definitions,
              old @itinerary,
              itinerary,
              @provided[index].date,
              place,
            ))
      }
    }
  }

  before = replace(edit @itinerary, itinerary)
  days = before.days_moved_to(itinerary)
  nights = new_nights(definitions, before, itinerary)
  for edit tick in @provided {
    tick.date += days
    if tick.place is some(own) and before.has_stop(own) and not itinerary.has_stop(own) {
      tick.place = only_city_on(nights, tick.date) else own
    }
  }
}
