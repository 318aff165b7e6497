// A sample trip: an itinerary, and what the traveller was given along the way.
import json { Json }
import ./clauses { Item }
import ./itinerary { Itinerary }

pub data Mark { date: Int, item: Item }

pub data Trip { key id: Int, name: Text, itinerary: Itinerary, provided: List<Mark> = [] }
pub Trip is Json

pub fn Trip.set_provided(edit self, mark: Mark, is_provided: Bool) {
  claim @provided.has(mark) == is_provided
  claim every other: Mark {
    other == mark or @provided.has(other) == (old @provided).has(other)
  }

  @provided.retain(other => other != mark)
  if is_provided { @provided.push(mark) }
}
