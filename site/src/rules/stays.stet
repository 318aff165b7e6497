// Finds the stay that each meal and night is priced by, and which day of that stay it is.
import ./clock { date_of }
import ./itinerary { Itinerary }
import ./occasions { Occasion }
import ./places { Place }

pub data Basis { place: Place, stay_day: Int }

// A leg has its destination's rates, as day 1, and the way home is the end of the last stay.
fn basis_of(itinerary: Itinerary, occasion: Occasion) -> Basis {
  stop = min(occasion.leg, itinerary.legs.size - 2)
  arrival = itinerary.legs[stop]
  since = date_of(arrival.to.reading_at(arrival.arrives))
  has_arrived = stop < occasion.leg or not occasion.is_travelling
  Basis {
    place: arrival.to,
    stay_day: if has_arrived { max(1, occasion.date - since + 1) } else { 1 },
  }
}

pub fn bases_of(itinerary: Itinerary, occasions: [Occasion]) -> List<Basis> {
  occasions.map(occasion => basis_of(itinerary, occasion))
}
