// Says which stay each meal and night is priced by. The code that finds it is proved against this,
// so nothing here may call that code.
import ./draft { Definitions }
import ./encounters { comes_round, records, sitting_of }
import ./itinerary { Itinerary }
import ./occasions { Occasion }
import ./stays { Basis }
import ./whereabouts { rates_at, stay_began }

// Whether an occasion has the city and the day that it would if each stop began a stay of its own.
pub spec fn is_stop_by_stop(
  definitions: Definitions,
  itinerary: Itinerary,
  occasion: Occasion,
  basis: Basis,
) -> Bool {
  sitting = sitting_of(definitions, occasion.item, occasion.date)
  any instant in itinerary.departs()..=itinerary.returns() {
    away = min(instant, itinerary.returns() - 1)
    stay_day = if stay_began(itinerary, away) is some(arrival) and arrival < sitting.date {
      sitting.date - arrival + 1
    } else {
      1
    }

    comes_round(itinerary, sitting, instant)
      and records(itinerary, occasion, sitting, instant)
      and basis.place == rates_at(itinerary, away)
      and basis.stay_day == stay_day
  }
}
