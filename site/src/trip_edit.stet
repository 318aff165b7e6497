// What saving the trip editor does to the workspace's trips.
import ./rules/itinerary { Itinerary }
import ./rules/trip { Trip }
import ./workspace { Workspace }

// `after` is the trip to save, and `before` is the same trip without the edit. If the edit
// `has_clashed` with another tab's change, they have a new id, so that both tabs' trips are kept.
pub data TripEdit { before: Trip, after: Trip, has_clashed: Bool = false }

// `as_opened` is the trip as it was when the editor opened, or none for a new one.
pub fn plan_edit(work: Workspace, as_opened: Trip?, name: Str, itinerary: Itinerary) -> TripEdit {
  opened = as_opened else {
    added = Trip { id: work.unused_id(), name, itinerary }
    return TripEdit { before: added, after: added }
  }

  current: read Trip? = work.trips.first_where(trip => differs_only_in_ticks(trip, opened))
  before = current else Trip { ..opened, id: work.unused_id() }
  var after = Trip { ..before, name }
  after.reroute(work.draft.definitions, itinerary)
  TripEdit { before, after, has_clashed: current is none }
}

// The editor doesn't show ticks, so another tab's ticks don't clash with an edit, and are kept.
fn differs_only_in_ticks(a: Trip, b: Trip) -> Bool {
  a.id == b.id and a.name == b.name and a.itinerary == b.itinerary
}
