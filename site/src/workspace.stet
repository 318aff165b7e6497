// All that the page saves.
import json { Json }
import ./rules/draft { Draft }
import ./rules/trip { Trip }
import ./samples { sample_draft, sample_trips }

// The baseline is an earlier version of the draft, which changes are measured against.
pub data Workspace { draft: Draft, baseline: Draft, trips: List<Trip> }
  where Set.of(trips.map(trip => trip.id)).size == trips.size

pub Workspace is Json

pub const sample_workspace = Workspace {
  draft: sample_draft,
  baseline: sample_draft,
  trips: sample_trips,
}

// Does nothing if the trip has been deleted.
pub fn Workspace.change_trip(edit self, id: Int, make_change: fn(edit Trip)) {
  if edit @trips.first_where(trip => trip.id == id) is some(trip) { make_change(edit trip) }
}

pub fn Workspace.unused_id(self) -> Int {
  var id = 1
  while @trips.any(trip => trip.id == id) { id += 1 }
  id
}

// Replaces the trip that has this one's id, or adds it.
pub fn Workspace.put_trip(edit self, trip: Trip) {
  if @trips.find_where(other => other.id == trip.id) is some(index) {
    @trips[index] = trip
  } else {
    @trips.push(trip)
  }
}
