// All that the page saves.
import json { Json }
import ./rules/draft { Draft }
import ./rules/trip { Trip }
import ./samples { sample_draft, sample_trips }

pub data Workspace { draft: Draft, trips: List<Trip> }
  where Set.of(trips.map(trip => trip.id)).size == trips.size

pub Workspace is Json

pub const sample_workspace = Workspace { draft: sample_draft, trips: sample_trips }

// Does nothing if the trip has been deleted.
pub fn Workspace.change_trip(edit self, id: Int, make_change: fn(edit Trip)) {
  if edit @trips.first_where(trip => trip.id == id) is some(trip) { make_change(edit trip) }
}
