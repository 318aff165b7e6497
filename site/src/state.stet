// The workspace, which is saved in the browser, and which of its trips is open.
import storage
import ./workspace { Workspace, sample_workspace }

live store = storage.slot("travel-allowances", sample_workspace)
var opened_id: Int? = none

// A narrow screen has room for the draft or the trips, but not both.
pub var is_drafting = false

pub live guidance = @store.value.draft
pub live trips = @store.value.trips
pub live open_trip = @trips.first_where(trip => trip.id == @opened_id) else @trips.first()

pub fn open(trip_id: Int) { @opened_id = trip_id }

pub fn show_draft(is_shown: Bool) { @is_drafting = is_shown }

pub fn change(make_change: fn(edit Workspace)) {
  var changed = copy @store.value
  make_change(edit changed)
  @store.set(changed)
}
