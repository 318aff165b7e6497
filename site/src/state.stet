// The workspace, which is saved in the browser, its history, and which part of it is showing.
import storage
import extra/undo { History }
import widgets/toasts
import ./workspace { Workspace, sample_workspace }

pub table Tab | label: Str {
  one_trip    | "Trip by trip"
  all_trips   | "Compare all"
}

// If another browser tab saves, an undo here would erase its work.
live store =
  storage.slot("travel-allowances", sample_workspace, on.outside_change: @history.clear())

var history = History<Workspace>.new(max_steps: 200)
var opened_id: Int? = none
pub var tab = Tab.one_trip

// A narrow screen has room for the draft or the trips, but not both.
pub var is_drafting = false

pub live saved = @store.value
pub live is_unreadable = @store.is_unreadable
pub live guidance = @saved.draft
pub live trips = @saved.trips
pub live open_trip = @trips.first_where(trip => trip.id == @opened_id) else @trips.first()
pub live can_undo = @history.can_undo()
pub live can_redo = @history.can_redo()

pub fn open(trip_id: Int) {
  @opened_id = trip_id
  @tab = :one_trip
}

pub fn show_tab(chosen: Tab) { @tab = chosen }

pub fn show_draft(is_shown: Bool) { @is_drafting = is_shown }

// A tab that the browser has frozen misses what the others save meanwhile.
pub fn catch_up() { @store.read_again() }

// Catches up, and says so if what's on the screen was out of date.
fn was_behind() -> Bool {
  shown = copy @saved
  catch_up()
  if @saved == shown { return false }
  toasts.show(
    "Another tab had changed this work. It’s up to date now, so try that again.",
    kind: :warning,
  )
  true
}

// Makes a change as one step that can be undone. Returns false, and makes none, if it was chosen
// from a screen that was out of date.
pub fn change(make_change: fn(edit Workspace)) -> ignorable Bool {
  if was_behind() { return false }
  var changed = copy @saved
  @history.change(edit changed, make_change)
  @store.set(changed)
  true
}

pub fn step_back() {
  if was_behind() { return }
  var earlier = copy @saved
  if @history.undo(edit earlier) { @store.set(earlier) }
}

pub fn step_forward() {
  if was_behind() { return }
  var later = copy @saved
  if @history.redo(edit later) { @store.set(later) }
}
