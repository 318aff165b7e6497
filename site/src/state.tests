import json
import test_tabs { BrowserTab, css, open_tab }
import ./rules/trip { Trip }
import ./views/browsing { totals }

with test_tabs

const key = "travel-allowances"

fn trip_names(page: BrowserTab) -> List<Text> { page.texts(css(".tile-name")) }

test "a trip that's saved from an editor left open doesn't replace another tab's new trip" {
  (first, second) = (open_tab("/"), open_tab("/"))
  first.click("Edit trip")
  first.type("Name", "Mine")
  second.click("Delete trip")
  second.click("New trip")
  second.type("Name", "Theirs")
  second.click("Save trip")
  first.click("Save trip")
  expect trip_names(second)[5..] == ["Theirs", "Mine"]
  expect first.texts(css(".trip h2")) == ["Mine"]
  expect first.is_visible("Another tab had changed that trip, so yours is saved as a new one.")
}

test "a tab that slept through another's changes catches up, and doesn't save over them" {
  page = open_tab("/")
  var theirs = sample_workspace
  theirs.draft.title = "Theirs"
  page.store(:local, key, json.encode(theirs), is_heard: false)
  page.click("Apply 2.1")
  expect page.value("Title of the draft") == "Theirs" and page.is_checked("Apply 2.1")
  expect page.is_visible(
    "Another tab had changed this work. It’s up to date now, so try that again."
  )
  page.click("Apply 2.1")
  page.reload()
  expect page.value("Title of the draft") == "Theirs" and not page.is_checked("Apply 2.1")
}

// The other tab has put a trip of its own in the first one's place, under the same id.
fn save_from_elsewhere(page: BrowserTab, is_heard: Bool) -> Workspace {
  var theirs = sample_workspace
  theirs.draft.title = "Theirs"
  _ = theirs.draft.clauses.remove(0)
  theirs.trips[0] = Trip { ..theirs.trips[3], id: theirs.trips[0].id, name: "Theirs" }
  page.store(:local, key, json.encode(theirs), is_heard: is_heard)
  theirs
}

fn expect_kept(page: BrowserTab, theirs: Workspace) {
  stored = json.decode<Workspace>(page.stored(:local, key) else "")
  expect stored.draft == theirs.draft and stored.baseline == theirs.baseline
  expect theirs.trips.all(trip => stored.trips.has(trip))
}

// Each is a way to change what's saved, as the clicks that lead up to it and the one that does it.
const ways_to_save: List<List<Text>> = [
  ["Apply 2.1"],
  ["Delete 6.2"],
  ["Add a clause to Long stays"],
  ["Dinner provided on Mon 8 Feb"],
  ["Duplicate trip"],
  ["Delete trip"],
  ["Try it for Mon 8 Feb", "Keep these times"],
  ["Apply 2.1", "Undo"],
  ["Apply 2.1", "Undo", "Redo"],
  ["Apply 2.1", "Compare all", "Make this draft the baseline"],
  ["More", "Go back to the samples", "Replace them"],
  ["New trip", "Save trip"],
  ["Edit trip", "Save trip"],
]

test "no way of saving loses work that the tab hasn't heard of" {
  set_time_limit(120s)
  page = open_tab("/")
  clicks = ways_to_save[each(0..ways_to_save.size)]
  for label in clicks[..clicks.size - 1] { page.click(label) }
  theirs = save_from_elsewhere(page, false)
  page.click(clicks[clicks.size - 1])
  expect_kept(page, theirs)
}

test "saving from an editor that was open while another tab changed the work loses none of it" {
  set_time_limit(120s)
  page = open_tab("/")
  page.click(each("New trip", "Edit trip"))
  page.type("Name", "Mine")
  theirs = save_from_elsewhere(page, each(true, false))
  page.click("Save trip")
  expect_kept(page, theirs)
  expect trip_names(page)[6..] == ["Mine"]
}

test "changes that can't be saved still build on each other" {
  page = open_tab("/")
  page.click("Apply 2.2")
  page.set_storage_full(true)
  page.click("Apply 2.1")
  page.click("Apply 2.4")
  expect totals(page)[0] == "$762.00"
}

test "work can go on from the samples when what was saved can't be read" {
  page = open_tab("/")
  page.store(:local, key, "\{")
  page.reload()
  page.click("Apply 2.1")
  page.reload()
  expect totals(page)[0] == "$705.00"
}
