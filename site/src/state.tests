import json
import test_tabs { BrowserTab, css, open_tab }

with test_tabs

const key = "travel-allowances"

fn trip_names(page: BrowserTab) -> List<Text> { page.texts(css(".tile-name")) }

test "a trip that's saved from an editor left open doesn't replace another tab's new trip" {
  (first, second) = (open_tab("/"), open_tab("/"))
  first.click("Edit trip")
  first.type("Name", "Mine")
  second.click("Delete trip")
  second.click("New trip")
  second.type("Name", "Theirs")
  second.click("Save trip")
  first.click("Save trip")
  expect trip_names(second)[5..] == ["Theirs", "Mine"]
  expect first.texts(css(".trip h2")) == ["Mine"]
}

test "a tab that slept through another's changes catches up, and doesn't save over them" {
  page = open_tab("/")
  var theirs = sample_workspace
  theirs.draft.title = "Theirs"
  page.store(:local, key, json.encode(theirs), is_heard: false)
  page.click("Apply 2.1")
  expect page.value("Title of the draft") == "Theirs" and page.is_checked("Apply 2.1")
  expect page.is_visible(
    "Another tab had changed this work. It’s up to date now, so try that again."
  )
  page.click("Apply 2.1")
  page.reload()
  expect page.value("Title of the draft") == "Theirs" and not page.is_checked("Apply 2.1")
}
