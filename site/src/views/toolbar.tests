import json
import test_tabs { css, open_tab }
import ./browsing { numbers, open_file, open_old_samples, send_to_colleague, show_trip, totals }
import ../workspace { sample_workspace }

with test_tabs

test "changes to the draft and to a trip are undone and redone in turn" {
  tab = open_tab("/")
  expect tab.is_disabled("Undo") and tab.is_disabled("Redo")
  tab.click("Delete 2.1")
  tab.click("Night provided on Mon 8 Feb")
  expect totals(tab)[0] == "$465.00"
  tab.click("Undo")
  expect totals(tab)[0] == "$705.00" and not tab.is_checked("Night provided on Mon 8 Feb")
  tab.press("control+z")
  expect totals(tab)[0] == "$680.00" and tab.is_disabled("Undo")
  expect tab.value("Time in 2.1") == "07:00"
  tab.click("Redo")
  expect totals(tab)[0] == "$705.00"
}

test "two tabs build on each other's changes, and can't undo them" {
  (first, second) = (open_tab("/"), open_tab("/"))
  first.click("Apply 2.1")
  second.click("Apply 2.4")
  expect totals(first)[0] == "$762.00" and totals(second)[0] == "$762.00"
  expect first.is_disabled("Undo")
}

test "a saved copy opens in another browser" {
  tab = open_tab("/")
  tab.click("Apply 2.1")
  other = send_to_colleague(tab)
  expect totals(other)[0] == "$705.00"
  other.click("Undo")
  expect totals(other)[0] == "$680.00"
}

test "work that was saved before connections has none, and its sections 7 and 8 are empty" {
  tab = open_old_samples()
  tab.reload()
  expect numbers(tab).ends_with("6.2 7 8 9")
  expect totals(tab) == ["$680.00", "$28.00", "$82.00", "$910.00", "$1,024.00", "$15,849.00"]
  show_trip(tab, "Across the date line")
  expect tab.count(css(".connection")) == 0
}

test "a file that isn't a copy, or breaks a rule, changes nothing" {
  sample = json.encode(sample_workspace)
  tab = open_tab("/")
  for index, contents in [
    "hello",
    sample.replace(`"id":2`, `"id":1`),
    sample.replace(`"percent":75`, `"percent":175`),
    sample.replace(`"home":"ottawa"`, `"home":"paris"`),
    sample.replace(`"is_connection":false},`, `"is_connection":true},`),
  ] {
    open_file(tab, "{index}.json", contents)
    expect tab.is_visible("{index}.json isn’t a copy that this page saved, so nothing was changed.")
  }

  expect tab.is_disabled("Undo")
}

test "going back to the samples asks first" {
  tab = open_tab("/")
  tab.click("Apply 2.1")
  for (answer, total) in [("Cancel", "$705.00"), ("Replace them", "$680.00")] {
    tab.click("More")
    tab.click("Go back to the samples")
    tab.click(answer)
    expect totals(tab)[0] == total
  }
}

test "saved work that can't be read is reported" {
  tab = open_tab("/")
  expect tab.count(css(".alert")) == 0
  tab.store(:local, "travel-allowances", "\{")
  tab.reload()
  expect tab.texts(css(".alert"))
    == ["What was saved in this browser couldn’t be read, so these are the samples."]
}
