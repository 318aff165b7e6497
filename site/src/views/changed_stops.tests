// What becomes of a night's tick when an edit takes its city out of the trip.
import test_tabs { BrowserTab }
import ./browsing { notices, open_journey, ruled, ticked, total }
import ../rules/journeys { journey }

with test_tabs

// Thursday night is slept in Tokyo, and again in Honolulu. Only Tokyo's was provided.
fn open_pacific() -> BrowserTab {
  tab = open_journey(journey(:ottawa, [
    ("2025-06-02T08:00", :tokyo, "2025-06-03T11:00"),
    ("2025-06-06T09:00", :honolulu, "2025-06-05T21:30"),
    ("2025-06-06T15:00", :ottawa, "2025-06-07T08:00"),
  ]))
  tab.click(night_in("Tokyo"))
  expect total(tab) == "$1,555.00"
  tab
}

fn night_in(city: Str) -> Text { "Night provided in {city} on Thu 5 Jun" }

fn change_stop(tab: BrowserTab, leg: Int, city: Str) {
  tab.click("Edit trip")
  tab.type("Leg {leg} destination", city)
  tab.click("Save trip")
}

fn thursday_nights(tab: BrowserTab) -> List<Text> {
  ruled(tab, "Thu 5 Jun", :night).filter(text => text.starts_with("$"))
}

test "a night's tick follows its stop to another city, and leaves the date's other night alone" {
  tab = open_pacific()
  change_stop(tab, 1, "Beijing")
  expect ticked(tab) == [night_in("Beijing")] and notices(tab).is_empty()
  expect thursday_nights(tab) == ["$0.00", "$260.00"] and total(tab) == "$1,555.00"
  tab.click(night_in("Honolulu"))
  expect total(tab) == "$1,295.00"
  tab.click(night_in("Honolulu"))
  expect ticked(tab) == [night_in("Beijing")] and total(tab) == "$1,555.00"
  change_stop(tab, 1, "Tokyo")
  expect ticked(tab) == [night_in("Tokyo")] and total(tab) == "$1,555.00"
}

fn remove_tokyo(tab: BrowserTab) {
  tab.click("Edit trip")
  tab.click("Remove the stop after Leg 1")
  tab.type("Leg 1 departure date", "2025-06-05")
  tab.type("Leg 1 departure time", "15:00")
  tab.click("Save trip")
}

test "a night's tick is named as lost when its stop is removed, and Undo brings both back" {
  tab = open_pacific()
  remove_tokyo(tab)
  expect ticked(tab).is_empty() and thursday_nights(tab) == ["$260.00"]
  expect notices(tab)[0].contains("No longer counting: night in Tokyo on Thu 5 Jun. ")
  expect total(tab) == "$525.00"
  tab.click("Undo")
  expect ticked(tab) == [night_in("Tokyo")] and total(tab) == "$1,555.00"
}
