// What becomes of a night's tick when an edit takes its city out of the trip.
import test_tabs { BrowserTab }
import ./browsing { nights, notices, open_journey, open_with, ruled, set_leg, ticked, total }
import ../rules/journeys { day, journey, trip_of }
import ../rules/trip { Tick, Trip }

with test_tabs

// Thursday night is slept in Tokyo, and again in Honolulu.
const pacific = journey(:ottawa, [
  ("2025-06-02T08:00", :tokyo, "2025-06-03T11:00"),
  ("2025-06-06T09:00", :honolulu, "2025-06-05T21:30"),
  ("2025-06-06T15:00", :ottawa, "2025-06-07T08:00"),
])

// Only Tokyo's was provided.
fn open_pacific() -> BrowserTab {
  tab = open_journey(pacific)
  tab.click(night_in("Tokyo"))
  expect total(tab) == "$1,555.00"
  tab
}

fn night_in(city: Str) -> Text { "Night provided in {city} on Thu 5 Jun" }

fn change_stop(tab: BrowserTab, leg: Int, city: Str) {
  tab.click("Edit trip")
  tab.type("Leg {leg} destination", city)
  tab.click("Save trip")
}

test "a night's tick follows its stop to another city, and leaves the date's other night alone" {
  tab = open_pacific()
  change_stop(tab, 1, "Beijing")
  expect ticked(tab) == [night_in("Beijing")] and notices(tab).is_empty()
  expect nights(tab, "Thu 5 Jun") == ["$0.00", "$260.00"] and total(tab) == "$1,555.00"
  tab.click(night_in("Honolulu"))
  expect total(tab) == "$1,295.00"
  tab.click(night_in("Honolulu"))
  expect ticked(tab) == [night_in("Beijing")] and total(tab) == "$1,555.00"
  change_stop(tab, 1, "Tokyo")
  expect ticked(tab) == [night_in("Tokyo")] and total(tab) == "$1,555.00"
}

fn remove_tokyo(tab: BrowserTab) {
  tab.click("Edit trip")
  tab.click("Remove the stop after Leg 1")
  set_leg(tab, 1, leaves: "2025-06-05 15:00")
  tab.click("Save trip")
}

test "a night's tick is named as lost when its stop is removed, and Undo brings both back" {
  tab = open_pacific()
  remove_tokyo(tab)
  expect ticked(tab).is_empty() and nights(tab, "Thu 5 Jun") == ["$260.00"]
  expect notices(tab)[0].contains("No longer counting: night in Tokyo on Thu 5 Jun. ")
  expect total(tab) == "$525.00"
  tab.click("Undo")
  expect ticked(tab) == [night_in("Tokyo")] and total(tab) == "$1,555.00"
}

test "a tick that was lost with its city waits for that city, whatever else is new" {
  tab = open_pacific()
  remove_tokyo(tab)
  change_stop(tab, 1, "Vancouver")
  expect ticked(tab).is_empty() and nights(tab, "Thu 5 Jun") == ["$240.00"]
}

test "a tick is lost if two cities that are new to the trip have a night on its date" {
  tab = open_pacific()
  tab.click("Edit trip")
  tab.type("Leg 1 destination", "Beijing")
  tab.type("Leg 2 destination", "Vancouver")
  tab.click("Save trip")
  expect ticked(tab).is_empty() and nights(tab, "Thu 5 Jun") == ["$260.00", "$240.00"]
  expect notices(tab)[0].contains("No longer counting: night in Tokyo on Thu 5 Jun. ")
}

test "when the whole trip moves too, a tick looks for a new city on its new date" {
  tab = open_pacific()
  tab.click("Edit trip")
  tab.type("Leg 1 destination", "Beijing")
  set_leg(tab, 1, leaves: "2025-06-09", arrives: "2025-06-10")
  set_leg(tab, 2, leaves: "2025-06-13", arrives: "2025-06-12")
  set_leg(tab, 3, leaves: "2025-06-13", arrives: "2025-06-14")
  tab.click("Save trip")
  expect ticked(tab) == ["Night provided in Beijing on Thu 12 Jun"] and total(tab) == "$1,555.00"
  expect notices(tab) == ["Saved “Trip”. Its ticks moved 7 days later with it."]
}

test "a tick that was saved with no city still has none after an edit" {
  provided = [Tick { date: day("2025-06-05"), item: :night }]
  tab = open_with(trip_of(pacific, provided: provided))
  change_stop(tab, 1, "Beijing")
  expect ticked(tab) == [night_in("Beijing"), night_in("Honolulu")] and total(tab) == "$1,295.00"
}

test "a night's tick doesn't move while the trip still stops in its city on another date" {
  tab = open_journey(journey(:ottawa, [
    ("2025-06-02T08:00", :toronto, "2025-06-02T09:00"),
    ("2025-06-03T08:00", :montreal, "2025-06-03T09:15"),
    ("2025-06-04T08:00", :toronto, "2025-06-04T09:15"),
    ("2025-06-05T08:00", :ottawa, "2025-06-05T09:00"),
  ]))
  tab.click("Night provided on Wed 4 Jun")
  expect total(tab) == "$710.00"
  change_stop(tab, 3, "Québec")
  expect ticked(tab).is_empty() and ruled(tab, "Wed 4 Jun", :night)[0] == "$190.00"
  expect notices(tab)[0].contains("No longer counting: night in Toronto on Wed 4 Jun. ")
  expect total(tab) == "$900.00"
}
