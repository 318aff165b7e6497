import test_tabs { BrowserTab, css, open_tab }
import ./browsing {
  connection_box, open_journey, open_sample, send_to_colleague, set_leg, total, totals,
}
import ../rules/journeys { to_rankin_inlet, with_connections }

with test_tabs

fn problems(tab: BrowserTab) -> List<Text> { tab.texts(css("dialog .alert")) }

test "a new trip with two stops is priced at each" {
  tab = open_tab("/")
  tab.click("New trip")
  tab.type("Home", "Halifax")
  tab.type("Leg 1 destination", "St. John’s")
  set_leg(tab, 1, leaves: "2027-09-13 6:30", arrives: "2027-09-13 8:30")
  tab.click("Add a stop")
  tab.type("Leg 2 destination", "Iqaluit")
  set_leg(tab, 2, leaves: "2027-09-14 10:30", arrives: "2027-09-14 13:00")
  set_leg(tab, 3, leaves: "2027-09-15 9", arrives: "2027-09-15 14")
  expect tab.texts(css(".takes")) == ["takes 1 h 30 min", "takes 4 h", "takes 4 h"]
  tab.click("Save trip")
  expect tab.texts(css(".trip h2")) == ["Trip to St. John’s"]

  // 25 + 28 + 57 + 190, then 25 + 40 + 96 + 300, then 32 + 40.
  expect tab.texts(css(".day-amount")) == ["$300.00", "$461.00", "$72.00"]
  expect tab.texts(css(".totals dd"))[3] == "55 h 30 min"
}

test "editing a trip keeps what was provided, and ends a trial" {
  tab = open_tab("/")
  tab.click("Try it for Mon 8 Feb")
  tab.click("Edit trip")
  expect tab.value("Leg 1 departure time") == "07:10"
  tab.type("Name", " Summit ")
  tab.type("Leg 2 arrival time", "19:30")
  tab.click("Save trip")
  expect tab.texts(css(".tile"))[0] == "Summit $737.00" and tab.count(css(".tile")) == 6
  expect tab.texts(css(".marker")) == ["07:10", "19:30"]
}

test "a mistake is explained and nothing is saved, and Cancel forgets it" {
  tab = open_tab("/")
  tab.click("Edit trip")
  tab.type("Leg 2 arrival time", "14:05")
  expect problems(tab).is_empty()
  tab.click("Save trip")
  expect problems(tab)
    == ["Leg 2 has to arrive after it leaves, allowing for the time zones. Check its dates."]
  set_leg(tab, 2, arrives: "2027-03-14 02:30")
  expect problems(tab) == ["The clocks in Ottawa skip 02:30 on Sun 14 Mar 2027."]
  set_leg(tab, 2, arrives: "2029-03-14 12:00")
  expect problems(tab) == ["A trip can last up to 366 days."]
  tab.type("Leg 2 departure date", "2027-02-07")
  expect problems(tab) == ["Leg 2 leaves before leg 1 has arrived."]
  tab.type("Home", "Vancouver")
  expect problems(tab) == ["Leg 1 starts and ends in Vancouver."]
  tab.click("Cancel")
  expect tab.is_disabled("Undo")
  tab.click("Edit trip")
  expect tab.value("Leg 2 arrival time") == "18:45" and problems(tab).is_empty()
}

test "a trip that goes home partway isn't saved, and the editor says why" {
  tab = open_sample("Across the date line")
  tab.click("Edit trip")
  tab.type("Leg 2 destination", "Ottawa")
  tab.click("Save trip")
  expect problems(tab) == ["Leg 2 goes home, which ends a trip. Make the rest another trip."]
  tab.click("Cancel")
  expect total(tab) == "$1,060.00" and tab.is_disabled("Undo")
}

test "a time that happens twice asks which is meant" {
  tab = open_tab("/")
  tab.click("New trip")
  set_leg(tab, 1, leaves: "2027-11-06 12:00", arrives: "2027-11-06 13:00")
  set_leg(tab, 2, leaves: "2027-11-07 00:30", arrives: "2027-11-07 01:30")
  expect tab.texts(css(".takes"))[1] == "takes 1 h"
  tab.click("After the clocks go back")
  tab.click("Save trip")
  expect tab.texts(css(".totals dd"))[3] == "14 h 30 min"
}

test "a stop can be removed from the middle" {
  tab = open_sample("Across the date line")
  tab.click("Edit trip")
  tab.click("Remove the stop after Leg 1")
  tab.click("Save trip")
  expect tab.texts(css(".route li"))[0] == "Mon 22 Feb 2027 Ottawa 18:00 to Sydney 08:45 on Wed"
  expect tab.count(css(".route li")) == 3
}

test "a duplicate is a trip of its own, and the last trip can be deleted and brought back" {
  tab = open_tab("/")
  tab.click("Duplicate trip")
  tab.click("Night provided on Mon 8 Feb")
  expect tab.texts(css(".tile"))[6] == "Conference in Vancouver (copy) $440.00"
  expect totals(tab)[0] == "$680.00"
  for _ in 0..7 { tab.click("Delete trip") }
  expect tab.is_visible("There are no trips. Add one to see what the draft pays for it.")
  tab.click("Undo")
  expect tab.texts(css(".trip h2")) == ["Five weeks in Iqaluit"]
}

test "a year that's mistyped as far in the future is explained, and can be put right" {
  tab = open_tab("/")
  tab.click("Edit trip")
  tab.type("Leg 1 departure date", "2207-02-08")
  tab.click("Save trip")
  expect problems(tab) == ["Leg 1’s departure has to be in the years 2020 to 2059."]
  tab.type("Leg 1 departure date", "2027-02-07")
  tab.click("Save trip")
  expect tab.texts(css(".day h4"))[0] == "Sun 7 Feb"
}

// Whether each stop of the open trip is marked, as the editor shows it.
fn saved_connections(tab: BrowserTab) -> List<Bool> {
  tab.click("Edit trip")
  boxes =
    List.filled_by(tab.count(css(".leg")) - 1, stop => tab.is_checked(connection_box(stop + 1)))
  tab.click("Cancel")
  boxes
}

test "a trip with every stop marked isn't saved, and the editor says why" {
  tab = open_sample("A day in Montréal")
  tab.click("Edit trip")
  expect not tab.is_visible(connection_box(2))
  tab.click(connection_box(1))
  tab.click("Save trip")
  expect problems(tab)
    == ["Every stop is marked as a connection. A trip needs at least one that isn’t."]
  tab.click("Cancel")
  expect tab.is_disabled("Undo")
}

test "a stop stays marked as a connection as others are removed and added" {
  tab = open_journey(to_rankin_inlet)
  tab.click("Edit trip")
  tab.click("Remove the stop after Leg 1")
  tab.click("Save trip")
  expect saved_connections(tab) == [true, false, true]
  tab.click("Edit trip")
  tab.click("Add a stop")
  tab.type("Leg 4 destination", "Toronto")
  tab.type("Leg 4 arrival time", "09:00")
  tab.type("Leg 5 departure time", "09:30")
  tab.click("Save trip")
  expect saved_connections(tab) == [true, false, true, false]
}

test "connections are kept through Undo, a duplicate, a reload and a file" {
  tab = open_journey(to_rankin_inlet)
  tab.click("Edit trip")
  tab.click(connection_box(2))
  tab.click(connection_box(3))
  tab.click("Save trip")
  expect saved_connections(tab) == [true, false, true, true]
  tab.click("Undo")
  tab.click("Duplicate trip")
  expect saved_connections(tab) == [true, true, false, true]
  tab.reload()
  other = send_to_colleague(tab)
  expect saved_connections(other) == [true, true, false, true]
}

fn hint(tab: BrowserTab) -> Text? { tab.attribute("Name", "placeholder") }

test "a trip with no name is named for where it's going, and not for its connection" {
  tab = open_tab("/")
  tab.click("New trip")
  tab.type("Leg 1 destination", "Dubai")
  tab.click("Add a stop")
  tab.type("Leg 2 destination", "Delhi")
  set_leg(tab, 1, leaves: "2025-06-02 06:00", arrives: "2025-06-03 03:00")
  set_leg(tab, 2, leaves: "2025-06-03 04:30", arrives: "2025-06-03 09:15")
  set_leg(tab, 3, leaves: "2025-06-05 04:00", arrives: "2025-06-05 14:00")
  expect hint(tab) == "Trip to Dubai"
  tab.click(connection_box(1))
  expect hint(tab) == "Trip to Delhi"
  tab.click("Save trip")
  expect tab.texts(css(".trip h2")) == ["Trip to Delhi"] and total(tab) == "$1,065.00"

  // A name that's saved stays.
  tab.click("Edit trip")
  tab.click(connection_box(1))
  tab.click("Save trip")
  expect tab.texts(css(".trip h2")) == ["Trip to Delhi"]
}

test "however the stops are marked, the hint and the name are for the first that isn't" {
  set_time_limit(120s)
  cities = ["Toronto", "Winnipeg", "Rankin Inlet", "Winnipeg"]
  are_connections = [each(false, true), each(false, true), each(false, true), each(false, true)]
  tab = open_journey(with_connections(to_rankin_inlet, []))
  tab.click("Edit trip")
  tab.type("Name", " ")
  for stop, is_connection in are_connections {
    if is_connection { tab.click(connection_box(stop + 1)) }
  }

  // With every stop marked there's no trip to save, and the hint is for the first.
  name = "Trip to {cities[are_connections.find(false) else 0]}"
  expect hint(tab) == name
  tab.click("Save trip")
  expect tab.texts(css(".trip h2")) == [if are_connections.has(false) { name } else { "Trip" }]
}
