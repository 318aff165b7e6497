// What an edit of a trip does to its ticks, and what the page then says.
import test_tabs { BrowserTab, css, open_tab, wait }
import ./browsing {
  nights, notices, open_journey, open_sample, open_with, ruled, set_leg, ticked, total,
}
import ../rules/journeys { day, iso_date, journey, trip_of }
import ../rules/statement { assess }
import ../rules/ticks { tick_for }
import ../rules/trip { Tick, Trip }
import ../samples { sample_draft, sample_trips }
import ../words { short_date }

with test_tabs

// Thursday night is slept in Tokyo, and again in Honolulu.
const pacific = journey(:ottawa, [
  ("2025-06-02T08:00", :tokyo, "2025-06-03T11:00"),
  ("2025-06-06T09:00", :honolulu, "2025-06-05T21:30"),
  ("2025-06-06T15:00", :ottawa, "2025-06-07T08:00"),
])

// Only Tokyo's was provided.
fn open_pacific() -> BrowserTab {
  tab = open_journey(pacific)
  expect total(tab) == "$1,815.00"
  tab.click(night_in("Tokyo"))
  expect total(tab) == "$1,555.00"
  tab
}

fn night_in(city: Str) -> Text { "Night provided in {city} on Thu 5 Jun" }

const sample_ticks: List<Text> = ["Lunch provided on Tue 9 Feb", "Breakfast provided on Wed 10 Feb"]

// Saves the open trip with its legs' dates changed. A leg that's given one date arrives on it too.
fn rebook(tab: BrowserTab, legs: [Str]) {
  tab.click("Edit trip")
  for index, dates in legs {
    (leaves, arrives) = dates.cut(' ')
    set_leg(tab, index + 1, leaves: leaves, arrives: arrives else leaves)
  }

  tab.click("Save trip")
}

fn change_stop(tab: BrowserTab, leg: Int, city: Str) {
  tab.click("Edit trip")
  tab.type("Leg {leg} destination", city)
  tab.click("Save trip")
}

// Ticks that stay where they are.

test "saving a trip unchanged leaves a night's tick in its own city" {
  tab = open_pacific()
  tab.click("Edit trip")
  tab.click("Save trip")
  expect total(tab) == "$1,555.00"
  expect ticked(tab) == [night_in("Tokyo")]
  expect notices(tab).is_empty()
}

test "ticks stay on their dates when only the way home moves" {
  tab = open_tab("/")
  rebook(tab, ["2027-02-08", "2027-02-11"])
  expect ticked(tab) == sample_ticks and total(tab) == "$1,030.00"
  expect notices(tab).is_empty()
}

test "keeping tried times leaves ticks on their dates, though every date moves by a day" {
  itinerary = journey(:ottawa, [
    ("2027-02-01T23:00", :toronto, "2027-02-01T23:50"),
    ("2027-02-04T23:00", :ottawa, "2027-02-04T23:50"),
  ])
  tab = open_with(trip_of(itinerary))
  tab.click("Lunch provided on Wed 3 Feb")
  for end in ["departure", "homecoming"] { tab.click(css("[data-end={end}] .edge:last-child")) }
  tab.click("Keep these times")
  expect tab.texts(css(".route small")) == ["Tue 2 Feb 2027", "Fri 5 Feb 2027"]
  expect ticked(tab) == ["Lunch provided on Wed 3 Feb"] and notices(tab).is_empty()
}

// Ticks that move with the whole trip.

test "ticks move with a trip, past a change of the clocks, and one Undo takes both back" {
  tab = open_tab("/")
  rebook(tab, ["2027-03-15", "2027-03-17"])
  expect total(tab) == "$680.00"
  expect ticked(tab) == ["Lunch provided on Tue 16 Mar", "Breakfast provided on Wed 17 Mar"]
  expect notices(tab) == ["Saved “Conference in Vancouver”. Its ticks moved 35 days later with it."]
  tab.click("Undo")
  expect tab.texts(css(".day h4")) == ["Mon 8 Feb", "Tue 9 Feb", "Wed 10 Feb"]
  expect ticked(tab) == sample_ticks and tab.is_disabled("Undo")
  expect notices(tab).is_empty()
}

test "ticks move with a trip that's a day earlier" {
  tab = open_tab("/")
  rebook(tab, ["2027-02-07", "2027-02-09"])
  expect ticked(tab) == ["Lunch provided on Mon 8 Feb", "Breakfast provided on Tue 9 Feb"]
  expect tab.texts(css(".day-amount")) == ["$325.00", "$322.00", "$33.00"]
  expect total(tab) == "$680.00"
  expect notices(tab) == ["Saved “Conference in Vancouver”. Its ticks moved 1 day earlier with it."]
}

test "a night's tick moves with its trip, and keeps its city" {
  tab = open_pacific()
  rebook(tab, ["2025-06-09 2025-06-10", "2025-06-13 2025-06-12", "2025-06-13 2025-06-14"])
  expect total(tab) == "$1,555.00"
  expect ticked(tab) == ["Night provided in Tokyo on Thu 12 Jun"]
}

test "ticks that were already out of sight move with a trip, and aren't named again" {
  tab = open_tab("/")
  rebook(tab, ["2027-02-15", "2027-02-18"])
  rebook(tab, ["2027-02-22", "2027-02-25"])
  expect notices(tab) == ["Saved “Conference in Vancouver”. Its ticks moved 7 days later with it."]
  rebook(tab, ["2027-02-15", "2027-02-17"])
  expect ticked(tab) == ["Lunch provided on Tue 16 Feb", "Breakfast provided on Wed 17 Feb"]
}

test "an edit that's saved as a new trip takes its ticks along" {
  (first, second) = (open_tab("/"), open_tab("/"))
  first.click("Edit trip")
  second.click("Delete trip")
  set_leg(first, 1, leaves: "2027-02-15", arrives: "2027-02-15")
  set_leg(first, 2, leaves: "2027-02-17", arrives: "2027-02-17")
  first.click("Save trip")
  expect ticked(first) == ["Lunch provided on Tue 16 Feb", "Breakfast provided on Wed 17 Feb"]
  expect total(first) == "$680.00"
}

test "nothing is said of ticks when a trip that has none is moved" {
  tab = open_sample("A day in Montréal")
  rebook(tab, ["2027-02-23", "2027-02-23"])
  expect tab.texts(css(".day h4")) == ["Tue 23 Feb"] and notices(tab).is_empty()
}

test "a move that was undone isn't announced when other edits reach the same dates" {
  tab = open_tab("/")
  rebook(tab, ["2027-02-09", "2027-02-11"])
  tab.click("Undo")
  rebook(tab, ["2027-02-08", "2027-02-11"])
  rebook(tab, ["2027-02-09", "2027-02-11"])
  expect ticked(tab) == sample_ticks and notices(tab).is_empty()
}

// A night's tick whose stop is changed or removed.

test "a night stays provided when its stop is changed to another city" {
  tab = open_tab("/")
  tab.click("Night provided on Mon 8 Feb")
  tab.click("Edit trip")
  tab.type("Leg 1 destination", "Victoria")
  tab.click("Save trip")
  expect tab.is_checked("Night provided on Mon 8 Feb")
  expect tab.texts(css(".totals dd"))[2] == "$190.00"
}

test "a night stays provided when its stop's city becomes home" {
  tab = open_tab("/")
  tab.click("Night provided on Mon 8 Feb")
  tab.click("Edit trip")
  tab.type("Home", "Vancouver")
  tab.type("Leg 1 destination", "Victoria")
  tab.click("Save trip")
  expect tab.is_checked("Night provided on Mon 8 Feb")
  expect tab.texts(css(".totals dd"))[2] == "$190.00"
}

test "a night's tick follows its stop to another city, and leaves the date's other night alone" {
  tab = open_pacific()
  change_stop(tab, 1, "Beijing")
  expect ticked(tab) == [night_in("Beijing")] and notices(tab).is_empty()
  expect nights(tab, "Thu 5 Jun") == ["$0.00", "$260.00"] and total(tab) == "$1,555.00"
  tab.click(night_in("Honolulu"))
  expect total(tab) == "$1,295.00"
  tab.click(night_in("Honolulu"))
  expect ticked(tab) == [night_in("Beijing")] and total(tab) == "$1,555.00"
  change_stop(tab, 1, "Tokyo")
  expect ticked(tab) == [night_in("Tokyo")] and total(tab) == "$1,555.00"
}

test "when a trip moves and changes a stop, a tick looks for a new city on its new date" {
  tab = open_pacific()
  tab.click("Edit trip")
  tab.type("Leg 1 destination", "Beijing")
  set_leg(tab, 1, leaves: "2025-06-09", arrives: "2025-06-10")
  set_leg(tab, 2, leaves: "2025-06-13", arrives: "2025-06-12")
  set_leg(tab, 3, leaves: "2025-06-13", arrives: "2025-06-14")
  tab.click("Save trip")
  expect ticked(tab) == ["Night provided in Beijing on Thu 12 Jun"] and total(tab) == "$1,555.00"
  expect notices(tab) == ["Saved “Trip”. Its ticks moved 7 days later with it."]
}

test "a night's tick doesn't move while the trip still stops in its city on another date" {
  tab = open_journey(journey(:ottawa, [
    ("2025-06-02T08:00", :toronto, "2025-06-02T09:00"),
    ("2025-06-03T08:00", :montreal, "2025-06-03T09:15"),
    ("2025-06-04T08:00", :toronto, "2025-06-04T09:15"),
    ("2025-06-05T08:00", :ottawa, "2025-06-05T09:00"),
  ]))
  tab.click("Night provided on Wed 4 Jun")
  expect total(tab) == "$710.00"
  change_stop(tab, 3, "Québec")
  expect ticked(tab).is_empty() and ruled(tab, "Wed 4 Jun", :night)[0] == "$190.00"
  expect notices(tab)[0].contains("No longer counting: night in Toronto on Wed 4 Jun. ")
  expect total(tab) == "$900.00"
}

test "a tick is lost if two cities that are new to the trip have a night on its date" {
  tab = open_pacific()
  tab.click("Edit trip")
  tab.type("Leg 1 destination", "Beijing")
  tab.type("Leg 2 destination", "Vancouver")
  tab.click("Save trip")
  expect ticked(tab).is_empty() and nights(tab, "Thu 5 Jun") == ["$260.00", "$240.00"]
  expect notices(tab)[0].contains("No longer counting: night in Tokyo on Thu 5 Jun. ")
}

fn remove_tokyo(tab: BrowserTab) {
  tab.click("Edit trip")
  tab.click("Remove the stop after Leg 1")
  set_leg(tab, 1, leaves: "2025-06-05 15:00")
  tab.click("Save trip")
}

test "a night's tick is named as lost when its stop is removed, and Undo brings both back" {
  tab = open_pacific()
  remove_tokyo(tab)
  expect ticked(tab).is_empty() and nights(tab, "Thu 5 Jun") == ["$260.00"]
  expect notices(tab)[0].contains("No longer counting: night in Tokyo on Thu 5 Jun. ")
  expect total(tab) == "$525.00"
  tab.click("Undo")
  expect ticked(tab) == [night_in("Tokyo")] and total(tab) == "$1,555.00"
}

test "a tick that was lost with its city waits for that city, whatever else is new" {
  tab = open_pacific()
  remove_tokyo(tab)
  change_stop(tab, 1, "Vancouver")
  expect ticked(tab).is_empty() and nights(tab, "Thu 5 Jun") == ["$240.00"]
}

test "a tick that was saved with no city still has none after an edit" {
  provided = [Tick { date: day("2025-06-05"), item: :night }]
  tab = open_with(trip_of(pacific, provided: provided))
  change_stop(tab, 1, "Beijing")
  expect ticked(tab) == [night_in("Beijing"), night_in("Honolulu")] and total(tab) == "$1,295.00"
}

// Ticks that lose their meal or night.

test "ticks that an edit leaves behind are named, and count again when their meals come back" {
  tab = open_tab("/")
  rebook(tab, ["2027-02-15", "2027-02-18"])
  expect total(tab) == "$1,078.00" and ticked(tab).is_empty()
  wait(1m)
  expect notices(tab) == [
    "Saved “Conference in Vancouver”. No longer counting: lunch on Tue 9 Feb, breakfast on Wed 10 Feb. A tick is kept, and counts again if its meal or night comes back.",
  ]
  rebook(tab, ["2027-02-08", "2027-02-10"])
  expect ticked(tab) == sample_ticks and total(tab) == "$680.00"
  expect notices(tab).is_empty()
}

test "a night that's left behind is named with its city, though its date has another" {
  tab = open_pacific()
  rebook(tab, ["2025-06-02 2025-06-03", "2025-06-05 2025-06-04", "2025-06-06 2025-06-07"])
  expect ticked(tab).is_empty() and nights(tab, "Thu 5 Jun") == ["$260.00"]
  expect notices(tab)[0].contains("No longer counting: night in Tokyo on Thu 5 Jun. ")
}

test "keeping a tried time names a tick that it leaves behind" {
  tab = open_tab("/")
  tab.click("Breakfast provided on Mon 8 Feb")
  tab.type("Departure time", "{10 * 60}")
  expect notices(tab).is_empty()
  tab.click("Keep these times")
  expect notices(tab)[0].contains("No longer counting: breakfast on Mon 8 Feb. ")
  expect ticked(tab) == ["Lunch provided on Tue 9 Feb", "Breakfast provided on Wed 10 Feb"]
  tab.click("OK")
  expect notices(tab).is_empty()
}

fn with_all_provided(sample: Trip) -> Trip {
  ticks = assess(sample_draft, sample).lines.map(line => tick_for(line.case.occasion))
  Trip { ..sample, provided: Set.of(ticks).keys() }
}

const all_provided = with_all_provided(sample_trips[0])

// With every meal and night ticked, each way of saving other times has to account for each tick: it
// still shows, on the date that the rule gives it, or else the page names it.
fn expect_accounted_for(tab: BrowserTab, days_moved: Int) {
  (showing, said) = (ticked(tab), notices(tab).join(" "))
  expect said.contains("ticks moved") == (days_moved != 0)
  var still_showing = 0
  for tick in all_provided.provided {
    date = short_date(tick.date + days_moved)
    city = if tick.item == :night { " in Vancouver" } else { "" }
    shows = showing.has("{tick.item.label} provided on {date}")
    expect shows != said.contains("{tick.item.noun}{city} on {date}")
    still_showing += Int(shows)
  }

  expect showing.size == still_showing
}

test "no saved edit takes a tick out of sight without saying so" {
  set_time_limit(180s)
  (out_by, back_by) = each((0, 0), (7, 7), (-1, -1), (1, 0), (0, -1), (1, 2), (7, 8))
  (out, back) =
    each((("07:10", "10:30"), ("12:05", "18:45")), (("15:00", "18:20"), ("00:30", "07:10")))
  tab = open_with(all_provided)
  tab.click("Edit trip")
  if each(false, true) { open_tab("/").click("Delete trip") }
  (first, last) = (iso_date(day("2027-02-08") + out_by), iso_date(day("2027-02-10") + back_by))
  set_leg(tab, 1, leaves: "{first} {out.0}", arrives: "{first} {out.1}")
  set_leg(tab, 2, leaves: "{last} {back.0}", arrives: "{last} {back.1}")
  tab.click("Save trip")
  expect_accounted_for(tab, if out_by == back_by { out_by } else { 0 })
}

test "keeping a tried time takes no tick out of sight without saying so" {
  set_time_limit(120s)
  tab = open_with(all_provided)
  tab.type("{each("Departure", "Return")} time", "{each(0, 11, 23) * 60}")
  tab.click("Keep these times")
  expect_accounted_for(tab, 0)
}

test "a notice of very many ticks fits on a phone, and isn't printed over the trip" {
  set_time_limit(120s)
  tab = open_with(with_all_provided(sample_trips[5]))
  tab.resize(390, 800)
  tab.click("Edit trip")
  set_leg(tab, 2, leaves: "2027-05-04 14:00", arrives: "2027-05-04 17:10")
  tab.click("Save trip")
  expect notices(tab)[0].contains("lunch on Mon 7 Jun")
  wait(1s)
  box = tab.bounding_box(css(".toast"))
  expect box.y >= 0.0 and box.y + box.height <= 800.0
  tab.set_printing(true)
  expect not tab.is_visible(css(".toast"))
}
