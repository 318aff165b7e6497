// Under a draft that pays nothing, no time changes any amount, and every chart, day and row says
// so. These read back how far each says that it looked, and compare that with trying every minute.
import random
import test_tabs { BrowserTab, css }
import ./browsing { open_with }
import ../rules/draft { Draft }
import ../rules/itinerary { End, Itinerary, Shift }
import ../rules/journeys { any_journey, journey, to_rankin_inlet, trip_of, with_connections }
import ../words { duration }

with test_tabs

table Way    | end: End    | step: Int | side: Str | noun: Str   | doing: Str {
  early_out  | :departure  | -1        | "earlier" | "departure" | "leaving"
  late_out   | :departure  | 1         | "later"   | "departure" | "leaving"
  early_back | :homecoming | -1        | "earlier" | "return"    | "getting back"
  late_back  | :homecoming | 1         | "later"   | "return"    | "getting back"
}

fn open_unpaid(itinerary: Itinerary) -> BrowserTab {
  open_with(trip_of(itinerary), guidance: Draft { title: "", clauses: [] })
}

fn minutes_that_fit(itinerary: Itinerary, way: Way) -> Int {
  for minutes in 0..1440 {
    if itinerary.shifted(Shift {}.plus(way.end, way.step * (minutes + 1))) is none {
      return minutes
    }
  }

  1440
}

fn expect_gives_limits(text: Str, itinerary: Itinerary) {
  said = text.lower_ascii().replace(" could go", "")
  var short_ways = 0
  for way in Way.all {
    fit = minutes_that_fit(itinerary, way)
    expect said.contains("no {way.side} {way.noun} fits") == (fit == 0)
    expect said.contains("{way.doing} only {duration(fit)} {way.side}") == (0 < fit < 1440)
    short_ways += Int(fit < 1440)
  }

  expect said.words().list().count(word => word == "only" or word == "fits.") == short_ways
  expect said.contains("that fits within 24 h") == (short_ways > 0)
}

fn expect_panel_gives_limits(tab: BrowserTab, itinerary: Itinerary) {
  expect tab.texts(css(".edge")) == Way.all.map(way => {
    match minutes_that_fit(itinerary, way) {
      0 => "No {way.side} {way.noun} fits."
      1440 => "No {way.side} time within 24 h changes the total."
      fit => "No {way.side} time changes the total in the {duration(fit)} that fit."
    }
  })

  days = Set.of(tab.texts(css(".nearest"))).keys()
  expect days.size == 1
  expect_gives_limits(days[0], itinerary)
}

fn expect_page_gives_limits(itinerary: Itinerary) {
  tab = open_unpaid(itinerary)
  expect_panel_gives_limits(tab, itinerary)
  tab.click("Compare all")
  expect_gives_limits(tab.texts(css("tbody td:last-child"))[0], itinerary)
}

test "the page speaks only of the times that fit a trip's connections" (seed: u64) {
  set_time_limit(120s)
  var rng = random.new(seed)
  expect_page_gives_limits(any_journey(edit rng))
}

test "the page speaks only of the times that fit a trip's stay, 366 days and the known years" {
  set_time_limit(120s)
  (out, leaves, returns) = each(
    // Stays of no time, of a minute short of 24 hours, and of just 24 hours.
    ("2027-02-01", "2027-02-01T08:00", "2027-02-01T09:00"),
    ("2027-02-01", "2027-02-02T07:59", "2027-02-02T09:00"),
    ("2027-02-01", "2027-02-02T08:00", "2027-02-02T09:00"),
    // Trips of just 366 days, and of three hours less.
    ("2027-02-01", "2028-02-02T03:00", "2028-02-02T06:00"),
    ("2027-02-01", "2028-02-02T03:00", "2028-02-02T03:00"),
    // The first date and the last.
    ("2020-01-01", "2020-01-01T12:00", "2020-01-01T12:00"),
    ("2059-12-31", "2059-12-31T12:00", "2059-12-31T12:00"),
  )
  expect_page_gives_limits(journey(:london, [
    ("{out}T06:00", :paris, "{out}T08:00"),
    (leaves, :london, returns),
  ]))
}

test "a move through marked stops is limited by the first that isn't" {
  stops: List<List<Int>> = [[0], [0, 3], [2, 3], [0, 1, 3]]
  expect_page_gives_limits(with_connections(to_rankin_inlet, stops[each(0..4)]))
}

test "while another time is tried, the limits are measured from it" {
  set_time_limit(120s)
  booked = journey(:ottawa, [
    ("2027-02-01T12:00", :toronto, "2027-02-01T13:00"),
    ("2027-02-{each("01", "02")}T17:00", :ottawa, "2027-02-02T18:00"),
  ])
  (leaves, returns) = each((9, 18), (16, 18), (12, 14), (13, 23))
  tab = open_unpaid(booked)
  tab.type("Departure time", "{leaves * 60}")
  tab.type("Return time", "{returns * 60}")
  tried = booked.shifted(Shift { departure: (leaves - 12) * 60, homecoming: (returns - 18) * 60 })
  expect_panel_gives_limits(tab, tried else panic("those times fit"))
}
