import test_tabs { css, open_tab }
import ./browsing { open_journey, open_old_samples, open_sample, show_trip, totals }
import ../rules/journeys { to_rankin_inlet }

with test_tabs

test "each day names the nearest time that would change it" {
  tab = open_tab("/")
  expect tab.texts(css(".nearest")) == [
    "Nearest change: Leave 11 min earlier, at 06:59 +$25.00",
    // Leaving Vancouver at 01:00 and not 12:05 gives up Tuesday's night.
    "Nearest change: Get back 11 h 5 min earlier, at 07:40 −$240.00",
    "Nearest change: Get back 16 min later, at 19:01 +$57.00",
  ]
}

test "the charts step where the clauses and the mealtimes do" {
  tab = open_tab("/")
  for step in [
    "07:00 to 11:59: $680.00",
    "12:00 to 21:59: $652.00",
    "22:00 to 23:59: $595.00",
    "13:01 to 19:00: $680.00",
    "19:01 to 23:59: $737.00",
  ] {
    expect tab.count(css(`.tread[aria-label="` + step + `"]`)) == 1
  }

  expect tab.texts(css("[data-end=departure] .tread span")) == ["+$265", "+$25", "−$28", "−$85"]
  expect tab.texts(css("[data-end=departure] .edge"))
    == ["11 min earlier at 06:59 +$25.00", "4 h 50 min later at 12:00 −$28.00"]
  expect tab.texts(css(".marker")) == ["07:10", "18:45"]
}

test "a time can be tried and given up, and the saved trip doesn't change" {
  tab = open_tab("/")
  tab.click("Try it for Mon 8 Feb")
  tab.type("Return time", "{19 * 60 + 1}")
  expect tab.texts(css(".trial p"))
    == ["If the traveller leaves 11 min earlier and gets back 16 min later: +$82.00"]
  expect tab.texts(css(".day-amount")) == ["$350.00", "$322.00", "$90.00"]
  expect tab.texts(css(".day header .difference")) == ["+$25.00", "+$57.00"]
  expect tab.texts(css(".route b")) == ["06:59", "10:19", "12:21", "19:01"]
  expect tab.texts(css(".nearest"))[0] == "Nearest change: Leave 1 min later, at 07:00 −$25.00"
  expect totals(tab)[0] == "$680.00"
  tab.click("Back to booked times")
  expect tab.texts(css(".sum strong")) == ["$680.00"]
}

test "a tried time that changes nothing is said to give the same total" {
  tab = open_tab("/")
  tab.type("Departure time", "{8 * 60}")
  expect tab.texts(css(".trial p")) == ["If the traveller leaves 50 min later: the same total"]
  expect tab.texts(css(".sum strong")) == ["$680.00"]
}

test "times that are kept become the trip's own" {
  tab = open_tab("/")
  tab.click("Get back 16 min later, at 19:01: +$57.00")
  tab.click("Keep these times")
  expect not tab.is_visible("Keep these times")
  tab.reload()
  expect tab.texts(css(".marker")) == ["07:10", "19:01"]
  expect totals(tab)[0] == "$737.00"
}

test "a slider stops where the traveller would miss the next leg" {
  tab = open_sample("A day in Montréal")
  tab.type("Departure time", "{23 * 60}")
  expect tab.texts(css(".route b")) == ["10:20", "12:20", "12:20", "14:20"]
  expect tab.value("Departure time") == "{10 * 60 + 20}"
  tab.type("Return time", "0")
  expect tab.texts(css(".marker")) == ["10:20", "14:20"]
}

test "a trial doesn't follow to another trip" {
  tab = open_tab("/")
  tab.click("Try it for Mon 8 Feb")
  show_trip(tab, "A day in Montréal")
  expect tab.texts(css(".marker")) == ["08:15", "14:20"]
}

test "dragging on a chart picks the time under the pointer, and the arrow keys move by a minute" {
  tab = open_tab("/")
  plot = css("[data-end=departure] .plot")
  width = tab.bounding_box(plot).width
  tab.point_at(plot, width * 0.25, 40.0)
  tab.pointer_down()
  tab.point_at(plot, width * 0.625, 40.0)
  tab.pointer_up()
  picked = tab.value("Departure time").to_int() else panic("a slider has a number")
  expect (picked - 15 * 60).abs() <= 5
  expect tab.texts(css(".sum strong")) == ["$652.00"]
  tab.press("left")
  expect tab.value("Departure time") == "{picked - 1}"
}

test "a chart puts its marker and its steps at their times, and colours gains and losses" {
  tab = open_tab("/")
  plot = tab.bounding_box(css("[data-end=departure] .plot"))
  marker = tab.bounding_box(css("[data-end=departure] .marker"))
  booked = tab.bounding_box(css(`[aria-label="07:00 to 11:59: $680.00"]`))
  later = tab.bounding_box(css(`[aria-label="12:00 to 21:59: $652.00"]`))
  minute = plot.width / 1440.0
  expect (marker.x - plot.x - 430.0 * minute).abs() < 2.0
  expect (booked.x - plot.x - 420.0 * minute).abs() < 1.0
  expect (booked.width - 300.0 * minute).abs() < 1.0 and later.height < booked.height
  expect tab.texts(css("[data-end=departure] .tread.gain")) == ["+$265", "+$25"]
  expect tab.texts(css("[data-end=departure] .tread.loss")) == ["−$28", "−$85"]
}

test "the totals follow a trial, and each chart offers only its own end's changes" {
  tab = open_tab("/")
  expect tab.texts(css("[data-end=homecoming] .edge"))
    == ["5 h 45 min earlier at 13:00 −$28.00", "16 min later at 19:01 +$57.00"]
  tab.click("Try it for Mon 8 Feb")
  expect tab.texts(css(".totals dd")) == ["$705.00", "$225.00", "$480.00", "59 h 46 min"]
}

test "on paper, a trial's notice stays in its place and covers nothing" {
  tab = open_tab("/")
  tab.resize(760, 1000)
  tab.click("Try it for Mon 8 Feb")
  tab.set_printing(true)
  notice = tab.bounding_box(css(".trial"))
  for part in [".trip h2", ".route", ".totals", ".timing", ".day"] {
    expect not tab.bounding_boxes(css(part)).any(box => box.overlaps(notice))
  }
}

test "a short unmarked stop's limit is given wherever no time changes an amount" {
  tab = open_old_samples()
  show_trip(tab, "Across the date line")
  expect tab.texts(css(".sum strong")) == ["$1,024.00"]
  expect tab.texts(css("[data-end=departure] .edge"))[1]
    == "No later time changes the total in the 1 h 55 min that fit."
  expect tab.texts(css(".nearest"))[0]
    == "Nearest change: Leave 6 h 1 min earlier, at 11:59 +$28.00"
  for date in ["Tue 23 Feb", "Wed 24 Feb", "Thu 25 Feb"] {
    expect tab.texts(css(`[aria-label="` + date + `"] .nearest`)) == [
      "No departure or return that fits within 24 h changes this day. Leaving could go only 1 h 55 min later, and getting back only 5 h earlier.",
    ]
  }

  tab.click("Edit trip")
  tab.type("Leg 2 departure time", "21:20")
  tab.click("Save trip")
  expect tab.texts(css("[data-end=departure] .edge"))[1] == "No later departure fits."
  expect tab.texts(css(`[aria-label="Wed 24 Feb"] .nearest`)) == [
    "No departure or return that fits within 24 h changes this day. Getting back could go only 5 h earlier. No later departure fits.",
  ]
}

test "a day keeps its plain sentence where all 24 hours could be tried" {
  tab = open_sample("Five weeks in Iqaluit")
  expect tab.texts(css(`[aria-label="Tue 4 May"] .nearest`))
    == ["No departure or return within 24 h of these times changes this day."]
}

test "connections move with the times that are tried and kept" {
  tab = open_journey(to_rankin_inlet)
  tab.type("Departure time", "{11 * 60}")
  tab.type("Return time", "{9 * 60 + 30}")
  tried = "11:00 12:05 14:00 15:35 18:00 20:30 08:00 10:30 06:00 09:30"
  expect tab.texts(css(".route b")).join(" ") == tried
  tab.click("Keep these times")
  tab.reload()
  expect tab.texts(css(".route b")).join(" ") == tried
}

test "the route and each day's strip show the marked stops, on paper too" {
  tab = open_journey(to_rankin_inlet)
  for is_printing in [false, true] {
    tab.set_printing(is_printing)
    expect tab.texts(css(".route li")).map(leg => leg.ends_with(" connection"))
      == [true, true, false, true, false]
    expect tab.texts(css(".connection-note")) == [
      "Connection in Toronto, 1 h 55 min.",
      "Connection in Winnipeg, 2 h 25 min.",
      "Connection in Winnipeg, 19 h 30 min.",
      "Connection in Winnipeg, 19 h 30 min.",
    ]
    expect tab.count(css(".bar.connection")) == 4
    expect tab.is_visible(css(`[aria-label="Toronto (connection), 07:05 to 09:00"]`))
  }
}
