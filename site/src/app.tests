import test_tabs { css, open_tab }
import ./views/browsing { enter, nearest_on, open_sample, ruled, total, totals }

with test_tabs

test "each sample comes to what was worked out by hand" {
  tab = open_tab("/")
  expect totals(tab) == [
    // 28 + 57 + 240, then 25 + 57 + 240, then 5 + 28.
    "$680.00",
    // Lunch alone.
    "$28.00",
    // Dinner and breakfast. The night is refused.
    "$82.00",
    // Two days of 415, then 35 + 45.
    "$910.00",
    // 75, then 35 + 45, then 75 + 260, then 415, then 35 + 45 + 75, all at Sydney's rates.
    "$1,060.00",
    // 30 days of 468, 5 of 351, and then 24 + 30.
    "$15,849.00",
  ]
}

test "the first trip in README.md goes as it says" {
  tab = open_sample("Conference in Vancouver")
  monday = "Mon 8 Feb"
  expect tab.texts(css(".day-amount")) == ["$325.00", "$322.00", "$33.00"]
  expect total(tab) == "$680.00"
  expect ruled(tab, monday, :breakfast) == ["$0.00", "Left at 07:10, not before 07:00. §2.1"]
  expect ruled(tab, monday, :night)
    == ["$240.00", "In Vancouver, at the city rate of $240.00. §4.4"]

  expect nearest_on(tab, monday) == "Nearest change: Leave 11 min earlier, at 06:59 +$25.00"
  tab.click("Try it for {monday}")
  expect ruled(tab, monday, :breakfast)[0] == "$25.00" and total(tab) == "$705.00"
  tab.click("Back to booked times")
  expect total(tab) == "$680.00"

  enter(tab, "Time in 2.1", "07:30")
  expect total(tab) == "$705.00" and totals(tab)[0] == "$705.00"
  expect nearest_on(tab, monday) == "Nearest change: Leave 20 min later, at 07:30 −$25.00"
  tab.click("Undo")
  expect total(tab) == "$680.00"
}

test "a trip's days show their hours, their rulings and amounts that add up" {
  tab = open_tab("/")
  expect tab.texts(css(".route li")) == [
    "Mon 8 Feb 2027 Ottawa 07:10 to Vancouver 10:30",
    "Wed 10 Feb 2027 Vancouver 12:05 to Ottawa 18:45",
  ]
  expect tab.texts(css(".day h4")) == ["Mon 8 Feb", "Tue 9 Feb", "Wed 10 Feb"]
  expect tab.texts(css(".day-hours")) == ["18 h 50 min away", "24 h away", "16 h 45 min away"]
  expect tab.texts(css(".day-amount")) == ["$325.00", "$322.00", "$33.00"]

  // Monday's lunch comes twice: in the air on Ottawa time, and again after landing.
  expect tab.texts(css(".amount")).join(" ")
    == "$0.00 $28.00 $0.00 $57.00 $240.00 $25.00 $0.00 $57.00 $240.00 $5.00 $28.00 $0.00 —"
  expect tab.texts(css(".totals dd")) == ["$680.00", "$200.00", "$480.00", "59 h 35 min"]
  expect tab.texts(css(".sum strong")) == ["$680.00"]
  expect tab.texts(css(".reason"))[0] == "Left at 07:10, not before 07:00. §2.1"
}

test "a ruling is coloured by what became of it" {
  tab = open_tab("/")
  expect tab.texts(css("[data-outcome=refused] .verdict")) == ["Breakfast $0.00", "Dinner $0.00"]
  expect tab.texts(css("[data-outcome=reduced] .verdict")) == ["Lunch $0.00", "Breakfast $5.00"]
  expect tab.texts(css("[data-outcome=repeated] .verdict")) == ["Lunch again $0.00"]
}

test "the hour that the clocks skip isn't time away" {
  tab = open_sample("The clocks go forward")
  expect tab.texts(css(".totals dd"))[3..]
    == ["11 h 40 min", "The clocks at home changed during the trip."]
}

test "a day's strip draws each stage where its times fall" {
  tab = open_tab("/")
  flight = css(`[aria-label="To Vancouver, 07:10 to 12:30"]`)
  stay = css(`[aria-label="Vancouver, 10:30 to 00:00"]`)
  expect tab.attribute(flight, "style") is some(style)
    and style.contains("left: 29.86")
    and style.contains("width: 22.22")
  expect tab.attribute(stay, "style") == "left: 43.75%; width: 56.25%;"
  expect tab.attribute(css(`[aria-label="Mon 8 Feb"] .mealtime`, text: "lunch"), "style")
    == "left: 45.8333%; width: 12.5%;"
  expect tab.texts(css(".clock-note")) == [
    "The clock goes back 2 h on reaching Vancouver.",
    "The clock goes forward 2 h on reaching Ottawa.",
  ]
}

test "the page survives clicking and typing at random" {
  set_time_limit(180s)
  tab = open_tab("/")
  tab.run_random_steps(150)
}
