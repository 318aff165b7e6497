// Section 9, as the officer sees it.
import test_tabs { BrowserTab, css, open_tab }
import ./browsing {
  amounts, citing, enter, nearest_on, numbers, open_file, open_journey, open_sample, ruled,
  send_to_colleague, total, totals,
}
import ../rules/clauses { Item }
import ../rules/journeys { journey }

with test_tabs

// The samples, in the file that the page saved before it had section 9.
const saved_before_maximums: [u8] = embed "saved_before_maximums.json"

const totals_without_maximum: List<Text> = [
  "$680.00", "$28.00", "$82.00", "$910.00", "$1,060.00", "$15,849.00",
]

fn wording(tab: BrowserTab, number: Str) -> (Text, Text) {
  (tab.value("Location in {number}"), tab.value("Maximum in {number}"))
}

test "section 9 starts empty, and a clause can be added to it, reworded and deleted" {
  tab = open_tab("/")
  expect numbers(tab).ends_with("8.1 9")
  tab.click("Add a clause to Daily maximum")
  expect wording(tab, "9.1") == ("anywhere", "140.00")
  expect tab.texts(css("[aria-label='Location in 9.1'] option"))
    == tab.texts(css("[aria-label='Location in 4.1'] option"))
  tab.type("Location in 9.1", "Iqaluit")
  enter(tab, "Maximum in 9.1", "100000")
  tab.reload()
  expect wording(tab, "9.1") == ("iqaluit", "100000.00")
  tab.click("Delete 9.1")
  expect numbers(tab).ends_with("8.1 9")
}

test "a maximum that's empty or out of range is refused, and changes no amount" {
  tab = open_tab("/")
  tab.click("Add a clause to Daily maximum")
  before = totals(tab)
  for text in ["", "-1", "100000.01"] {
    tab.type("Maximum in 9.1", text)
    tab.press("tab")
    expect tab.value("Maximum in 9.1") == "140.00" and totals(tab) == before
  }
}

test "work that was saved before section 9 has it empty, and pays what it did" {
  tab = open_tab("/")
  tab.click("Add a clause to Daily maximum")
  open_file(tab, "old.json", saved_before_maximums.utf8_lossy())
  expect numbers(tab).ends_with("8.1 9") and totals(tab) == totals_without_maximum
}

const to_iqaluit = journey(:ottawa, [
  ("2025-06-02T06:00", :iqaluit, "2025-06-02T09:10"),
  ("2025-06-04T16:30", :ottawa, "2025-06-04T19:40"),
])

const iqaluit_days: List<Text> = ["Mon 2 Jun", "Tue 3 Jun", "Wed 4 Jun"]

fn open_iqaluit() -> BrowserTab {
  tab = open_journey(to_iqaluit)
  expect total(tab) == "$1,104.00"
  tab.click("Add a clause to Daily maximum")
  tab
}

fn reword(tab: BrowserTab, number: Str, location: Str, amount: Str) {
  tab.type("Location in {number}", location)
  enter(tab, "Maximum in {number}", amount)
}

fn add_maximum(tab: BrowserTab, number: Str, location: Str, amount: Str) {
  tab.click("Add a clause to Daily maximum")
  reword(tab, number, location, amount)
}

test "a maximum says what difference it makes to the samples, and can be switched off" {
  tab = open_tab("/")
  tab.click("Add a clause to Daily maximum")
  expect totals(tab) == ["$680.00", "$28.00", "$82.00", "$880.00", "$1,030.00", "$15,009.00"]
  expect tab.texts(css(".effect")).last() == "Changes 3 trips, by −$900.00 in all."
  tab.click("Apply 9.1")
  expect totals(tab) == totals_without_maximum
  expect tab.texts(css(".effect")).last() == "Would change 3 trips, by −$900.00 in all."
}

test "the excess over a maximum comes off dinner, which says so and is alone in citing the clause" {
  tab = open_iqaluit()
  expect iqaluit_days.map(date => amounts(tab, date))
    == ["$32.00 $40.00 $68.00 $300.00", "$32.00 $40.00 $68.00 $300.00", "$32.00 $40.00 $68.00 —"]
  expect ruled(tab, "Tue 3 Jun", :dinner)[1..] == [
    "In Iqaluit, at the territorial rate of $96.00. §4.3",
    "The day’s meals come to $168.00, over the general maximum of $140.00, so $28.00 comes off. §9.1",
  ]
  expect iqaluit_days.all(date => citing(tab, date, "9.1") == [:dinner])
  expect tab.count(css("[data-outcome=reduced]")) == 3
  expect tab.texts(css(".totals dd"))[..3] == ["$1,020.00", "$420.00", "$600.00"]
}

test "nothing is cut at the maximum itself, and a low one reaches lunch and then breakfast" {
  tab = open_iqaluit()
  cases: List<(Text, Text, List<Item>, Text)> = [
    ("168", "$32.00 $40.00 $96.00", [], "$1,104.00"),
    ("167.99", "$32.00 $40.00 $95.99", [:dinner], "$1,103.97"),
    ("72", "$32.00 $40.00 $0.00", [:dinner], "$816.00"),
    ("60", "$32.00 $28.00 $0.00", [:lunch, :dinner], "$780.00"),
    ("0", "$0.00 $0.00 $0.00", [:breakfast, :lunch, :dinner], "$600.00"),
  ]
  for (maximum, meals, cut, expected) in cases {
    enter(tab, "Maximum in 9.1", maximum)
    expect total(tab) == expected
    for date in iqaluit_days {
      expect amounts(tab, date).starts_with(meals) and citing(tab, date, "9.1") == cut
    }
  }

  expect ruled(tab, "Tue 3 Jun", :lunch)[2]
    == "The day’s meals come to $168.00, over the general maximum of $0.00, so $40.00 comes off. §9.1"
}

test "the narrowest maximum wins, and then the first, and they're all saved in a file" {
  tab = open_iqaluit()
  add_maximum(tab, "9.2", "the territories", "160")
  expect total(tab) == "$1,080.00"
  add_maximum(tab, "9.3", "the territories", "100")
  expect total(tab) == "$1,080.00" and citing(tab, "Tue 3 Jun", "9.2") == [:dinner]
  reword(tab, "9.3", "Iqaluit", "150")
  expect total(tab) == "$1,050.00"
  expect ruled(tab, "Tue 3 Jun", :dinner)[2]
    == "The day’s meals come to $168.00, over Iqaluit’s maximum of $150.00, so $18.00 comes off. §9.3"

  other = send_to_colleague(tab)
  expect ["9.1", "9.2", "9.3"].map(number => wording(other, number))
    == [("anywhere", "140.00"), ("territories", "160.00"), ("iqaluit", "150.00")]
  expect total(other) == "$1,050.00"
}

test "a date that's spent in two cities has the maximum of its dinner's, or none" {
  tab = open_journey(journey(:ottawa, [
    ("2025-06-02T06:00", :rankin_inlet, "2025-06-02T10:00"),
    ("2025-06-03T14:30", :winnipeg, "2025-06-03T17:00"),
    ("2025-06-04T09:00", :ottawa, "2025-06-04T12:30"),
  ]))
  add_maximum(tab, "9.1", "the territories", "120")
  expect ruled(tab, "Mon 2 Jun", :dinner)[0] == "$48.00"
  expect amounts(tab, "Tue 3 Jun") == "$32.00 $40.00 $57.00 $190.00" and total(tab) == "$764.00"
  add_maximum(tab, "9.2", "the provinces", "100")
  expect amounts(tab, "Tue 3 Jun") == "$32.00 $40.00 $28.00 $190.00" and total(tab) == "$735.00"
  expect ruled(tab, "Tue 3 Jun", :dinner)[2]
    == "The day’s meals come to $129.00, over the provincial maximum of $100.00, so $29.00 comes off. §9.2"
}

test "a long stay reduces the meals first, and doesn't reduce the maximum" {
  tab = open_sample("Five weeks in Iqaluit")
  tab.click("Add a clause to Daily maximum")
  expect ruled(tab, "Tue 1 Jun", :dinner)[0] == "$68.00"
  expect amounts(tab, "Wed 2 Jun") == "$24.00 $30.00 $72.00 $225.00"
  expect citing(tab, "Wed 2 Jun", "9.1") == []
  enter(tab, "Maximum in 9.1", "120")
  expect ruled(tab, "Wed 2 Jun", :dinner) == [
    "$66.00",
    "In Iqaluit, at the territorial rate of $96.00. §4.3",
    "Day 31 of the stay, so 75% is paid. §5.1",
    "The day’s meals come to $126.00, over the general maximum of $120.00, so $6.00 comes off. §9.1",
  ]
  expect total(tab) == "$14,379.00"
}

test "what's provided is applied after a maximum's cut, and the reason says so" {
  tab = open_iqaluit()
  tab.click("Lunch provided on Tue 3 Jun")
  expect amounts(tab, "Tue 3 Jun") == "$32.00 $0.00 $68.00 $300.00"
  tab.click("Dinner provided on Tue 3 Jun")
  tab.type("Treatment in 6.1", "a share")
  expect ruled(tab, "Tue 3 Jun", :dinner) == [
    "$17.00",
    "In Iqaluit, at the territorial rate of $96.00. §4.3",
    "Before what’s provided, the day’s meals come to $168.00, over the general maximum of $140.00, so $28.00 comes off. §9.1",
    "Provided, so 25% is paid. §6.1",
  ]
}

test "a maximum is applied before what's provided, though that cuts the only meal that's bought" {
  tab = open_iqaluit()
  enter(tab, "Maximum in 9.1", "60")
  tab.click("Breakfast provided on Tue 3 Jun")
  tab.click("Lunch provided on Tue 3 Jun")
  expect amounts(tab, "Tue 3 Jun") == "$6.40 $0.00 $0.00 $300.00" and total(tab) == "$726.40"
}

test "a nearest change passes over a meal whose loss the maximum makes up" {
  tab = open_iqaluit()
  expect nearest_on(tab, "Mon 2 Jun") == "Nearest change: Leave 1 h later, at 07:00 −$4.00"
  enter(tab, "Maximum in 9.1", "60")
  expect nearest_on(tab, "Mon 2 Jun") == "Nearest change: Leave 16 h later, at 22:00 −$60.00"
  expect nearest_on(tab, "Wed 4 Jun")
    == "Nearest change: Get back 6 h 40 min earlier, at 13:00 −$28.00"
}

test "the charts and Compare all go by a maximum, and it's part of a baseline" {
  tab = open_iqaluit()
  expect tab.texts(css(".edge")) == [
    "4 h 11 min earlier at 01:49 +$300.00",
    "1 h later at 07:00 −$4.00",
    "40 min earlier at 19:00 −$68.00",
    "8 h 31 min later at 04:11 on Thu +$300.00",
  ]
  tab.click("Compare all")
  expect tab.texts(css("tbody td"))[2..]
    == ["$1,104.00", "$1,020.00", "−$84.00", "Get back 40 min earlier, at 19:00 −$68.00"]
  tab.click("Make this draft the baseline")
  tab.click("Delete 9.1")
  expect tab.texts(css("tbody td"))[2..]
    == ["$1,020.00", "$1,104.00", "+$84.00", "Get back 40 min earlier, at 19:00 −$96.00"]
}
