import test_tabs { css, open_tab }

with test_tabs

test "the trips are listed with the closest call first" {
  tab = open_tab("/")
  tab.click("Compare all")
  expect tab.texts(css("tbody td:last-child")) == [
    "Get back 5 min earlier, at 13:00 −$45.00",
    "Leave 6 min later, at 08:21 −$28.00",
    "Get back 10 min earlier, at 19:00 −$75.00",
    "Leave 10 min later, at 07:00 −$32.00",
    "Leave 11 min earlier, at 06:59 +$25.00",
    "Leave 20 min earlier, at 19:40 +$190.00",
  ]
  tab.click("Overnight to Brussels")
  expect tab.texts(css(".trip h2")) == ["Overnight to Brussels"]
}

test "a change to the draft is measured against the baseline, until it becomes the baseline" {
  tab = open_tab("/")
  expect tab.count(css(".tile .difference")) == 0
  tab.click("Apply 2.1")
  expect tab.texts(css(".tile .difference")) == ["+$25.00", "+$25.00"]
  tab.click("Compare all")
  expect tab.texts(css("tbody tr:has(.link) td")).chunks(6).any(cells => {
    cells[..5] == ["Conference in Vancouver", "59 h 35 min", "$680.00", "$705.00", "+$25.00"]
  })

  expect tab.texts(css(".overall"))
    == ["Together they come to $18,659.00, against $18,609.00 under the baseline. +$50.00"]
  tab.click("Make this draft the baseline")
  expect tab.texts(css(".overall"))
    == ["Together they come to $18,659.00, against $18,659.00 under the baseline."]
  expect tab.is_disabled("Make this draft the baseline")
}

test "a closest call is by this draft, and not by the baseline" {
  tab = open_tab("/")
  tab.click("Apply 2.1")
  tab.click("Compare all")
  calls = tab.texts(css("tbody td:last-child"))
  expect calls.has("Get back 16 min later, at 19:01 +$57.00")
  expect not calls.has("Leave 11 min earlier, at 06:59 +$25.00")
}

test "a trip with no closest call says how far its ends could go, if that's short of 24 hours" {
  tab = open_tab("/")
  for number in 1..=4 { tab.click("Apply 4.{number}") }
  tab.click("Compare all")
  calls = Map.of(tab.texts(css("tbody td")).chunks(6).list(), cells => (cells[0], cells[5]))
  expect calls.get("Conference in Vancouver") == "None within 24 h"
  expect calls.get("A day in Montréal")
    == "None that fits within 24 h. Leaving could go only 2 h 5 min later, and getting back only 2 h 5 min earlier."
}
