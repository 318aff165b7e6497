import test_tabs { css }
import ./browsing { nights, open_journey, open_with, ruled, total }
import ../rules/journeys { day, journey, trip_of, via_auckland }
import ../rules/trip { Tick }

with test_tabs

test "two nights that share a date are ticked separately" {
  tab = open_journey(via_auckland)
  expect nights(tab, "Fri 5 Feb") == ["$260.00", "$260.00"]
  expect tab.count(css(`[aria-label="Fri 5 Feb"] .item:last-child input`)) == 2
  tab.click("Night provided in Honolulu on Fri 5 Feb")
  expect nights(tab, "Fri 5 Feb") == ["$260.00", "$0.00"]
  tab.click("Night provided in Auckland on Fri 5 Feb")
  tab.click("Night provided in Honolulu on Fri 5 Feb")
  tab.reload()
  expect nights(tab, "Fri 5 Feb") == ["$0.00", "$260.00"]
  expect tab.is_checked("Night provided in Auckland on Fri 5 Feb")
  expect not tab.is_checked("Night provided in Honolulu on Fri 5 Feb")
}

test "a night's tick that was saved without a city still counts, and can be taken off" {
  tab = open_with(trip_of(via_auckland, provided: [Tick { date: day("2027-02-05"), item: :night }]))
  expect nights(tab, "Fri 5 Feb") == ["$0.00", "$0.00"]
  expect tab.is_checked("Night provided in Honolulu on Fri 5 Feb")
  tab.click("Night provided in Auckland on Fri 5 Feb")
  expect nights(tab, "Fri 5 Feb") == ["$260.00", "$260.00"]
}

test "a meal that the clocks jump over is paid, and its reason says where it went" {
  tab = open_journey(journey(:ottawa, [
    ("2025-06-02T22:00", :paris, "2025-06-03T10:45"),
    ("2025-06-05T13:00", :ottawa, "2025-06-05T15:00"),
  ]))
  expect ruled(tab, "Tue 3 Jun", :breakfast)
    == ["$35.00", "While the clocks jump, at the general rate of $35.00. §4.1"]
  expect total(tab) == "$910.00"
}
