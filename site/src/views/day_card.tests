import test_tabs
import ./browsing { open_journey, ruled, total }
import ../rules/journeys { journey }

with test_tabs

test "a meal that the clocks jump over is paid, and its reason says where it went" {
  tab = open_journey(journey(:ottawa, [
    ("2025-06-02T22:00", :paris, "2025-06-03T10:45"),
    ("2025-06-05T13:00", :ottawa, "2025-06-05T15:00"),
  ]))
  expect ruled(tab, "Tue 3 Jun", :breakfast)
    == ["$35.00", "While the clocks jump, at the general rate of $35.00. §4.1"]
  expect total(tab) == "$910.00"
}
