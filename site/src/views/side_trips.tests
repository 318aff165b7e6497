// Section 8, as the officer sees it.
import test_tabs { BrowserTab }
import ./browsing { amounts, enter, open_journey, ruled, total }
import ../rules/journeys { journey }
import ../rules/places { Place }

with test_tabs

// Two months in Iqaluit. Each side trip to Rankin Inlet goes out and comes back on a day in May.
fn open_with_side_trips(days: [(Str, Str)]) -> BrowserTab {
  var tickets: List<(Text, Place, Text)> = [("2025-04-01T06:00", :iqaluit, "2025-04-01T09:10")]
  for (out, back) in days {
    tickets.push(("2025-05-{out}T08:00", :rankin_inlet, "2025-05-{out}T09:00"))
    tickets.push(("2025-05-{back}T16:00", :iqaluit, "2025-05-{back}T19:00"))
  }

  tickets.push(("2025-05-30T14:00", :ottawa, "2025-05-30T17:10"))
  open_journey(journey(:ottawa, tickets.map(it => (it.0[..], it.1, it.2[..]))))
}

test "a short absence doesn't end a stay, and isn't part of it" {
  tab = open_with_side_trips([("05", "05")])
  expect amounts(tab, "Mon 5 May") == "$24.00 $40.00 $96.00 $225.00"
  expect ruled(tab, "Mon 5 May", :night)[1..] == [
    "In Iqaluit, at the territorial rate of $300.00. §4.3",
    "Away from Iqaluit for 11 h, under 48 h, so the stay still counts from Tue 1 Apr. §8.1",
    "Day 35 of the stay, so 75% is paid. §5.1",
  ]
  expect total(tab) == "$24,307.00"
  for (hours, expected) in [("11.1", "$24,307.00"), ("11.0", "$27,208.00")] {
    enter(tab, "Hours in 8.1", hours)
    expect total(tab) == expected
  }
}

test "each absence from a stay is judged alone" {
  tab = open_with_side_trips([("05", "05"), ("20", "21")])
  expect ruled(tab, "Wed 21 May", :night)[2..] == [
    "Away from Iqaluit for 35 h, under 48 h, so the stay still counts from Tue 1 Apr. §8.1",
    "Day 51 of the stay, so 75% is paid. §5.1",
  ]
  expect total(tab) == "$24,458.00"
  enter(tab, "Hours in 8.1", "24")
  expect ruled(tab, "Wed 21 May", :night)
    == ["$300.00", "In Iqaluit, at the territorial rate of $300.00. §4.3"]
  expect total(tab) == "$25,487.00"
}

test "any one clause on side trips resumes a stay, and the first that's on is cited" {
  tab = open_with_side_trips([("05", "05")])
  tab.click("Add a clause to Side trips")
  expect ruled(tab, "Mon 5 May", :night)[2].ends_with("§8.1")
  tab.click("Apply 8.1")
  expect ruled(tab, "Mon 5 May", :night)[2].ends_with("§8.2") and total(tab) == "$24,307.00"
  tab.click("Delete 8.2")
  expect total(tab) == "$27,208.00"
}
