// Section 8, as the officer sees it.
import test_tabs { BrowserTab, css }
import ./browsing { amounts, citing, enter, open_journey, ruled, total }
import ../rules/clauses { Item }
import ../rules/journeys { journey, with_connections }
import ../rules/places { Place }

with test_tabs

// Two months in Iqaluit. Each side trip to Rankin Inlet goes out and comes back on a day in May.
fn open_with_side_trips(days: [(Str, Str)]) -> BrowserTab {
  var tickets: List<(Text, Place, Text)> = [("2025-04-01T06:00", :iqaluit, "2025-04-01T09:10")]
  for (out, back) in days {
    tickets.push(("2025-05-{out}T08:00", :rankin_inlet, "2025-05-{out}T09:00"))
    tickets.push(("2025-05-{back}T16:00", :iqaluit, "2025-05-{back}T19:00"))
  }

  tickets.push(("2025-05-30T14:00", :ottawa, "2025-05-30T17:10"))
  open_journey(journey(:ottawa, tickets.map(it => (it.0[..], it.1, it.2[..]))))
}

test "a short absence doesn't end a stay, and isn't part of it" {
  tab = open_with_side_trips([("05", "05")])
  expect amounts(tab, "Mon 5 May") == "$24.00 $40.00 $96.00 $225.00"
  expect ruled(tab, "Mon 5 May", :night)[1..] == [
    "In Iqaluit, at the territorial rate of $300.00. §4.3",
    "Away from Iqaluit for 11 h, under 48 h, so the stay still counts from Tue 1 Apr. §8.1",
    "Day 35 of the stay, so 75% is paid. §5.1",
  ]
  expect total(tab) == "$24,307.00"
  for (hours, expected) in [("11.1", "$24,307.00"), ("11.0", "$27,208.00")] {
    enter(tab, "Hours in 8.1", hours)
    expect total(tab) == expected
  }
}

test "each absence is judged alone" {
  tab = open_with_side_trips([("05", "05"), ("20", "21")])
  expect ruled(tab, "Wed 21 May", :night)[2..] == [
    "Away from Iqaluit for 35 h, under 48 h, so the stay still counts from Tue 1 Apr. §8.1",
    "Day 51 of the stay, so 75% is paid. §5.1",
  ]
  expect total(tab) == "$24,458.00"
  enter(tab, "Hours in 8.1", "24")
  expect ruled(tab, "Wed 21 May", :night)
    == ["$300.00", "In Iqaluit, at the territorial rate of $300.00. §4.3"]
  expect total(tab) == "$25,487.00"
}

test "any one clause that's on is enough, and the first is cited" {
  tab = open_with_side_trips([("05", "05")])
  tab.click("Add a clause to Side trips")
  expect ruled(tab, "Mon 5 May", :night)[2].ends_with("§8.1")
  tab.click("Apply 8.1")
  expect ruled(tab, "Mon 5 May", :night)[2].ends_with("§8.2") and total(tab) == "$24,307.00"
  tab.click("Delete 8.2")
  expect total(tab) == "$27,208.00"
}

const back_to_winnipeg = with_connections(
  journey(:ottawa, [
    ("2025-06-02T06:00", :winnipeg, "2025-06-02T08:00"),
    ("2025-06-02T13:00", :rankin_inlet, "2025-06-02T15:30"),
    ("2025-06-04T09:00", :winnipeg, "2025-06-04T11:30"),
    ("2025-07-10T07:00", :ottawa, "2025-07-10T10:30"),
  ]),
  [0],
)

test "a connection starts no stay to resume, and is cited on just the days that this changes" {
  tab = open_journey(back_to_winnipeg)
  expect ruled(tab, "Wed 2 Jul", :night) == [
    "$190.00",
    "In Winnipeg, at the provincial rate of $190.00. §4.2",
    "The connection in Winnipeg lasts 5 h, under 8 h, so it counts as travel. If it were a stay, this would be day 31. §7.1",
  ]
  tab.click("Show every day to Tue 1 Jul")
  cites = ["Tue 1", "Wed 2", "Thu 3", "Fri 4"].map(
    date => tab.count(css("[aria-label='{date} Jul'] .citation", text: "§7.1"))
  )
  expect cites == [0, 4, 4, 0]
  tab.click("Apply 7.1")
  expect ruled(tab, "Wed 2 Jul", :night)[0] == "$142.50"
}

// As day 29, the meals come to 25 + 28 + 57. As day 31, they'd come to 18.75 + 21 + 42.75.
test "under a maximum, that connection is cited only where the amount after the cut would change" {
  tab = open_journey(back_to_winnipeg)
  tab.click("Add a clause to Daily maximum")
  cases: List<(Text, List<Item>)> = [
    ("90", [:breakfast, :lunch, :dinner, :night]),
    ("95.75", [:breakfast, :lunch, :night]),
    ("30", [:breakfast, :lunch, :night]),
    ("10", [:night]),
  ]
  for (maximum, cited) in cases {
    enter(tab, "Maximum in 9.1", maximum)
    expect citing(tab, "Wed 2 Jul", "7.1") == cited
  }
}

test "it's cited by a breakfast that pays nothing either way, but would leave dinner more" {
  tab = open_journey(back_to_winnipeg)
  tab.type("Item in 7.1", "breakfast")
  tab.click("Apply 6.2")
  tab.click("Breakfast provided on Wed 2 Jul")
  expect citing(tab, "Wed 2 Jul", "7.1") == []
  tab.click("Add a clause to Daily maximum")
  enter(tab, "Maximum in 9.1", "80")
  expect ruled(tab, "Wed 2 Jul", :dinner)[0] == "$34.00"
    and citing(tab, "Wed 2 Jul", "7.1") == [:breakfast]
  tab.click("Apply 7.1")
  expect ruled(tab, "Wed 2 Jul", :dinner)[0] == "$40.25"
}
