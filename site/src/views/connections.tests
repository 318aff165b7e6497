// Section 7, as the officer sees it.
import test_tabs { css }
import ./browsing { enter, nearest_on, open_journey, open_sample, ruled, set_leg, total, unmark }
import ../rules/journeys { journey, through_calgary, to_rankin_inlet, with_connections }

with test_tabs

test "the sample's dinners around its connections have Sydney's rate" {
  tab = open_sample("Across the date line")
  expect total(tab) == "$1,060.00"
  expect ruled(tab, "Mon 22 Feb", :dinner)[..3] == [
    "$75.00",
    "En route, at the general rate of $75.00. §4.1",
    "The connection in Vancouver lasts 1 h 55 min, under 8 h, so it counts as travel. This is on the way to Sydney, and has its rates. §7.1",
  ]
  expect ruled(tab, "Fri 26 Feb", :dinner)[..3] == [
    "$75.00",
    "En route, at the general rate of $75.00. §4.1",
    "The connection in Vancouver lasts 5 h, under 8 h, so it counts as travel. This is on the way home, as day 3 in Sydney. §7.1",
  ]
}

test "7.1 and 8.1 say what difference they make, and are part of the baseline" {
  tab = open_sample("Across the date line")
  expect tab.texts(css(".effect"))[13..]
    == ["Changes 1 trip, by +$36.00.", "Makes no difference to any sample trip."]
  tab.click("Apply 7.1")
  expect total(tab) == "$1,024.00"
  tab.click("Compare all")
  expect tab.texts(css("tbody td")).chunks(6).any(cells => {
    cells[..5] == ["Across the date line", "97 h 10 min", "$1,060.00", "$1,024.00", "−$36.00"]
  })
}

test "the nearest change is sought through connections, and can be kept" {
  tab = open_sample("Across the date line")
  expect ["Mon 22", "Tue 23", "Thu 25"].map(date => nearest_on(tab, "{date} Feb")) == [
    "Nearest change: Leave 4 h later, at 22:00 −$75.00",
    "Nearest change: Leave 2 h 16 min later, at 20:16 +$75.00",
    "Nearest change: Get back 10 h 30 min earlier, at 08:40 −$260.00",
  ]
  tab.click("Try it for Mon 22 Feb")
  tab.click("Keep these times")
  expect tab.texts(css(".route li")) == [
    "Mon 22 Feb 2027 Ottawa 22:00 to Vancouver 01:20 on Tue connection",
    "Tue 23 Feb 2027 Vancouver 03:15 to Sydney 12:45 on Wed",
    "Fri 26 Feb 2027 Sydney 11:30 to Vancouver 07:30 connection",
    "Fri 26 Feb 2027 Vancouver 12:30 to Ottawa 19:10",
  ]
  expect ruled(tab, "Mon 22 Feb", :night) is ["$0.00", why]
    and why.ends_with("It earns no night. §7.1")
  expect total(tab) == "$985.00"
  tab.click("Apply 7.1")
  expect total(tab) == "$1,207.00"
}

test "a time that's tried shows just what it would if it were typed in" {
  tried = open_sample("Across the date line")
  typed = open_sample("Across the date line", browser: "second")
  tried.click("Try it for Mon 22 Feb")
  typed.click("Edit trip")
  set_leg(typed, 1, leaves: "2027-02-22 22:00", arrives: "2027-02-23 01:20")
  set_leg(typed, 2, leaves: "2027-02-23 03:15", arrives: "2027-02-24 12:45")
  typed.click("Save trip")
  shown = css(".route li, .totals, .edge, .day-amount, .ruling, .nearest")
  expect tried.texts(shown) == typed.texts(shown) and total(typed) == "$985.00"
}

test "a connection's night is refused, and doesn't make the next a repeat" {
  tab = open_journey(through_calgary)
  expect total(tab) == "$700.00"
  expect ruled(tab, "Mon 2 Jun", :night) == [
    "$0.00",
    "The connection in Calgary lasts 1 h, under 8 h, so it counts as travel. It earns no night. §7.1",
    "$240.00",
    "In Vancouver, at the city rate of $240.00. §4.4",
  ]

  tab.click("Apply 7.1")
  expect total(tab) == "$650.00"
  expect ruled(tab, "Mon 2 Jun", :night) == [
    "$190.00",
    "In Calgary, at the provincial rate of $190.00. §4.2",
    "$0.00",
    "Comes round again on Vancouver time, and is counted once. §1.3",
  ]
}

test "a connection's night cites a failed condition, or else the first clause that covers it" {
  tab = open_journey(through_calgary)
  tab.click("Add a clause to Connections")
  expect ruled(tab, "Mon 2 Jun", :night)[1].ends_with("§7.1")
  enter(tab, "Hours in 7.1", "1")
  expect ruled(tab, "Mon 2 Jun", :night)[1].ends_with("§7.2")
  tab.click("Delete 7.1")
  expect tab.value("Hours in 7.1") == "8.0" and total(tab) == "$700.00"
  tab.click("Add a clause to Hours away")
  tab.type("Item in 3.3", "lodging")
  expect ruled(tab, "Mon 2 Jun", :night)[1] == "Away 1 h 30 min on that day, short of 4 h. §3.3"
}

test "a connection is measured in real time, and for the items that its clause covers" {
  tab = open_journey(
    with_connections(
      journey(:ottawa, [
        ("2025-03-08T23:20", :toronto, "2025-03-09T00:30"),
        ("2025-03-09T09:00", :washington, "2025-03-09T10:30"),
        ("2025-03-10T15:00", :ottawa, "2025-03-10T16:40"),
      ]),
      [0],
    )
  )
  expect tab.texts(css("[aria-label='Sat 8 Mar'] [data-outcome=refused] .reason")) == [
    "The connection in Toronto lasts 7 h 30 min, under 8 h, so it counts as travel. It earns no night. §7.1",
  ]
  expect ruled(tab, "Sun 9 Mar", :breakfast) == [
    "$35.00",
    "Connecting in Toronto, at the general rate of $35.00. §4.1",
    "The connection in Toronto lasts 7 h 30 min, under 8 h, so it counts as travel. This is on the way to Washington, and has its rates. §7.1",
  ]
  for (hours, expected) in [("7.6", "$495.00"), ("7.5", "$675.00"), ("8.0", "$495.00")] {
    enter(tab, "Hours in 7.1", hours)
    expect total(tab) == expected
  }

  for (scope, expected) in [("lodging", "$485.00"), ("a meal", "$685.00")] {
    tab.type("Item in 7.1", scope)
    expect total(tab) == expected
  }

  // It's still cited when it takes a meal to a city that has no rate.
  tab.click("Apply 4.1")
  expect ruled(tab, "Sun 9 Mar", :breakfast)
      is ["$0.00", "No clause gives a rate for Washington.", why]
    and why.ends_with("§7.1")
}

test "a marked stop that's long enough is a stay" {
  tab = open_journey(to_rankin_inlet)
  expect tab.texts(css(".day-amount")) == ["$468.00", "$468.00", "$307.00", "$25.00"]
  expect total(tab) == "$1,268.00"
  expect tab.texts(css(".nearest"))[2]
    == "Nearest change: Get back 2 h 1 min later, at 12:31 +$12.00"
  enter(tab, "Hours in 7.1", "20")
  expect tab.texts(css(".day-amount")) == ["$468.00", "$468.00", "$168.00", "$32.00"]
  expect total(tab) == "$1,136.00"
}

test "the way home through a connection keeps the last stay's rates and its count of days" {
  tab = open_journey(
    with_connections(
      journey(:toronto, [
        ("2025-04-01T06:00", :iqaluit, "2025-04-01T10:00"),
        ("2025-05-06T14:00", :ottawa, "2025-05-06T17:10"),
        ("2025-05-06T19:00", :toronto, "2025-05-06T20:05"),
      ]),
      [1],
    )
  )
  expect total(tab) == "$15,921.00"
  expect ruled(tab, "Tue 6 May", :dinner) == [
    "$72.00",
    "En route, at the territorial rate of $96.00. §4.3",
    "The connection in Ottawa lasts 1 h 50 min, under 8 h, so it counts as travel. This is on the way home, as day 36 in Iqaluit. §7.1",
    "Day 36 of the stay, so 75% is paid. §5.1",
  ]
  unmark(tab, 2)
  expect ruled(tab, "Tue 6 May", :dinner)[0] == "$57.00" and total(tab) == "$15,906.00"
}
