// What a reason says would happen if an earlier connection were a stay. ../recounts.tests checks
// that on generated trips.
import test_tabs { BrowserTab, css }
import ./browsing { amounts, citing, enter, open_journey, ruled, total, unmark }
import ../rules/clauses { Item }
import ../rules/journeys { journey, with_connections }
import ../rules/places { Place }

with test_tabs

// The reasons on a date that say what it would be, with the item that gives each.
fn supposed(tab: BrowserTab, date: Str) -> List<(Item, Text)> {
  Item.all.flat_map(item => {
    ruled(tab, date, item).filter(text => text.contains("If it were")).map(text => (item, text))
  })
}

fn saying(items: [Item], city: Str, hours: Int, stay_day: Int) -> List<(Item, Text)> {
  text = "The connection in {city} lasts {hours} h, under 8 h, so it counts as travel. If it were a stay, this would be day {stay_day}. §7.1"
  items.map(item => (item, text))
}

// Five weeks in Vancouver, and then an hour there on the way from Victoria to Whitehorse.
fn open_from_whitehorse(rest: List<(Str, Place, Str)>, connections: [Int]) -> BrowserTab {
  so_far: List<(Str, Place, Str)> = [
    ("2025-06-02T08:00", :vancouver, "2025-06-02T10:00"),
    ("2025-07-07T08:00", :victoria, "2025-07-07T08:30"),
    ("2025-07-08T16:00", :vancouver, "2025-07-08T16:30"),
    ("2025-07-08T17:30", :whitehorse, "2025-07-08T20:00"),
    ("2025-07-10T08:00", :vancouver, "2025-07-10T10:30"),
  ]
  open_journey(with_connections(journey(:ottawa, so_far + rest), connections))
}

test "nothing is said of one connection that's only true of two together" {
  tab = open_from_whitehorse(
    [
      ("2025-07-10T12:30", :victoria, "2025-07-10T13:00"),
      ("2025-07-11T16:00", :vancouver, "2025-07-11T16:30"),
      ("2025-07-14T08:00", :ottawa, "2025-07-14T15:40"),
    ],
    [2, 4],
  )
  expect total(tab) == "$14,408.25" and amounts(tab, "Sat 12 Jul") == "$25.00 $28.00 $57.00 $240.00"
  expect supposed(tab, "Sat 12 Jul") == []
  unmark(tab, 3)
  expect total(tab) == "$14,355.00" and amounts(tab, "Sat 12 Jul") == "$25.00 $28.00 $57.00 $240.00"
  expect supposed(tab, "Sat 12 Jul") == saying(Item.all, "Vancouver", 2, 41)
  unmark(tab, 5)
  expect ruled(tab, "Sat 12 Jul", :night).has("Day 41 of the stay, so 75% is paid. §5.1")
  expect total(tab) == "$14,085.50"
}

test "a connection on the way home doesn't hide an earlier one that changes an amount" {
  tab = open_from_whitehorse(
    [
      ("2025-07-12T08:00", :toronto, "2025-07-12T15:30"),
      ("2025-07-12T19:00", :ottawa, "2025-07-12T20:00"),
    ],
    [2, 5],
  )
  expect supposed(tab, "Sat 12 Jul") == saying([:breakfast, :lunch, :dinner], "Vancouver", 1, 41)
  unmark(tab, 3)
  expect amounts(tab, "Sat 12 Jul") == "$18.75 $21.00 $42.75 —"
}

test "an earlier connection isn't blamed for what one on the way home does" {
  tickets = journey(:ottawa, [
    ("2025-06-02T08:00", :vancouver, "2025-06-02T10:00"),
    ("2025-06-02T11:00", :victoria, "2025-06-02T11:30"),
    ("2025-06-06T09:00", :vancouver, "2025-06-06T09:30"),
    ("2025-07-11T08:00", :toronto, "2025-07-11T15:30"),
    ("2025-07-11T19:00", :ottawa, "2025-07-11T20:00"),
  ])
  tab = open_journey(with_connections(tickets, [0, 3]))
  expect supposed(tab, "Fri 11 Jul") == [] and total(tab) == "$13,070.00"
}

fn dinner_on_the_way_home(date: Str, label: Str) -> List<(Item, Text)> {
  tickets = journey(:halifax, [
    ("2025-04-01T06:00", :iqaluit, "2025-04-01T10:00"),
    ("2025-{date}T11:00", :ottawa, "2025-{date}T14:10"),
    ("2025-{date}T16:10", :montreal, "2025-{date}T17:10"),
    ("2025-{date}T18:10", :halifax, "2025-{date}T20:40"),
  ])
  supposed(open_journey(with_connections(tickets, [1, 2])), label)
}

test "an earlier connection on the way home is cited for its day, and not for its city's rates" {
  (date, label, items): (Str, Str, List<Item>) =
    each(("05-06", "Tue 6 May", [:dinner]), ("04-03", "Thu 3 Apr", []))
  expect dinner_on_the_way_home(date, label) == saying(items, "Ottawa", 2, 1)
}

test "an earlier connection is cited by a dinner that would be left less, were it and lunch day 1" {
  tickets = journey(:ottawa, [
    ("2025-06-02T08:00", :vancouver, "2025-06-02T10:00"),
    ("2025-07-07T07:30", :victoria, "2025-07-07T08:00"),
    ("2025-07-07T14:00", :vancouver, "2025-07-07T14:30"),
    ("2025-07-07T15:30", :toronto, "2025-07-07T23:00"),
    ("2025-07-07T23:30", :ottawa, "2025-07-08T00:30"),
  ])
  tab = open_journey(with_connections(tickets, [1, 2, 3]))
  tab.click("Apply 8.1")
  tab.click("Add a clause to Daily maximum")
  enter(tab, "Maximum in 9.1", "53")
  expect amounts(tab, "Mon 7 Jul") == "$18.75 $21.00 $13.25 —"
  expect supposed(tab, "Mon 7 Jul")
    == saying([:dinner], "Victoria", 6, 1) + saying([:dinner], "Vancouver", 1, 1)
  unmark(tab, 3)
  expect amounts(tab, "Mon 7 Jul") == "$18.75 $28.00 $6.25 —"
}

const back_to_winnipeg = with_connections(
  journey(:ottawa, [
    ("2025-06-02T06:00", :winnipeg, "2025-06-02T08:00"),
    ("2025-06-02T13:00", :rankin_inlet, "2025-06-02T15:30"),
    ("2025-06-04T09:00", :winnipeg, "2025-06-04T11:30"),
    ("2025-07-10T07:00", :ottawa, "2025-07-10T10:30"),
  ]),
  [0],
)

test "a connection starts no stay to resume, and is cited on just the days that this changes" {
  tab = open_journey(back_to_winnipeg)
  expect ruled(tab, "Wed 2 Jul", :night) == [
    "$190.00",
    "In Winnipeg, at the provincial rate of $190.00. §4.2",
    "The connection in Winnipeg lasts 5 h, under 8 h, so it counts as travel. If it were a stay, this would be day 31. §7.1",
  ]
  tab.click("Show every day to Tue 1 Jul")
  cites = ["Tue 1", "Wed 2", "Thu 3", "Fri 4"].map(
    date => tab.count(css("[aria-label='{date} Jul'] .citation", text: "§7.1"))
  )
  expect cites == [0, 4, 4, 0]
  tab.click("Apply 7.1")
  expect ruled(tab, "Wed 2 Jul", :night)[0] == "$142.50"
}

// As day 29, the meals come to 25 + 28 + 57. As day 31, they'd come to 18.75 + 21 + 42.75.
test "an earlier connection is cited only where the amount after a maximum's cut would change" {
  tab = open_journey(back_to_winnipeg)
  tab.click("Add a clause to Daily maximum")
  cases: List<(Text, List<Item>)> = [
    ("90", [:breakfast, :lunch, :dinner, :night]),
    ("95.75", [:breakfast, :lunch, :night]),
    ("30", [:breakfast, :lunch, :night]),
    ("10", [:night]),
  ]
  for (maximum, cited) in cases {
    enter(tab, "Maximum in 9.1", maximum)
    expect citing(tab, "Wed 2 Jul", "7.1") == cited
  }
}

test "an earlier connection is cited by an unpaid breakfast that would leave dinner more" {
  tab = open_journey(back_to_winnipeg)
  tab.type("Item in 7.1", "breakfast")
  tab.click("Apply 6.2")
  tab.click("Breakfast provided on Wed 2 Jul")
  expect citing(tab, "Wed 2 Jul", "7.1") == []
  tab.click("Add a clause to Daily maximum")
  enter(tab, "Maximum in 9.1", "80")
  expect ruled(tab, "Wed 2 Jul", :dinner)[0] == "$34.00"
    and citing(tab, "Wed 2 Jul", "7.1") == [:breakfast]
  tab.click("Apply 7.1")
  expect ruled(tab, "Wed 2 Jul", :dinner)[0] == "$40.25"
}
