import ./rules/journeys { journey }

test "a move is in real minutes, and its new time allows for the clocks changing" {
  spring = journey(:ottawa, [
    ("2027-03-14T01:30", :toronto, "2027-03-14T04:00"),
    ("2027-03-15T00:10", :ottawa, "2027-03-15T01:10"),
  ])
  expect describe(spring, Cliff { end: :departure, minutes: 45, difference: 1 })
    == "Leave 45 min later, at 03:15"
  expect describe(spring, Cliff { end: :homecoming, minutes: -80, difference: 1 })
    == "Get back 1 h 20 min earlier, at 23:50 on Sun"
}
