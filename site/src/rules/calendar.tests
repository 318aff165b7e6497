import ./clock { hours }
import ./journeys { day, journey }

fn minutes_on(itinerary: Itinerary, date: Str) -> Int {
  cut(itinerary).filter(piece => piece.date() == day(date)).sum(piece => piece.minutes())
}

test "a day is 23 hours long when the clocks go forward, and 25 when they go back" {
  year = journey(:ottawa, [
    ("2027-03-12T07:00", :toronto, "2027-03-12T08:00"),
    ("2027-11-09T16:00", :ottawa, "2027-11-09T17:00"),
  ])
  expect minutes_on(year, "2027-03-13") == hours(24)
  expect minutes_on(year, "2027-03-14") == hours(23)
  expect minutes_on(year, "2027-11-07") == hours(25)
}

test "a day is cut short on the way to Tokyo, and comes twice on the way back" {
  pacific = journey(:ottawa, [
    ("2027-02-01T13:00", :tokyo, "2027-02-02T16:00"),
    ("2027-02-05T18:00", :ottawa, "2027-02-05T16:00"),
  ])

  // The flight lands at 02:00 by Ottawa's clocks, and there are eight hours left in Tokyo's day.
  expect minutes_on(pacific, "2027-02-01") == hours(11)
  expect minutes_on(pacific, "2027-02-02") == hours(10)
  expect minutes_on(pacific, "2027-02-05") == hours(24)
  expect minutes_on(pacific, "2027-02-06") == hours(6)
}

test "a leg keeps the clock that it left on, and a stop has the position of the leg before it" {
  tour = journey(:ottawa, [
    ("2027-02-01T07:00", :toronto, "2027-02-01T08:00"),
    ("2027-02-01T10:00", :chicago, "2027-02-01T11:00"),
    ("2027-02-01T16:00", :ottawa, "2027-02-01T19:00"),
  ])
  expect cut(tour).map(piece => (piece.stage.clock, piece.stage.leg, piece.stage.is_travelling))
    == [
      (:ottawa, 0, true),
      (:toronto, 0, false),
      (:toronto, 1, true),
      (:chicago, 1, false),
      (:chicago, 2, true),
    ]
}
