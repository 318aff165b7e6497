import ./rules/calendar { cut }
import ./rules/journeys { day, with_connections }
import ./samples { sample_trips }
import ./words { clock_time }

fn drawn(sample: Int, date: Str) -> List<Text> {
  journey = sample_trips[sample].itinerary
  lanes_on(journey, cut(journey), day(date)).map(
    lane => lane.map(bar => "{clock_time(bar.from)} {bar.label} {clock_time(bar.to)}").join(", ")
  )
}

fn noted(sample: Int, date: Str) -> List<Text> {
  clock_notes(sample_trips[sample].itinerary, cut(sample_trips[sample].itinerary), day(date))
}

test "a date that's lived twice has two lanes" {
  expect drawn(4, "2027-02-26") == [
    "00:00 Sydney 11:30, 11:30 To Vancouver 00:00",
    "07:30 Vancouver 12:30, 12:30 To Ottawa 17:10",
  ]
  expect noted(4, "2027-02-26") == [
    "The clock goes back 18 h on reaching Vancouver.",
    "The clock goes forward 2 h on reaching Ottawa.",
  ]
  expect noted(4, "2027-02-27") == [
    "The clock goes back 18 h on reaching Vancouver.",
    "This date is only reached on Sydney time. The trip ends before it begins at home.",
  ]
}

test "an hour that's skipped leaves a gap" {
  expect drawn(2, "2027-03-14")
    == ["00:00 Toronto 02:00, 03:00 Toronto 07:30, 07:30 To Ottawa 08:40"]
  expect noted(2, "2027-03-14") == ["The clocks go forward 1 h in Toronto."]
  expect noted(2, "2027-03-13").is_empty()
}

test "a connection is noted on each date that it touches, even if it takes no time" {
  cases: List<(Text, List<Text>)> = [
    ("01T23:00", ["Connection in Toronto, 0 min.", ""]),
    ("02T00:00", ["Connection in Toronto, 1 h.", ""]),
    ("02T00:01", ["Connection in Toronto, 1 h 1 min.", "Connection in Toronto, 1 h 1 min."]),
  ]
  for (leaves, expected) in cases {
    unmarked = journeys.journey(:ottawa, [
      ("2027-02-01T22:00", :toronto, "2027-02-01T23:00"),
      ("2027-02-{leaves}", :washington, "2027-02-02T02:00"),
      ("2027-02-03T15:00", :ottawa, "2027-02-03T17:00"),
    ])
    dates = [day("2027-02-01"), day("2027-02-02")]
    expect dates.map(date => connection_notes(with_connections(unmarked, [0]), date).join(" "))
      == expected
  }
}
