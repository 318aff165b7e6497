import ./rules/cliffs { sweep_both_ends }
import ./rules/itinerary { Leg, Shift }
import ./rules/journeys { journey, reading, trip_of }
import ./rules/places { Place }
import ./rules/trip { Trip }
import ./samples { sample_draft, sample_trips }

fn stairs_for(sample: Trip, end: End) -> Staircase {
  staircase_of(sample.itinerary, sweep_both_ends(sample_draft, sample), end)
}

test "the day on which the clocks go forward is drawn 23 hours wide" {
  stairs = stairs_for(sample_trips[2], :homecoming)
  expect stairs.to - stairs.from == hours(23)
  expect stairs.now - stairs.from == hours(7, minutes: 40)
  expect stairs.gaps().is_empty()
}

test "times that would miss the next leg are a gap, and a larger total is drawn higher" {
  stairs = stairs_for(sample_trips[1], :departure)
  expect stairs.gaps() == [(stairs.from + hours(10, minutes: 21), stairs.to)]
  expect stairs.treads.map(tread => tread.total) == [243, 53, 28, 0]
  expect stairs.height(243) == 80.0 and stairs.height(0) == 22.0
}

test "all of the 25 hours can be tried on the day that the clocks go back" {
  itinerary = journey(:ottawa, [
    ("2027-11-03T08:00", :toronto, "2027-11-03T09:00"),
    ("2027-11-07T22:50", :ottawa, "2027-11-07T23:50"),
  ])
  stairs = stairs_for(trip_of(itinerary), :homecoming)
  expect stairs.to - stairs.from == hours(25) and stairs.gaps().is_empty()
}

test "a chart's gaps are just the times at which the trip can't be made" (end: End) {
  date = each("2027-03-14", "2027-07-05", "2027-11-07")
  now = Place.ottawa.instants_at(reading("{date}T{each("00:00", "12:00", "23:59")}"))[0]
  stay = each(0, hours(3), hours(72))
  departs = if end == :departure { now } else { now - stay - hours(2) }
  back = departs + hours(1) + stay
  itinerary = Itinerary {
    home: :ottawa,
    legs: [
      Leg { to: :toronto, departs, arrives: departs + hours(1) },
      Leg { to: :ottawa, departs: back, arrives: back + hours(1) },
    ],
  }

  stairs = stairs_for(trip_of(itinerary), end)
  for instant in stairs.from..stairs.to {
    is_in_gap = stairs.gaps().any(((from, to)) => from <= instant < to)
    expect is_in_gap == (itinerary.shifted(Shift {}.plus(end, instant - now)) is none)
  }
}
