import random
import ./journeys { any_journey, any_tour, journey, to_rankin_inlet, with_connections }

fn leg(to: Place, departs: Int, arrives: Int) -> Leg {
  Leg { to, departs: first_instant + departs, arrives: first_instant + arrives }
}

test "legs that aren't a journey are refused, with the one that's at fault" {
  out = leg(:paris, 0, 10)
  expect flaw_in(:ottawa, [out]) == :no_destination
  expect flaw_in(:ottawa, [out, leg(:ottawa, 10, 20)]) is none
  expect flaw_in(:ottawa, [out, leg(:ottawa, 9, 20)]) == :leaves_before_arriving(1)
  expect flaw_in(:ottawa, [out, leg(:ottawa, 20, 20)]) == :arrives_before_leaving(1)
  expect flaw_in(:ottawa, [out, leg(:paris, 20, 30)]) == :goes_nowhere(1)
  expect flaw_in(:ottawa, [out, leg(:tokyo, 20, 30)]) == :never_gets_home
  expect flaw_in(:ottawa, [out, leg(:ottawa, 20, 30), leg(:paris, 40, 50)]) == :home_too_soon(1)
  expect flaw_in(:ottawa, [out, leg(:ottawa, 20, 366 * 1440)]) is none
  expect flaw_in(:ottawa, [out, leg(:ottawa, 20, 366 * 1440 + 1)]) == :too_long
}

test "some stop has to be unmarked, and home isn't a stop" {
  (first, second, last) = (each(false, true), each(false, true), each(false, true))
  legs = [
    Leg { ..leg(:paris, 0, 10), is_connection: first },
    Leg { ..leg(:tokyo, 20, 30), is_connection: second },
    Leg { ..leg(:ottawa, 40, 50), is_connection: last },
  ]
  expected: Flaw? = if last {
    :never_gets_home
  } else if first and second {
    :only_connections
  } else {
    none
  }

  expect flaw_in(:ottawa, legs) == expected
}

test "a shifted leg takes as long as it did" {
  booked = journey(:ottawa, [
    ("2027-02-01T07:00", :halifax, "2027-02-01T10:00"),
    ("2027-02-02T16:00", :ottawa, "2027-02-02T17:00"),
  ])
  expect booked.shifted(Shift { departure: -30, homecoming: 65 }) == journey(:ottawa, [
    ("2027-02-01T06:30", :halifax, "2027-02-01T09:30"),
    ("2027-02-02T17:05", :ottawa, "2027-02-02T18:05"),
  ])
}

test "a move takes along the legs that connect with its end, and no others" {
  cases: List<(List<Int>, List<Int>)> = [
    ([], [-30, 0, 0, 0, 65]),
    ([0, 1, 3], [-30, -30, -30, 65, 65]),
    ([1, 2], [-30, 0, 0, 0, 65]),
    ([1, 2, 3], [-30, 65, 65, 65, 65]),
  ]
  for (stops, expected) in cases {
    booked = with_connections(to_rankin_inlet, stops)
    moved = booked.shifted(Shift { departure: -30, homecoming: 65 }) else panic("those times fit")
    for index, was in booked.legs {
      expect moved.legs[index] == Leg {
        ..was,
        departs: was.departs + expected[index],
        arrives: was.arrives + expected[index],
      }
    }
  }
}

test "an end can be moved by its slack, and no further" (
  seed: u64,
  end: End,
  has_connections: Bool,
) {
  var rng = random.new(seed)
  itinerary = if has_connections { any_tour(edit rng) } else { any_journey(edit rng) }
  (earliest, latest) = itinerary.slack(end)
  for minutes in [earliest - 1, earliest, 0, latest, latest + 1] {
    moved = itinerary.shifted(Shift {}.plus(end, minutes))
    expect (moved is not none) == (earliest <= minutes <= latest)
  }
}
