import random
import ./rules/journeys { any_connections, any_journey, trip_of }
import ./samples { sample_trips }

test "a trip that's opened and saved untouched keeps its instants and its connections" (seed: u64) {
  var rng = random.new(seed)
  unmarked = any_journey(edit rng)
  journey = any_connections(edit rng, unmarked)
  expect form_of(trip_of(journey)).itinerary() == journey
}

test "adding a stop and removing it leaves the trip as it was" {
  var form = form_of(sample_trips[0])
  form.add_stop()
  expect form.itinerary() fails Problem {
    text: "Leg 2’s arrival needs a time on the 24-hour clock, such as 18:30.",
  }

  form.remove_stop(1)
  expect form == form_of(sample_trips[0])
}

test "a date that's missing or far away is refused" {
  var form = form_of(sample_trips[0])
  form.legs[0].leaves.date = none
  expect form.itinerary() fails Problem { text: "Leg 1’s departure needs a date." }
  for year in [27, 2019, 2060, 9999] {
    form.legs[0].leaves.date = time.Date.of(year, 2, 8)
    expect form.itinerary() fails Problem {
      text: "Leg 1’s departure has to be in the years 2020 to 2059.",
    }
  }
}

test "a time in the hour that's repeated is opened as the one that was saved" {
  for is_second in [false, true] {
    var form = form_of(sample_trips[2])
    form.legs[1].leaves = When { date: time.Date.of(2027, 11, 7), time: "00:30" }
    form.legs[1].arrives = When { date: time.Date.of(2027, 11, 7), time: "01:30", is_second }
    expect form_of(Trip { ..sample_trips[2], itinerary: form.itinerary() }) == form
  }
}

type Year = Int where 1 <= it <= 9999

// The editor asks all of these at each keystroke.
test "any date that can be typed is either a trip or a problem, and never a panic" (
  year: Year,
  place: Place,
  is_arrival: Bool,
) {
  var form = form_of(sample_trips[0])
  edit when = if is_arrival { form.legs[1].arrives } else { form.legs[0].leaves }
  when.date = time.Date.of(year, 2, 9)
  expect not when.is_ambiguous(place)
  is_known = first_year <= year <= last_year
  expect is_known or form.minutes_of(Int(is_arrival)) is none
  expect (form.problem() else "").ends_with("has to be in the years 2020 to 2059.") == not is_known
}
