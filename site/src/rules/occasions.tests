import random
import ./calendar
import ./journeys { any_journey, day, journey }

fn found_in(itinerary: Itinerary) -> List<Occasion> {
  occasions_in(Definitions {}, itinerary, calendar.cut(itinerary))
}

fn met_on(itinerary: Itinerary, date: Str) -> List<Text> {
  found_in(itinerary)
    .filter(it => it.date == day(date))
    .sorted_by(it => it.opens)
    .map(it => "{it.item.noun} {it.setting.name} {it.place.label}")
}

test "a meal counts if any minute of its window is spent away" {
  for (leaves, returns, expected) in [("09:59", "17:01", 3), ("10:00", "17:00", 1)] {
    day_trip = journey(:ottawa, [
      ("2027-02-01T{leaves}", :montreal, "2027-02-01T12:00"),
      ("2027-02-01T15:00", :ottawa, "2027-02-01T{returns}"),
    ])
    expect found_in(day_trip).size == expected
  }
}

test "a night in the air isn't lodging, and a breakfast that the clocks jump over is found" {
  paris = journey(:ottawa, [
    ("2027-02-01T21:00", :paris, "2027-02-02T10:30"),
    ("2027-02-03T14:00", :ottawa, "2027-02-03T16:00"),
  ])
  expect met_on(paris, "2027-02-01") == ["dinner travelling Paris"]
  expect met_on(paris, "2027-02-02") == [
    "breakfast jumped Paris",
    "lunch staying Paris",
    "dinner staying Paris",
    "night staying Paris",
  ]
}

test "dinner is found when it's only the clocks at home that have reached it" {
  from_the_west = journey(:halifax, [
    ("2027-07-05T07:00", :vancouver, "2027-07-05T09:00"),
    ("2027-07-06T10:30", :halifax, "2027-07-06T20:00"),
  ])
  expect met_on(from_the_west, "2027-07-06")
    == ["breakfast staying Vancouver", "lunch travelling Vancouver", "dinner jumped Vancouver"]
}

test "east over the date line, a dinner and a night come round again" {
  pacific = journey(:vancouver, [
    ("2027-02-01T20:00", :auckland, "2027-02-03T06:00"),
    ("2027-02-06T10:00", :honolulu, "2027-02-05T20:00"),
    ("2027-02-08T10:00", :vancouver, "2027-02-08T19:00"),
  ])
  expect met_on(pacific, "2027-02-05")[2..] == [
    "dinner staying Auckland",
    "night staying Auckland",
    "dinner staying Honolulu",
    "night staying Honolulu",
  ]
}

test "a stay's days are counted from the date of arrival" {
  week = journey(:ottawa, [
    ("2027-11-05T21:00", :toronto, "2027-11-05T22:00"),
    ("2027-11-08T06:00", :ottawa, "2027-11-08T07:00"),
  ])
  expect found_in(week).filter(it => it.item == :night).map(it => it.stay_day) == [1, 2, 3]
}

// This follows the traveller's clock a minute at a time, and uses nothing of the calendar's.
test "whatever the clock shows is found, and all that's found falls within the trip" (seed: u64) {
  var rng = random.new(seed)
  itinerary = any_journey(edit rng)
  found = found_in(itinerary)
  definitions = Definitions {}
  for instant in itinerary.departs()..itinerary.returns() by 17 {
    here = itinerary.legs.last_where(leg => leg.arrives <= instant)?.to else itinerary.home
    is_travelling = itinerary.legs.any(leg => leg.departs <= instant < leg.arrives)
    for item in Item.all {
      reading = here.reading_at(instant) - if item == :night { hours(24) } else { 0 }
      date = date_of(reading)
      window = definitions.window(item)
      is_inside = window.from <= here.reading_at(instant) - reading_at(date, 0) < window.to
      if is_inside and not (item == :night and is_travelling) {
        expect found.any(it => it.item == item and it.date == date)
      }
    }
  }

  for occasion in found {
    window = definitions.window(occasion.item)
    closes = occasion.opens + window.to - window.from
    expect occasion.opens < itinerary.returns() and itinerary.departs() < closes
  }
}
