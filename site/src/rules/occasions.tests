import random
import ./calendar
import ./draft { Window }
import ./drafts { any_definitions }
import ./journeys { any_journey, day, journey, via_auckland }
import ./stays { bases_of }

fn found_in(itinerary: Itinerary) -> List<Occasion> {
  occasions_in(Definitions {}, itinerary, calendar.cut(itinerary))
}

// The city whose rates apply, and the day of the stay there.
fn priced_by(itinerary: Itinerary, occasion: Occasion) -> (Place, Int) {
  basis = bases_of([], itinerary, [occasion])[0]
  (basis.place, basis.stay_day)
}

fn met_on(itinerary: Itinerary, date: Str) -> List<Text> {
  found_in(itinerary)
    .filter(it => it.date == day(date))
    .sorted_by(it => it.opens)
    .map(it => "{it.item.noun} {it.setting.name} {priced_by(itinerary, it).0.label}")
}

test "a meal counts if any minute of its window is spent away" {
  for (leaves, returns, expected) in [("09:59", "17:01", 3), ("10:00", "17:00", 1)] {
    day_trip = journey(:ottawa, [
      ("2027-02-01T{leaves}", :montreal, "2027-02-01T12:00"),
      ("2027-02-01T15:00", :ottawa, "2027-02-01T{returns}"),
    ])
    expect found_in(day_trip).size == expected
  }
}

test "a night in the air isn't lodging, and a breakfast that the clocks jump over is found" {
  paris = journey(:ottawa, [
    ("2027-02-01T21:00", :paris, "2027-02-02T10:30"),
    ("2027-02-03T14:00", :ottawa, "2027-02-03T16:00"),
  ])
  expect met_on(paris, "2027-02-01") == ["dinner travelling Paris"]
  expect met_on(paris, "2027-02-02") == [
    "breakfast jumped Paris",
    "lunch staying Paris",
    "dinner staying Paris",
    "night staying Paris",
  ]
}

test "dinner is found when it's only the clocks at home that have reached it" {
  from_the_west = journey(:halifax, [
    ("2027-07-05T07:00", :vancouver, "2027-07-05T09:00"),
    ("2027-07-06T10:30", :halifax, "2027-07-06T20:00"),
  ])
  expect met_on(from_the_west, "2027-07-06")
    == ["breakfast staying Vancouver", "lunch travelling Vancouver", "dinner jumped Vancouver"]
}

test "east over the date line, a dinner and a night come round again" {
  expect met_on(via_auckland, "2027-02-05")[2..] == [
    "dinner staying Auckland",
    "night staying Auckland",
    "dinner staying Honolulu",
    "night staying Honolulu",
  ]
}

test "a stay's days are counted from the date of arrival" {
  week = journey(:ottawa, [
    ("2027-11-05T21:00", :toronto, "2027-11-05T22:00"),
    ("2027-11-08T06:00", :ottawa, "2027-11-08T07:00"),
  ])
  expect found_in(week).filter(it => it.item == :night).map(it => priced_by(week, it).1)
    == [1, 2, 3]
}

// This follows the traveller's clock a minute at a time, and uses nothing of the calendar's.
test "whatever the clock shows is found, and all that's found falls within the trip" (seed: u64) {
  var rng = random.new(seed)
  itinerary = any_journey(edit rng)
  found = found_in(itinerary)
  definitions = Definitions {}
  for instant in itinerary.departs()..itinerary.returns() by 17 {
    here = itinerary.legs.last_where(leg => leg.arrives <= instant)?.to else itinerary.home
    is_travelling = itinerary.legs.any(leg => leg.departs <= instant < leg.arrives)
    for item in Item.all {
      reading = here.reading_at(instant) - if item == :night { hours(24) } else { 0 }
      date = date_of(reading)
      window = definitions.window(item)
      is_inside = window.from <= here.reading_at(instant) - reading_at(date, 0) < window.to
      if is_inside and not (item == :night and is_travelling) {
        expect found.any(it => it.item == item and it.date == date)
      }
    }
  }

  for occasion in found {
    window = definitions.window(occasion.item)
    closes = occasion.opens + window.to - window.from
    expect occasion.opens < itinerary.returns() and itinerary.departs() < closes
  }
}

test "no night is found on a layover that misses its window, or that takes no time" {
  for (arrives, leaves, nights) in [
    ("00:10", "01:00", 0), ("00:10", "01:01", 1), ("03:00", "03:00", 0), ("04:59", "06:00", 1),
    ("05:00", "06:00", 0),
  ] {
    red_eye = journey(:ottawa, [
      ("2027-02-01T23:00", :toronto, "2027-02-02T{arrives}"),
      ("2027-02-02T{leaves}", :ottawa, "2027-02-02T08:00"),
    ])
    expect found_in(red_eye).count(it => it.item == :night) == nights
  }
}

test "a night whose whole window is skipped in spring is still found" {
  skipped = Definitions { night: Window { from: hours(26), to: hours(27) } }
  spring = journey(:ottawa, [
    ("2027-03-13T20:00", :toronto, "2027-03-13T21:00"),
    ("2027-03-14T08:00", :ottawa, "2027-03-14T09:00"),
  ])
  nights = occasions_in(skipped, spring, calendar.cut(spring)).filter(it => it.item == :night)
  expect nights.map(it => (it.date, it.setting)) == [(day("2027-03-13"), Setting.jumped)]
}

// The model's traveller, who looks at a watch once a minute and knows nothing of the calendar.
data Glance {
  instant: Int,
  clock: Place,
  shown: Int,
  leg: Int,
  place: Place,
  arrived_on: Int?,
  is_staying: Bool,
}

// There's a glance for each minute away, and one more on getting home.
fn glances_on(itinerary: Itinerary) -> List<Glance> {
  var glances = List<Glance>(), watch = itinerary.home, arrived_on: Int? = none
  for index, leg in itinerary.legs {
    is_homeward = leg.to == itinerary.home
    if not is_homeward { arrived_on = none }
    place = if is_homeward { watch } else { leg.to }
    until = itinerary.legs.get(index + 1)?.departs else (leg.arrives + 1)
    for instant in leg.departs..until {
      if instant == leg.arrives { watch = leg.to }
      is_staying = instant >= leg.arrives and not is_homeward
      if not is_homeward and instant == leg.arrives {
        arrived_on = leg.to.reading_at(instant) / 1440
      }

      glances.push(Glance {
        instant,
        clock: watch,
        shown: watch.reading_at(instant),
        leg: index,
        place,
        arrived_on,
        is_staying,
      })
    }

    // A layover may take no time, and still sets the watch.
    watch = leg.to
    arrived_on = leg.to.reading_at(leg.arrives) / 1440
  }

  glances
}

fn model_occasions(
  window: Window,
  item: Item,
  glances: [Glance],
) -> List<(Occasion, (Place, Int))> {
  var found = List<(Occasion, (Place, Int))>(), under_way = List<Int>(), last_shown: Int? = none
  for at, glance in glances {
    if item == :night and not glance.is_staying {
      (under_way, last_shown) = ([], none)
      continue
    }

    // The watch runs through each reading that it skips, back as far as the departure.
    offset = glance.shown - glance.instant
    first = min(glance.shown, max(1 + (last_shown else glance.shown), glances[0].instant + offset))
    is_away = at < glances.size - 1
    passed = List.filled_by(glance.shown + Int(is_away) - first, step => first + step)
    var now_open = List<Int>()
    for date in first / 1440 - 2..=glance.shown / 1440 {
      (opens, closes) = (date * 1440 + window.from, date * 1440 + window.to)
      if not passed.any(reading => opens <= reading < closes) { continue }
      is_open = is_away and glance.shown < closes
      if is_open { now_open.push(date) }
      if under_way.has(date) { continue }
      occasion = Occasion {
        item,
        date,
        opens: opens - offset,
        clock: glance.clock,
        leg: glance.leg,
        is_travelling: not glance.is_staying,
        setting: if not is_open {
          :jumped
        } else if glance.is_staying {
          :staying
        } else {
          :travelling
        },
      }

      found.push((occasion, (glance.place, 1 + max(0, date - (glance.arrived_on else date)))))
    }

    (under_way, last_shown) = (now_open, some(glance.shown))
  }

  found
}

// The claims don't say that each is found just once, or in what order. This does.
test "each item's occasions are those that watching every minute finds, in that order" (seed: u64) {
  var rng = random.new(seed)
  grain = [1, 30, 60][rng.below(3)]
  itinerary = any_journey(edit rng, grain: grain)
  definitions = any_definitions(edit rng, grain)
  found = occasions_in(definitions, itinerary, calendar.cut(itinerary))
  glances = glances_on(itinerary)
  for item in Item.all {
    expect found.filter(it => it.item == item).map(it => (it, priced_by(itinerary, it)))
      == model_occasions(definitions.window(item), item, glances)
  }
}
