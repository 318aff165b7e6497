import ./clock { hours, read_reading }

fn reading(text: Str) -> Int { read_reading(text) else panic("that's a reading") }

expect first_instant == reading("{first_year}-01-01T00:00")
expect last_instant == reading("{last_year + 1}-01-01T00:00")

test "St. John’s is half an hour off its neighbours" {
  noon = reading("2027-01-15T12:00")
  expect Place.st_johns.reading_at(noon) == reading("2027-01-15T08:30")
  expect Place.halifax.reading_at(noon) == reading("2027-01-15T08:00")
}

test "a reading is skipped in spring, and shown twice in the fall" {
  expect Place.ottawa.instants_at(reading("2027-03-14T02:30")).is_empty()
  expect Place.ottawa.instants_at(reading("2027-03-14T03:00")) == [reading("2027-03-14T07:00")]
  expect Place.ottawa.instants_at(reading("2027-11-07T01:30"))
    == [reading("2027-11-07T05:30"), reading("2027-11-07T06:30")]
}

test "every clock agrees with the tz database at each of its changes" {
  for place in Place.all {
    rules = load_zone(place)
    for change in eras[Int(place)].map(era => min(era.until, last_instant - hours(2))) {
      for instant in [change - hours(1), change - 1, change, change + hours(1)] {
        expect place.era_at(instant).offset * 60 == rules.offset_at(moment_of(instant)).seconds
        expect place.instants_at(place.reading_at(instant)).has(instant)
      }
    }
  }
}
