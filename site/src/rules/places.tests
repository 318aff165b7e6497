import ./clock { hours }
import ./journeys { reading }

expect first_instant == reading("{first_year}-01-01T00:00")
expect last_instant == reading("{last_year + 1}-01-01T00:00")

test "St. John’s is half an hour off its neighbours" {
  noon = reading("2027-01-15T12:00")
  expect Place.st_johns.reading_at(noon) == reading("2027-01-15T08:30")
  expect Place.halifax.reading_at(noon) == reading("2027-01-15T08:00")
}

test "a reading is skipped in spring, and shown twice in the fall" {
  expect Place.ottawa.instants_at(reading("2027-03-14T02:30")).is_empty()
  expect Place.ottawa.instants_at(reading("2027-03-14T03:00")) == [reading("2027-03-14T07:00")]
  expect Place.ottawa.instants_at(reading("2027-11-07T01:30"))
    == [reading("2027-11-07T05:30"), reading("2027-11-07T06:30")]
}

test "every clock agrees with the tz database at each of its changes" {
  for place in Place.all {
    rules = load_zone(place)
    for change in eras[Int(place)].map(era => min(era.until, last_instant - hours(2))) {
      for instant in [change - hours(1), change - 1, change, change + hours(1)] {
        expect place.era_at(instant).offset * 60 == rules.offset_at(moment_of(instant)).seconds
        expect place.instants_at(place.reading_at(instant)).has(instant)
      }
    }
  }
}

// The claims take each city's clock on trust. These are hours ahead of UTC in January and July
// 2024.
const known_clocks: List<(F64, F64, List<Place>)> = [
  (-10.0, -10.0, [:honolulu]),
  (-9.0, -8.0, [:anchorage]),
  (-8.0, -7.0, [:vancouver, :victoria, :san_francisco]),
  (-7.0, -7.0, [:whitehorse]),
  (-7.0, -6.0, [:calgary, :edmonton, :inuvik, :yellowknife, :denver]),
  (-6.0, -6.0, [:regina, :saskatoon, :mexico_city]),
  (-6.0, -5.0, [:winnipeg, :rankin_inlet, :chicago]),
  (-5.0, -4.0, [:montreal, :ottawa, :quebec, :thunder_bay, :toronto, :iqaluit]),
  (-5.0, -4.0, [:new_york, :washington]),
  (-4.0, -3.0, [:charlottetown, :fredericton, :halifax]),
  (-3.5, -2.5, [:st_johns]),
  (-3.0, -3.0, [:sao_paulo]),
  (0.0, 0.0, [:reykjavik]),
  (0.0, 1.0, [:london]),
  (1.0, 2.0, [:brussels, :geneva, :paris]),
  (2.0, 3.0, [:riga]),
  (3.0, 3.0, [:nairobi]),
  (4.0, 4.0, [:dubai]),
  (5.5, 5.5, [:delhi]),
  (8.0, 8.0, [:beijing, :singapore]),
  (9.0, 9.0, [:tokyo]),
  (11.0, 10.0, [:sydney]),
  (13.0, 12.0, [:auckland]),
]

fn hours_ahead(place: Place, date: Str) -> F64 {
  F64(place.era_at(reading("{date}T12:00")).offset) / 60.0
}

test "every city keeps the time that it's known to" {
  for place in Place.all {
    known = known_clocks.filter(row => row.2.has(place)).map(row => (row.0, row.1))
    expect known == [(hours_ahead(place, "2024-01-15"), hours_ahead(place, "2024-07-15"))]
  }
}

fn cities_in(region: Region) -> Text {
  Place.all.filter(place => place.region == region).map(place => place.name).join(" ")
}

test "every city has its own region's rates" {
  expect cities_in(:territories) == "inuvik iqaluit rankin_inlet whitehorse yellowknife"
  expect cities_in(:united_states)
    == "anchorage chicago denver honolulu new_york san_francisco washington"
  expect cities_in(:provinces)
    == "calgary charlottetown edmonton fredericton halifax montreal ottawa quebec "
      + "regina saskatoon st_johns thunder_bay toronto vancouver victoria winnipeg"
}
