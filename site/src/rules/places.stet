// The cities that a trip can visit, and what their clocks show.
import json { Json }
import tzdata
import zone
import ./clock { minutes_per_day }

pub table Region | label: Str          | adjective: Str {
  provinces      | "the provinces"     | "provincial"
  territories    | "the territories"   | "territorial"
  united_states  | "the United States" | "US"
  overseas       | "other countries"   | "international"
}

pub table Place | label: Str      | region: Region | zone_name: Str {
  calgary       | "Calgary"       | :provinces     | "America/Edmonton"
  charlottetown | "Charlottetown" | :provinces     | "America/Halifax"
  edmonton      | "Edmonton"      | :provinces     | "America/Edmonton"
  fredericton   | "Fredericton"   | :provinces     | "America/Moncton"
  halifax       | "Halifax"       | :provinces     | "America/Halifax"
  montreal      | "Montréal"      | :provinces     | "America/Toronto"
  ottawa        | "Ottawa"        | :provinces     | "America/Toronto"
  quebec        | "Québec"        | :provinces     | "America/Toronto"
  regina        | "Regina"        | :provinces     | "America/Regina"
  saskatoon     | "Saskatoon"     | :provinces     | "America/Regina"
  st_johns      | "St. John’s"    | :provinces     | "America/St_Johns"
  thunder_bay   | "Thunder Bay"   | :provinces     | "America/Toronto"
  toronto       | "Toronto"       | :provinces     | "America/Toronto"
  vancouver     | "Vancouver"     | :provinces     | "America/Vancouver"
  victoria      | "Victoria"      | :provinces     | "America/Vancouver"
  winnipeg      | "Winnipeg"      | :provinces     | "America/Winnipeg"
  inuvik        | "Inuvik"        | :territories   | "America/Inuvik"
  iqaluit       | "Iqaluit"       | :territories   | "America/Iqaluit"
  rankin_inlet  | "Rankin Inlet"  | :territories   | "America/Rankin_Inlet"
  whitehorse    | "Whitehorse"    | :territories   | "America/Whitehorse"
  yellowknife   | "Yellowknife"   | :territories   | "America/Edmonton"
  anchorage     | "Anchorage"     | :united_states | "America/Anchorage"
  chicago       | "Chicago"       | :united_states | "America/Chicago"
  denver        | "Denver"        | :united_states | "America/Denver"
  honolulu      | "Honolulu"      | :united_states | "Pacific/Honolulu"
  new_york      | "New York"      | :united_states | "America/New_York"
  san_francisco | "San Francisco" | :united_states | "America/Los_Angeles"
  washington    | "Washington"    | :united_states | "America/New_York"
  auckland      | "Auckland"      | :overseas      | "Pacific/Auckland"
  beijing       | "Beijing"       | :overseas      | "Asia/Shanghai"
  brussels      | "Brussels"      | :overseas      | "Europe/Brussels"
  delhi         | "Delhi"         | :overseas      | "Asia/Kolkata"
  dubai         | "Dubai"         | :overseas      | "Asia/Dubai"
  geneva        | "Geneva"        | :overseas      | "Europe/Zurich"
  london        | "London"        | :overseas      | "Europe/London"
  mexico_city   | "Mexico City"   | :overseas      | "America/Mexico_City"
  nairobi       | "Nairobi"       | :overseas      | "Africa/Nairobi"
  paris         | "Paris"         | :overseas      | "Europe/Paris"
  reykjavik     | "Reykjavík"     | :overseas      | "Atlantic/Reykjavik"
  riga          | "Riga"          | :overseas      | "Europe/Riga"
  sao_paulo     | "São Paulo"     | :overseas      | "America/Sao_Paulo"
  singapore     | "Singapore"     | :overseas      | "Asia/Singapore"
  sydney        | "Sydney"        | :overseas      | "Australia/Sydney"
  tokyo         | "Tokyo"         | :overseas      | "Asia/Tokyo"
}

pub Region is Json
pub Place is Json

// The clocks are known from 2020 until 2060.
pub const first_year = 2020
pub const last_year = 2059
pub const first_instant = 18_262 * minutes_per_day
pub const last_instant = 32_872 * minutes_per_day

// How many minutes a clock is ahead of UTC.
pub type Offset = Int where -720 <= it <= 840

// A clock keeps this offset up to the instant `until`.
pub data Era { offset: Offset, until: Int }

// A place's last era goes on until long after any trip.
const horizon = 2 * last_instant
type Eras = List<Era> where it.size > 0 and it[it.size - 1].until == horizon

// This is worked out as the page is built, so the page doesn't carry the whole tz database.
const eras: List<Eras> = Place.all.map(place => eras_of(load_zone(place)))

fn load_zone(place: Place) -> zone.Zone {
  tzdata.load(place.zone_name) else panic("the tz database has every place's zone")
}

fn moment_of(instant: Int) -> Moment {
  Moment.checked_from_ms(instant * 60_000) else panic("an instant is in the years 0 to 9999")
}

fn eras_of(rules: zone.Zone) -> Eras {
  var found = List<Era>(), from = moment_of(first_instant)
  loop {
    offset = rules.offset_at(from).seconds / 60
    if rules.next_change(from) is some(change) and change < moment_of(last_instant) {
      found.push(Era { offset, until: change.ms() / 60_000 })
      from = change
    } else {
      return found + [Era { offset, until: horizon }]
    }
  }
}

pub fn Place.era_at(self, instant: Int) -> Era {
  require instant < horizon
  claim never panics
  claim result.until > instant

  eras[Int(self)].first_where(era => era.until > instant) else panic("the last era has no end")
}

pub fn Place.reading_at(self, instant: Int) -> Int { instant + @era_at(instant).offset }

// The instants at which this place's clocks show `reading`, in order. There are two if the clocks
// went back over it, and none if they skipped it.
pub fn Place.instants_at(self, reading: Int) -> List<Int> {
  before = reading - @era_at(reading - minutes_per_day).offset
  after = reading - @era_at(reading + minutes_per_day).offset
  guesses: List<Int> = if before == after { [before] } else { [before, after] }
  guesses.filter(instant => @reading_at(instant) == reading)
}
