// The rules count time in whole minutes, and keep two kinds of it apart.
//
// An *instant* is the number of real minutes since 1970 began in UTC. It's the same everywhere, so
// the difference of two is elapsed time. A *reading* is what some clock shows, counted from the
// same date on that clock. A *date* is a reading's number of whole days.
import time

pub const minutes_per_hour = 60
pub const minutes_per_day = 1440

// The minutes since midnight.
pub type ClockTime = Int where 0 <= it < minutes_per_day

pub fn date_of(reading: Int) -> Int { reading.floor_div(minutes_per_day) }

pub fn time_of(reading: Int) -> ClockTime { reading.floor_mod(minutes_per_day) }

pub fn reading_at(date: Int, minutes: Int) -> Int { date * minutes_per_day + minutes }

pub fn hours(count: Int, minutes: Int = 0) -> Int { count * minutes_per_hour + minutes }

// Reads a time of day, such as "06:30".
pub fn read_time(text: Str) -> ClockTime? {
  parsed = try time.TimeOfDay.parse(text)
  hours(parsed.hour, minutes: parsed.minute)
}

// Reads a date and a time, such as "2027-03-14T06:30".
pub fn read_reading(text: Str) -> Int? {
  (date, some(time_of_day)) = text.cut('T') else return none
  reading_at((try time.Date.parse(date)).day_number(), try read_time(time_of_day))
}

expect read_reading("1970-01-02T01:05") == 1505
expect read_reading("2027-02-30T01:05") is none
expect read_reading("2027-02-03") is none
expect date_of(1439) == 0 and date_of(1440) == 1 and time_of(1505) == 65
