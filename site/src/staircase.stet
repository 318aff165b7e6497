// Lays out a trip's total against the time of day at which it leaves, or gets back.
import ./rules/clauses { Dollars }
import ./rules/cliffs { Plateau }
import ./rules/clock { date_of, hours, minutes_per_day, reading_at }
import ./rules/itinerary { End, Itinerary }

// The total is the same for the instants from `from` up to `to`.
pub data Tread { from: Int, to: Int, total: Dollars }

// It spans the date on which that end falls at home, in real minutes. `now` is the end's instant.
// There are no treads outside its slack, or beyond the search's reach on a day of 25 hours.
pub data Staircase {
  date: Int,
  from: Int,
  to: Int,
  now: Int,
  slack: (Int, Int),
  treads: List<Tread>,
}

pub fn staircase_of(journey: Itinerary, plateaus: [Plateau], end: End) -> Staircase {
  now = journey.instant_of(end)
  date = date_of(journey.home.reading_at(now))
  (from, to) = (instant_at(journey, date, 0), instant_at(journey, date + 1, 0))
  var treads = List<Tread>()
  for plateau in plateaus {
    tread = Tread {
      from: max(from, now + plateau.from),
      to: min(to, now + plateau.to + 1),
      total: plateau.amount(:total),
    }

    if plateau.end != end or tread.from >= tread.to { continue }
    if treads.last()?.total == tread.total {
      treads[treads.size - 1].to = tread.to
    } else {
      treads.push(tread)
    }
  }

  Staircase { date, from, to, now, slack: journey.slack(end), treads }
}

// The stretches of the day, as instants, in which the trip can't be made.
pub fn Staircase.gaps(self) -> List<(Int, Int)> {
  (earliest, latest) = @slack
  ends: List<(Int, Int)> = [(@from, @now + earliest), (@now + latest + 1, @to)]
  ends.filter(((from, to)) => from < to)
}

// When the clocks at home first show this hour, or would have if they hadn't skipped it.
pub fn instant_at(journey: Itinerary, date: Int, hour: Int) -> Int {
  reading = reading_at(date, hours(hour))
  journey.home.instants_at(reading).first()
    else (reading - journey.home.era_at(reading - minutes_per_day).offset)
}

// How far across an instant is, in percent.
pub fn Staircase.across(self, instant: Int) -> F64 {
  F64(instant - @from) * 100.0 / F64(@to - @from)
}

// How high a total is drawn, in percent. The scale doesn't start at zero, since it's the steps that
// matter, and they're small beside a whole trip.
pub fn Staircase.height(self, total: Dollars) -> F64 {
  totals = @treads.map(tread => tread.total.units)
  (lowest, highest) = (totals.min() else 0, totals.max() else 0)
  if lowest == highest { return 50.0 }
  22.0 + 58.0 * F64(total.units - lowest) / F64(highest - lowest)
}
