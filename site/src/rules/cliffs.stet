// Finds the times of departure and return at which the payment changes.
import ./clauses { Dollars, Item }
import ./clock { date_of, hours }
import ./draft { Draft, shortest_window }
import ./itinerary { End, Itinerary, Shift, origin_of }
import ./statement { Statement, assess }
import ./trip { Trip }

// How far each end of a trip is moved, both ways.
pub const reach = hours(24)

// Moving one end by anything from `from` to `to` minutes gives the same amount on every day.
pub data Plateau { end: End, from: Int, to: Int, paid_days: List<(Int, Dollars)> } where from <= to

// What's being watched for a change.
pub type Figure = total | day(date: Int)

pub fn Plateau.amount(self, figure: Figure) -> Dollars {
  @paid_days.sum(((date, amount)) => if figure is :total or figure == :day(date) {
    amount
  } else {
    0
  })
}

fn paid_days(statement: Statement) -> List<(Int, Dollars)> {
  statement.days.filter(day => day.amount > 0).map(day => (day.date, day.amount))
}

// Two things that a statement doesn't show, and that let a change come and go again within minutes.
data Phase {
  // When the clocks at home go back, a return can pass a cutoff and then be short of it again.
  home_offset: Int,
  // On landing behind the clocks that were left, a meal comes round again if it has yet to begin
  // here, or if it's over there, but not in between. This grows as each one ends there. It also
  // grows as each begins at a connection, whose clock may be kept for only minutes.
  meals_passed: Int,
}

fn phase_of(draft: Draft, itinerary: Itinerary) -> Phase {
  var meals_passed = 0
  for stop, leg in itinerary.legs[..itinerary.legs.size - 1] {
    there = origin_of(itinerary.home, itinerary.legs, stop).reading_at(leg.arrives - 1)
    here = leg.to.reading_at(leg.arrives)
    if here > there { continue }
    for item in Item.all {
      if item == :night { continue }
      window = draft.definitions.window(item)
      meals_passed += date_of(there - window.to)
      if leg.is_connection { meals_passed += date_of(here - window.from) }
    }
  }

  Phase { home_offset: itinerary.return_reading() - itinerary.returns(), meals_passed }
}

// The statement for one end moved by so many minutes.
data Probe { minutes: Int, statement: Statement, phase: Phase }

fn probe(draft: Draft, trip: Trip, end: End, minutes: Int) -> Probe {
  itinerary =
    trip.itinerary.shifted(Shift {}.plus(end, minutes)) else panic("it's within the slack")
  Probe {
    minutes,
    phase: phase_of(draft, itinerary),
    statement: assess(draft, Trip { ..trip, itinerary }),
  }
}

// Whether two close statements are so alike that the minutes between them can be skipped. Equal
// amounts aren't enough, since two changes can cancel out, so this compares all that decides one.
// - The pieces: a date's hours only move one way for as long as the trip is cut alike. Their starts
//   and ends are left out, since those move with every minute.
// - The occasions: where and when each is met decides what it repeats, and which ticks are on it.
// - The verdicts, with their clauses: what's refused by one clause and then by another may be due
//   in between.
// - The bases: two changes of stay or of day can give the same price, and a refused night passes on
//   its tick only if it isn't at a connection.
// A case's absence moves with every minute too, and counts only through the verdict. What's
// provided, the days' amounts and the total follow from the rest.
fn are_alike(a: Statement, b: Statement) -> Bool {
  if a.pieces.size != b.pieces.size or a.lines.size != b.lines.size { return false }
  for index, piece in a.pieces {
    other = b.pieces[index]
    if (piece.date(), piece.offset, piece.stage.leg, piece.stage.is_travelling)
        != (other.date(), other.offset, other.stage.leg, other.stage.is_travelling) {
      return false
    }
  }

  for index, line in a.lines {
    other = b.lines[index]
    if line.case.occasion != other.case.occasion or line.verdict != other.verdict { return false }
    if line.case.basis != other.case.basis { return false }
  }

  true
}

// Extends the plateaus, which end at `low`, as far as `high`.
//
// Assessing every minute would be too slow to follow a slider. But within one phase, a condition
// only flips once as a leg moves, and a window can't come and go in less than its own length. So if
// two close statements in the same phase are alike, so are all those between them.
fn explore(edit plateaus: List<Plateau>, draft: Draft, trip: Trip, low: Probe, high: Probe) {
  edit last = plateaus[plateaus.size - 1]
  end = last.end
  gap = high.minutes - low.minutes
  if gap <= shortest_window
      and low.phase == high.phase
      and are_alike(low.statement, high.statement) {
    last.to = high.minutes
  } else if gap > 1 {
    middle = probe(draft, trip, end, low.minutes + gap / 2)
    explore(edit plateaus, draft, trip, low, middle)
    explore(edit plateaus, draft, trip, middle, high)
  } else if paid_days(high.statement) == last.paid_days {
    last.to = high.minutes
  } else {
    plateaus.push(plateau_at(end, high))
  }
}

fn plateau_at(end: End, at: Probe) -> Plateau {
  Plateau { end, from: at.minutes, to: at.minutes, paid_days: paid_days(at.statement) }
}

// The plateaus for one end, in order, over every move within reach that fits the trip.
fn sweep(draft: Draft, trip: Trip, end: End) -> List<Plateau> {
  (earliest, latest) = trip.itinerary.slack(end)
  last = min(latest, reach)
  var low = probe(draft, trip, end, max(earliest, -reach))
  var plateaus: List<Plateau> = [plateau_at(end, low)]
  while low.minutes < last {
    high = probe(draft, trip, end, min(low.minutes + shortest_window, last))
    explore(edit plateaus, draft, trip, low, high)
    low = high
  }

  plateaus
}

export fn sweep_both_ends(draft: Draft, trip: Trip) -> List<Plateau> {
  End.all.flat_map(end => sweep(draft, trip, end))
}

pub type Side = earlier | later

// How many minutes the search moved one end to one side.
pub fn minutes_tried(plateaus: [Plateau], end: End, side: Side) -> Int {
  spec furthest = if side == :earlier { -result } else { result }
  claim result == 0 or any plateau in plateaus {
    plateau.end == end and plateau.from <= furthest <= plateau.to
  }

  claim every plateau in plateaus {
    if plateau.end == end {
      if side == :earlier { furthest <= plateau.from } else { plateau.to <= furthest }
    }
  }

  moves = plateaus.filter(plateau => plateau.end == end)
  moves.map(plateau => if side == :earlier { -plateau.from } else { plateau.to }).max() else 0
}

// Moving `end` by `minutes` changes an amount by `difference`.
pub data Cliff { end: End, minutes: Int, difference: Dollars }

// The smallest move that makes `figure` anything but `current`. Of equal moves, it's the first.
pub fn nearest(plateaus: [Plateau], figure: Figure, current: Dollars) -> Cliff? {
  claim if result is some(cliff) {
    cliff.difference != 0 and any plateau in plateaus {
      plateau.end == cliff.end
        and plateau.from <= cliff.minutes <= plateau.to
        and plateau.amount(figure) == current + cliff.difference
    }
  }

  claim every plateau in plateaus {
    every minutes in plateau.from..=plateau.to {
      plateau.amount(figure) == current
        or (result is some(cliff) and cliff.minutes.abs() <= minutes.abs())
    }
  }

  changed = plateaus.filter(plateau => plateau.amount(figure) != current)
  closest = try changed.min_by(plateau => plateau.smallest_move().abs())
  Cliff {
    end: closest.end,
    minutes: closest.smallest_move(),
    difference: closest.amount(figure) - current,
  }
}

fn Plateau.smallest_move(self) -> Int { 0.clamp(@from, @to) }
