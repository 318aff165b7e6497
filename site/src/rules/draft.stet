// A draft of the guidance: its definitions, and its clauses.
import json { Json }
import ./clauses { Clause, Item, Section, first_wording }
import ./clock { ClockTime, hours, minutes_per_day }

pub const shortest_window = 30

// When an item is taken, in minutes after the midnight that begins its date. A night's window may
// run on into the next morning.
pub data Window { from: Int, to: Int }
  where 0 <= from <= hours(36) and from + shortest_window <= to <= hours(36)

pub type SameMealHours = Int where 6 <= it <= 18, "Enter from 6 to 18 hours."

pub data Definitions {
  breakfast: Window = Window { from: hours(5), to: hours(10) },
  lunch: Window = Window { from: hours(11), to: hours(14) },
  dinner: Window = Window { from: hours(17), to: hours(22) },
  night: Window = Window { from: hours(25), to: hours(29) },
  // Two dinners that begin fewer than this many real hours apart are one dinner, whatever their
  // dates. That happens on the way to a clock that's far ahead.
  same_meal_hours: SameMealHours = 9,
}

pub data Draft { title: Text, definitions: Definitions = Definitions {}, clauses: List<Clause> }
pub Draft is Json

pub fn Draft.add_clause(edit self, section: Section) {
  @clauses.push(Clause { rule: first_wording(section) })
}

pub fn Definitions.window(self, item: Item) -> edit Window {
  match item {
    :breakfast => @breakfast
    :lunch => @lunch
    :dinner => @dinner
    :night => @night
  }
}

// Makes a window from two times of day, or returns none if it would be too short or backward. A
// night goes from noon to noon, so its morning times belong to the next date.
pub fn window_between(item: Item, from: ClockTime, to: ClockTime) -> Window? {
  first = if item == :night and from < hours(12) { from + minutes_per_day } else { from }
  is_next_day = if item == :night { to <= hours(12) } else { to == 0 }
  last = if is_next_day { to + minutes_per_day } else { to }
  if last - first < shortest_window { return none }
  Window { from: first, to: last }
}

expect window_between(:night, hours(22), hours(6)) == Window { from: hours(22), to: hours(30) }
expect window_between(:night, hours(1), hours(5)) == Definitions {}.night
expect window_between(:dinner, hours(17), 0) == Window { from: hours(17), to: hours(24) }
expect window_between(:lunch, hours(14), hours(11)) is none
expect window_between(:lunch, hours(11), hours(11, minutes: 29)) is none
expect window_between(:lunch, hours(11), hours(11, minutes: 30)) is not none
expect window_between(:night, hours(12), hours(12)) == Window { from: hours(12), to: hours(36) }
expect window_between(:night, hours(6), hours(13)) is none
