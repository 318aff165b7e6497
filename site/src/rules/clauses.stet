// The kinds of clause that guidance is written in.
import json { Json }
import ./clock { ClockTime, hours }
import ./itinerary { End }
import ./places { Place, Region }

pub type Dollars = Decimal(2)
pub type Amount = Dollars where 0 <= it <= 100_000, "Enter an amount from 0 to 100,000."
pub type Percent = Int where 0 <= it <= 100, "Enter a percentage from 0 to 100."
pub type Tenths = Decimal(1)
pub type Hours = Tenths where 0 <= it <= 9999, "Enter from 0 to 9,999 hours."
pub type StayDay = Int where 1 <= it <= 366, "Enter a day from 1 to 366."

// What can be claimed on a day.
pub table Item | label: Str  | noun: Str {
  breakfast    | "Breakfast" | "breakfast"
  lunch        | "Lunch"     | "lunch"
  dinner       | "Dinner"    | "dinner"
  night        | "Night"     | "night"
}

// The items that a clause is about. Where two clauses compete, the narrower one wins.
pub table Scope | label: Str          | narrowness: Int {
  breakfast     | "breakfast"         | 2
  lunch         | "lunch"             | 2
  dinner        | "dinner"            | 2
  meals         | "a meal"            | 1
  lodging       | "lodging"           | 2
  everything    | "a meal or lodging" | 0
}

pub table covers(scope: Scope, item: Item) -> Bool {
  :breakfast  | :breakfast                      => true
  :lunch      | :lunch                          => true
  :dinner     | :dinner                         => true
  :meals      | :breakfast or :lunch or :dinner => true
  :lodging    | :night                          => true
  :everything | _                               => true
  _           | _                               => false
}

pub type Area = anywhere | region(Region) | city(Place)

// A rate that's left out falls to the clause for a wider area.
pub data Rates {
  area: Area,
  breakfast: Amount? = none,
  lunch: Amount? = none,
  dinner: Amount? = none,
  night: Amount? = none,
}

pub fn Rates.of(self, item: Item) -> Amount? {
  match item {
    :breakfast => @breakfast
    :lunch => @lunch
    :dinner => @dinner
    :night => @night
  }
}

pub fn Rates.setting(self, item: Item, amount: Amount?) -> Rates {
  match item {
    :breakfast => Rates { ..self, breakfast: amount }
    :lunch => Rates { ..self, lunch: amount }
    :dinner => Rates { ..self, dinner: amount }
    :night => Rates { ..self, night: amount }
  }
}

// The traveller has to leave before `time` on the day of departure, or get back after it on the day
// of return. Both go by the clocks at home, and being exactly on time isn't enough.
pub data Cutoff { end: End, scope: Scope, time: ClockTime }

pub table Period | label: Str {
  trip           | "on the whole trip"
  day            | "on that day"
}

// The traveller has to be away for at least this much real time.
pub data MinimumAway { scope: Scope, hours: Hours, period: Period }

// Hours are kept in tenths, and a tenth of an hour is six minutes.
fn minutes_in(length: Hours) -> Int { length.units * 6 }

pub fn MinimumAway.minutes(self) -> Int { minutes_in(@hours) }

// What's paid for something that was provided, given what would have been paid otherwise.
pub type Treatment = not_paid | share(Percent) | less(Amount) | in_full

pub data Provision { scope: Scope, treatment: Treatment }

// The day of arrival is day 1 of a stay.
pub data LongStay { scope: Scope, from_day: StayDay, percent: Percent }

// A marked stop counts as travel if it lasts under this much real time.
pub data Connection { scope: Scope, hours: Hours }

pub fn Connection.minutes(self) -> Int { minutes_in(@hours) }

// Arriving in a city in under this much real time since leaving a stay there resumes that stay.
pub data SideTrip { hours: Hours }

pub fn SideTrip.minutes(self) -> Int { minutes_in(@hours) }

// The most that's paid for one date's meals.
pub data DailyMaximum { area: Area, amount: Amount }

pub type Rule =
  | rates(Rates)
  | cutoff(Cutoff)
  | minimum_away(MinimumAway)
  | long_stay(LongStay)
  | provision(Provision)
  | connection(Connection)
  | side_trip(SideTrip)
  | daily_maximum(DailyMaximum)

// A clause that's switched off stays in the draft, and has no effect.
pub data Clause { rule: Rule, is_on: Bool = true }
pub Clause is Json

// A draft groups its clauses by kind.
pub table Section | title: Str {
  cutoffs         | "Departure and return"
  hours_away      | "Hours away"
  rates           | "Rates by location"
  long_stays      | "Long stays"
  provisions      | "Provided meals and lodging"
  connections     | "Connections"
  side_trips      | "Side trips"
  maximums        | "Daily maximum"
}

pub fn Clause.section(self) -> Section {
  match @rule {
    :cutoff(_) => :cutoffs
    :minimum_away(_) => :hours_away
    :rates(_) => :rates
    :long_stay(_) => :long_stays
    :provision(_) => :provisions
    :connection(_) => :connections
    :side_trip(_) => :side_trips
    :daily_maximum(_) => :maximums
  }
}

// What a new clause says, until it's changed.
pub table first_wording(section: Section) -> Rule {
  :cutoffs     => :cutoff(Cutoff { end: :departure, scope: :dinner, time: hours(18) })
  :hours_away  => :minimum_away(MinimumAway { scope: :meals, hours: 4, period: :day })
  :rates       => :rates(Rates { area: :region(:united_states) })
  :long_stays  => :long_stay(LongStay { scope: :meals, from_day: 121, percent: 50 })
  :provisions  => :provision(Provision { scope: :meals, treatment: :not_paid })
  :connections => :connection(Connection { scope: :everything, hours: 8 })
  :side_trips  => :side_trip(SideTrip { hours: 48 })
  :maximums    => :daily_maximum(DailyMaximum { area: :anywhere, amount: 140 })
}
