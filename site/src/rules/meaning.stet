// Says what a draft's clauses mean, as the page explains them to the officer. The code that applies
// them is proved against this, so nothing here may call that code.
import ./clauses { Amount, Area, Clause, Item, Rates, Rule, Scope, Section }
import ./draft { Definitions }
import ./judging { Case, Line }
import ./occasions { Occasion }
import ./places { Place }
import ./pricing { Facts }
import ./trip { Tick }

pub spec fn is_about(scope: Scope, item: Item) -> Bool {
  match item {
    :breakfast => scope is :breakfast | :meals | :everything
    :lunch => scope is :lunch | :meals | :everything
    :dinner => scope is :dinner | :meals | :everything
    :night => scope is :lodging | :everything
  }
}

// Whether `other` is about all that `scope` is, and more.
spec fn is_narrower(scope: Scope, other: Scope) -> Bool {
  scope != other and every item: Item {
    if is_about(scope, item) { is_about(other, item) }
  }
}

// Whether a clause is a condition that the case fails. A cutoff compares dates first, and only
// looks at the time on the day of departure or return itself.
pub spec fn refuses(clause: Clause, case: Case) -> Bool {
  (item, date, absence) = (case.occasion.item, case.occasion.date, case.absence)
  clause.is_on and match clause.rule {
    :cutoff(cutoff) if cutoff.end == :departure => {
      (left_on, left_at) =
        (absence.departure_reading.floor_div(1440), absence.departure_reading.floor_mod(1440))
      is_about(cutoff.scope, item)
        and (date < left_on or (date == left_on and left_at >= cutoff.time))
    }
    :cutoff(cutoff) => {
      (back_on, back_at) =
        (absence.return_reading.floor_div(1440), absence.return_reading.floor_mod(1440))
      is_about(cutoff.scope, item)
        and (date > back_on or (date == back_on and back_at <= cutoff.time))
    }
    :minimum_away(minimum) => {
      minutes = if minimum.period == :trip { absence.trip_minutes } else { absence.day_minutes }
      is_about(minimum.scope, item) and minutes * 10 < minimum.hours.units * 60
    }
    else => false
  }
}

// Paragraph 1.3: a meal is paid once on each date, and a meal or night that comes round again in
// under so many real hours is the same one.
pub spec fn count_as_one(definitions: Definitions, a: Occasion, b: Occasion) -> Bool {
  limit = definitions.same_meal_hours * 60
  a.item == b.item
    and ((a.item != :night and a.date == b.date) or -limit < a.opens - b.opens < limit)
}

pub spec fn is_on(tick: Tick, occasion: Occasion) -> Bool {
  tick.date == occasion.date
    and tick.item == occasion.item
    and if tick.place is some(place) { occasion.item == :night and occasion.clock == place }
}

// Whether a tick that's on nothing that's due passes to the line at `index`, as the first that's
// due and that it stands for.
pub spec fn passes_to(definitions: Definitions, lines: [Line], tick: Tick, index: Int) -> Bool {
  (every line in lines {
    not (is_on(tick, line.case.occasion) and line.verdict is :due(_))
  })
    and lines[index].verdict is :due(_)
    and stands_for(definitions, lines, tick, lines[index].case.occasion)
    and every line in lines[..index] {
      not (line.verdict is :due(_) and stands_for(definitions, lines, tick, line.case.occasion))
    }
}

// Whether a tick is on the same meal or night as `occasion`. A night at a connection that counts as
// travel stands for no other.
pub spec fn stands_for(
  definitions: Definitions,
  lines: [Line],
  tick: Tick,
  occasion: Occasion,
) -> Bool {
  any line in lines {
    is_in_transit = line.case.occasion.item == :night and line.case.basis.connection is not none
    is_on(tick, line.case.occasion)
      and not is_in_transit
      and count_as_one(definitions, line.case.occasion, occasion)
  }
}

spec fn contains(area: Area, place: Place) -> Bool {
  area == :anywhere or area == :region(place.region) or area == :city(place)
}

// Of two areas that contain a place, a city is the smallest, and then a region.
spec fn is_smaller(area: Area, other: Area) -> Bool {
  (area is :city(_) and other is not :city(_)) or (area is :region(_) and other is :anywhere)
}

pub spec fn rate_for(rates: Rates, item: Item) -> Amount? {
  match item {
    :breakfast => rates.breakfast
    :lunch => rates.lunch
    :dinner => rates.dinner
    :night => rates.night
  }
}

// Whether a clause has something to say about a price, in one section of the draft.
pub spec fn applies(clause: Clause, section: Section, facts: Facts) -> Bool {
  clause.is_on and match (section, clause.rule) {
    (:rates, :rates(rates)) =>
      contains(rates.area, facts.place) and rate_for(rates, facts.item) is not none
    (:long_stays, :long_stay(stay)) =>
      is_about(stay.scope, facts.item) and stay.from_day <= facts.stay_day
    (:provisions, :provision(given)) => is_about(given.scope, facts.item) and facts.is_provided
    (:maximums, :daily_maximum(maximum)) => contains(maximum.area, facts.place)
    else => false
  }
}

// Which of two rules that both apply wins, wherever they stand in the draft.
pub spec fn outranks(rule: Rule, other: Rule) -> Bool {
  match (rule, other) {
    (:rates(a), :rates(b)) => is_smaller(a.area, b.area)
    (:long_stay(a), :long_stay(b)) =>
      a.from_day > b.from_day or (a.from_day == b.from_day and is_narrower(a.scope, b.scope))
    (:provision(a), :provision(b)) => is_narrower(a.scope, b.scope)
    (:daily_maximum(a), :daily_maximum(b)) => is_smaller(a.area, b.area)
    else => false
  }
}

// Whether the clause at `index` applies, outranks each before it that does, and is outranked by
// none.
pub spec fn governs(clauses: [Clause], index: Int, section: Section, facts: Facts) -> Bool {
  own = clauses.get(index) else return false
  applies(own, section, facts) and every at, rival in clauses {
    if applies(rival, section, facts) {
      not outranks(rival.rule, own.rule) and if at < index { outranks(own.rule, rival.rule) }
    }
  }
}
