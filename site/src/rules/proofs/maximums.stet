// Shows that cutting each meal to the room that's left holds a date to its maximum.
part of maximums

spec fn has_each_meal_once(lines: [Line]) -> Bool {
  every later, line in lines {
    (date, item) = (line.case.occasion.date, line.case.occasion.item)
    if item != :night and line.verdict is :due(_) {
      every other in lines[..later] { not is_due_as(other, date, item) }
    }
  }
}

spec fn are_meals_of(lines: [Line], meals: Map<(Int, Item), Meal>) -> Bool {
  every date: Int {
    every item: Item {
      if item != :night { is_meal_of(lines, date, item, meals.get((date, item))) }
    }
  }
}

spec fn is_meal_of(lines: [Line], date: Int, item: Item, found: Meal?) -> Bool {
  meal = found
    else return uncut_cents(lines, date, item) == 0
      and every line in lines { not is_due_as(line, date, item) }
  uncut_cents(lines, date, item) == meal.amount.units
    and (any line in lines { is_due_as(line, date, item) })
    and every line in lines {
      if is_due_as(line, date, item) {
        facts_of(line) == meal.facts
          and line.verdict is :due(price)
          and price.after_stay.amount == meal.amount
      }
    }
}

spec fn differs_only_by_a_cut(clauses: [Clause], before: Line, after: Line) -> Bool {
  after.case == before.case and match (before.verdict, after.verdict) {
    (:due(was), :due(price)) => price.after_stay == was.after_stay
      and if is_right_price(clauses, facts_of(before), was) {
        is_right_price(clauses, facts_of(after), price)
      }
    else => after.verdict == before.verdict
  }
}

spec fn differ_only_by_cuts(clauses: [Clause], before: [Line], after: [Line]) -> Bool {
  after.size == before.size
    and every index, line in after { differs_only_by_a_cut(clauses, before[index], line) }
}

// Cuts change nothing that a maximum goes by.
proof fn same_before_cuts(clauses: [Clause], before: [Line], after: [Line], date: Int, item: Item) {
  require differ_only_by_cuts(clauses, before, after)
  claim uncut_cents(after, date, item) == uncut_cents(before, date, item)
  claim (any line in after { is_due_as(line, date, item) })
    == any line in before { is_due_as(line, date, item) }
  decreases before.size

  if before.size > 0 {
    same_before_cuts(clauses, before[..before.size - 1], after[..after.size - 1], date, item)
  }
}

proof fn same_maximum(clauses: [Clause], before: [Line], after: [Line], date: Int) {
  require differ_only_by_cuts(clauses, before, after)
  claim every index: Int {
    is_maximum_on(clauses, after, date, index) == is_maximum_on(clauses, before, date, index)
  }

  claim every item: Item {
    uncut_cents(after, date, item) == uncut_cents(before, date, item)
  }

  same_before_cuts(clauses, before, after, date, :breakfast)
  same_before_cuts(clauses, before, after, date, :lunch)
  same_before_cuts(clauses, before, after, date, :dinner)
  same_before_cuts(clauses, before, after, date, :night)
}

spec fn cents_less(lines: [Line], date: Int, item: Item, cut: Int) -> Int {
  is_due = any line in lines { is_due_as(line, date, item) }
  uncut_cents(lines, date, item) - if is_due { cut } else { 0 }
}

proof fn meals_add_up(
  lines: [Line],
  date: Int,
  breakfast_cut: Int,
  lunch_cut: Int,
  dinner_cut: Int,
) {
  require has_each_meal_once(lines)
  require every line in lines {
    if line.verdict is :due(price) {
      lost = price.after_stay.amount.units - price.after_provision.amount.units
      (if is_due_as(line, date, :breakfast) { lost >= breakfast_cut })
        and (if is_due_as(line, date, :lunch) { lost >= lunch_cut })
        and if is_due_as(line, date, :dinner) { lost >= dinner_cut }
    }
  }

  claim meal_cents_on(date, lines)
    <= cents_less(lines, date, :breakfast, breakfast_cut)
      + cents_less(lines, date, :lunch, lunch_cut)
      + cents_less(lines, date, :dinner, dinner_cut)
  claim every item: Item { uncut_cents(lines, date, item) >= 0 }
  claim every item: Item {
    uncut_cents(lines, date, item) == 0 or any line in lines { is_due_as(line, date, item) }
  }

  decreases lines.size

  if lines.size > 0 {
    meals_add_up(lines[..lines.size - 1], date, breakfast_cut, lunch_cut, dinner_cut)
  }
}

proof fn stays_within(clauses: [Clause], lines: [Line], date: Int, index: Int, maximum: Int) {
  require has_each_meal_once(lines), is_maximum_on(clauses, lines, date, index)
  require 0 <= index < clauses.size,
    clauses[index].rule is :daily_maximum(terms) and terms.amount.units == maximum
  require every line in lines { is_rightly_cut(clauses, lines, line) }
  require every line in lines {
    if line.verdict is :due(price) { price.after_provision.amount <= price.after_maximum.amount }
  }

  claim meal_cents_on(date, lines) <= maximum

  meals_add_up(
    lines,
    date,
    cents_off(lines, date, :breakfast, maximum),
    cents_off(lines, date, :lunch, maximum),
    cents_off(lines, date, :dinner, maximum),
  )
}

pub proof fn meals_are_due_once(draft: Draft, lines: [Line]) {
  require every index, line in lines { is_rightly_judged(draft, lines[..index], line) }
  claim has_each_meal_once(lines)
}

pub proof fn cuts_are_right(draft: Draft, before: [Line], after: [Line]) {
  require every index, line in before { is_rightly_judged(draft, before[..index], line) }
  require differ_only_by_cuts(draft.clauses, before, after)
  require every line in after { is_rightly_cut(draft.clauses, before, line) }
  claim have_same_items_due(before, after)
  claim every index, line in after { line.case == before[index].case }
  claim every index, line in after { is_rightly_judged(draft, after[..index], line) }
  claim every line in after { is_rightly_cut(draft.clauses, after, line) }
  claim every date: Int { is_within_maximum(draft.clauses, after, date) }
  claim every line in after { is_never_raised(draft.clauses, line) }

  prove every line in after { is_rightly_cut(draft.clauses, after, line) } by {
    same_maximum(draft.clauses, before, after, line.case.occasion.date)
  }

  prove every line in after {
    is_never_raised(draft.clauses, line)
      and if line.verdict is :due(price) {
        price.after_provision.amount <= price.after_maximum.amount
      }
  } by {
    never_raises(draft.clauses, after, line)
  }

  prove every date: Int { is_within_maximum(draft.clauses, after, date) } by {
    prove every index, clause in draft.clauses {
      if clause.rule is :daily_maximum(maximum)
          and is_maximum_on(draft.clauses, after, date, index) {
        meal_cents_on(date, after) <= maximum.amount.units
      }
    } by {
      if clause.rule is :daily_maximum(maximum)
          and is_maximum_on(draft.clauses, after, date, index) {
        stays_within(draft.clauses, after, date, index, maximum.amount.units)
      }
    }
  }
}

proof fn never_raises(clauses: [Clause], lines: [Line], line: Line) {
  require is_rightly_cut(clauses, lines, line)
  require if line.verdict is :due(price) { is_right_price(clauses, facts_of(line), price) }
  claim is_never_raised(clauses, line)
  claim if line.verdict is :due(price) {
    price.after_provision.amount <= price.after_maximum.amount
  }
}
