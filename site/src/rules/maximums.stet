// Holds each date's meals to its maximum. That comes after a long stay's share, and before what's
// provided, so that a provided meal still gets just what its clause says.
import ./clauses { Amount, Clause, Dollars, Item }
import ./cuts {
  cents_off, facts_of, has_no_maximum, is_due_as, is_last_meal, is_maximum_on, is_never_raised,
  is_rightly_cut, is_within_maximum, meal_cents_on, uncut_cents,
}
import ./draft { Draft }
import ./judging { Line, have_same_items_due, is_rightly_judged, is_yet_to_be_cut }
import ./meaning { governs }
import ./pricing { Facts, Step, cut_to, governing, is_right_price }

part proofs/maximums

// A meal that's due, and what it comes to before any maximum.
data Meal { facts: Facts, amount: Amount }

// A date has at most one of each meal that's due.
fn meals_due(lines: [Line]) -> Map<(Int, Item), Meal> {
  claim if has_each_meal_once(lines) { are_meals_of(lines, result) }

  var meals = Map<(Int, Item), Meal>()
  for done, line in lines {
    invariant if has_each_meal_once(lines) { are_meals_of(lines[..done], meals) }

    (date, item) = (line.case.occasion.date, line.case.occasion.item)
    if item != :night and line.verdict is :due(price) {
      meals[(date, item)] = Meal { facts: line.case.facts(), amount: price.after_stay.amount }
    }
  }

  meals
}

// The most that one meal can have, if its date has a maximum. The excess comes off the later meals
// first, so that's whatever the earlier ones leave.
fn room_for(clauses: [Clause], meals: Map<(Int, Item), Meal>, date: Int, item: Item) -> Step? {
  breakfast = meals.get((date, :breakfast))
  lunch = meals.get((date, :lunch))
  last = try (meals.get((date, :dinner)) else lunch else breakfast)
  index = try governing(clauses, :maximums, last.facts)
  :daily_maximum(maximum) = clauses[index].rule else panic("only that clause is in section 9")
  var room: Dollars = maximum.amount
  if item != :breakfast { room -= breakfast?.amount else 0 }
  if item == :dinner { room -= lunch?.amount else 0 }
  Step { amount: max(0, room), clause: index }
}

fn held_to_maximum(clauses: [Clause], meals: Map<(Int, Item), Meal>, line: Line) -> Line {
  (date, item) = (line.case.occasion.date, line.case.occasion.item)
  if item != :night
      and line.verdict is :due(price)
      and room_for(clauses, meals, date, item) is some(room)
      and room.amount < price.after_stay.amount {
    return Line { ..line, verdict: :due(cut_to(clauses, line.case.facts(), price, room)) }
  }

  line
}

// `lines` has all of each date's lines, priced as if there were no maximum.
pub fn apply_maximums(clauses: [Clause], take lines: List<Line>) -> List<Line> {
  claim differ_only_by_cuts(clauses, old lines, result)
  claim if has_no_maximum(clauses) { result == old lines }
  claim if has_each_meal_once(old lines) and (old lines).all(is_yet_to_be_cut) {
    every line in result { is_rightly_cut(clauses, old lines, line) }
  }

  if not clauses.any(clause => clause.is_on and clause.rule is :daily_maximum(_)) { return lines }
  meals = meals_due(lines)
  lines.map(line => held_to_maximum(clauses, meals, line))
}
