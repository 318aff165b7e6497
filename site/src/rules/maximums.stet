// Holds each date's meals to its maximum. That comes after a long stay's share, and before what's
// provided, so that a provided meal still gets just what its clause says.
import ./clauses { Amount, Clause, Dollars, Item }
import ./judging { Line }
import ./pricing { Facts, Step, cut_to, governing }

// A meal that's due, and what it comes to before any maximum.
data Meal { facts: Facts, amount: Amount }

// A date has at most one of each meal that's due.
fn meals_due(lines: [Line]) -> Map<(Int, Item), Meal> {
  var meals = Map<(Int, Item), Meal>()
  for line in lines {
    (date, item) = (line.case.occasion.date, line.case.occasion.item)
    if item != :night and line.verdict is :due(price) {
      meals[(date, item)] = Meal { facts: line.case.facts(), amount: price.after_stay.amount }
    }
  }

  meals
}

// The most that one meal can have, if its date has a maximum. The excess comes off the later meals
// first, so that's whatever the earlier ones leave.
fn room_for(clauses: [Clause], meals: Map<(Int, Item), Meal>, date: Int, item: Item) -> Step? {
  breakfast = meals.get((date, :breakfast))
  lunch = meals.get((date, :lunch))
  last = try (meals.get((date, :dinner)) else lunch else breakfast)
  index = try governing(clauses, :maximums, last.facts)
  :daily_maximum(maximum) = clauses[index].rule else panic("only that clause is in section 9")
  var room: Dollars = maximum.amount
  if item != :breakfast { room -= breakfast?.amount else 0 }
  if item == :dinner { room -= lunch?.amount else 0 }
  Step { amount: max(0, room), clause: index }
}

fn held_to_maximum(clauses: [Clause], meals: Map<(Int, Item), Meal>, line: Line) -> Line {
  (date, item) = (line.case.occasion.date, line.case.occasion.item)
  if item != :night
      and line.verdict is :due(price)
      and room_for(clauses, meals, date, item) is some(room)
      and room.amount < price.after_stay.amount {
    return Line { ..line, verdict: :due(cut_to(clauses, line.case.facts(), price, room)) }
  }

  line
}

// `lines` has all of each date's lines, priced as if there were no maximum.
pub fn apply_maximums(clauses: [Clause], take lines: List<Line>) -> List<Line> {
  if not clauses.any(clause => clause.is_on and clause.rule is :daily_maximum(_)) { return lines }
  meals = meals_due(lines)
  lines.map(line => held_to_maximum(clauses, meals, line))
}
