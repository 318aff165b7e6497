// Says what section 9 does to a date's meals. The code that applies it is proved against this, so
// nothing here may call that code.
import ./clauses { Clause, Item }
import ./judging { Line }
import ./meaning { governs }
import ./pricing { Facts, Price, is_right_price, is_uncut }

pub spec fn is_due_as(line: Line, date: Int, item: Item) -> Bool {
  line.verdict is :due(_) and line.case.occasion.date == date and line.case.occasion.item == item
}

// Whether a line is its date's dinner, or its lunch if no dinner is due, or else its breakfast.
pub spec fn is_last_meal(lines: [Line], date: Int, line: Line) -> Bool {
  has_dinner = any other in lines { is_due_as(other, date, :dinner) }
  has_lunch = any other in lines { is_due_as(other, date, :lunch) }
  is_due_as(line, date, if has_dinner { :dinner } else if has_lunch { :lunch } else { :breakfast })
}

pub spec fn facts_of(line: Line) -> Facts {
  Facts {
    item: line.case.occasion.item,
    place: line.case.basis.place,
    stay_day: line.case.basis.stay_day,
    is_provided: line.case.is_provided,
  }
}

// Whether the clause at `index` gives a date its maximum.
pub spec fn is_maximum_on(clauses: [Clause], lines: [Line], date: Int, index: Int) -> Bool {
  any line in lines {
    is_last_meal(lines, date, line) and governs(clauses, index, :maximums, facts_of(line))
  }
}

// What one of a date's meals comes to after any long stay's share, and before any cut.
pub spec fn uncut_cents(lines: [Line], date: Int, item: Item) -> Int {
  lines.sum(line => if is_due_as(line, date, item) and line.verdict is :due(price) {
    price.after_stay.amount.units
  } else {
    0
  })
}

// The excess comes off dinner, then lunch, then breakfast, and takes none below zero.
pub spec fn cents_off(lines: [Line], date: Int, item: Item, maximum: Int) -> Int {
  breakfast = uncut_cents(lines, date, :breakfast)
  lunch = uncut_cents(lines, date, :lunch)
  dinner = uncut_cents(lines, date, :dinner)
  excess = max(0, breakfast + lunch + dinner - maximum)
  off_dinner = min(dinner, excess)
  off_lunch = min(lunch, excess - off_dinner)
  match item {
    :dinner => off_dinner
    :lunch => off_lunch
    :breakfast => min(breakfast, excess - off_dinner - off_lunch)
    :night => 0
  }
}

// Whether a line is cut by just what its date's maximum calls for, and cites it just if it's cut.
pub spec fn is_rightly_cut(clauses: [Clause], lines: [Line], line: Line) -> Bool {
  :due(price) = line.verdict else return true
  (date, item) = (line.case.occasion.date, line.case.occasion.item)
  cut = price.after_stay.amount.units - price.after_maximum.amount.units
  (cut == 0) == (price.after_maximum.clause is none)
    and (if price.after_maximum.clause is some(index) {
      is_maximum_on(clauses, lines, date, index)
    })
    and every index, clause in clauses {
      if clause.rule is :daily_maximum(maximum) and is_maximum_on(clauses, lines, date, index) {
        cut == cents_off(lines, date, item, maximum.amount.units)
      }
    }
}

pub spec fn meal_cents_on(date: Int, lines: [Line]) -> Int {
  lines.sum(line => if line.case.occasion.date == date and line.case.occasion.item != :night {
    line.amount().units
  } else {
    0
  })
}

// Whether a date's meals are paid no more than its maximum, if it has one.
pub spec fn is_within_maximum(clauses: [Clause], lines: [Line], date: Int) -> Bool {
  every index, clause in clauses {
    if clause.rule is :daily_maximum(maximum) and is_maximum_on(clauses, lines, date, index) {
      meal_cents_on(date, lines) <= maximum.amount.units
    }
  }
}

pub spec fn has_no_maximum(clauses: [Clause]) -> Bool {
  every clause in clauses { not (clause.is_on and clause.rule is :daily_maximum(_)) }
}

// Whether a line is paid no more than it would be with no maximum, and just the same if it's a
// night or the draft has none.
pub spec fn is_never_raised(clauses: [Clause], line: Line) -> Bool {
  :due(price) = line.verdict else return true
  every uncut: Price {
    if is_right_price(clauses, facts_of(line), uncut) and is_uncut(uncut) {
      price.after_provision.amount <= uncut.after_provision.amount
        and if line.case.occasion.item == :night or has_no_maximum(clauses) { price == uncut }
    }
  }
}
