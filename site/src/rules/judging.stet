// Decides whether each meal and night is due, and for how much.
import ./clauses { Amount, Clause, Cutoff, Item, MinimumAway, covers }
import ./clock { hours, reading_at }
import ./draft { Draft }
import ./meaning { count_as_one, refuses }
import ./occasions { Occasion, are_the_same }
import ./pricing { Facts, Price, is_right_price, is_uncut, price_of }
import ./stays { Basis }

// What the conditions ask about. The readings are by the clocks at home, and the minutes are real.
pub data Absence {
  departure_reading: Int,
  return_reading: Int,
  trip_minutes: Int,
  day_minutes: Int,
}

// An occasion, with all that has to be known to judge it.
pub data Case { occasion: Occasion, basis: Basis, absence: Absence, is_provided: Bool }

pub type Verdict =
  | due(Price)
  | barred(clause: Size)      // It fails the condition at this position in the draft.
  | connecting(clause: Size)  // It's a night at a stop that this clause counts as travel.
  | repeat(line: Size)        // It's the same meal or night as this earlier line, which is due.

pub data Line { case: Case, verdict: Verdict }

pub fn Line.is_due(self) -> Bool { @verdict is :due(_) }

pub fn Line.amount(self) -> Amount {
  claim if @verdict is :due(price) { result == price.after_provision.amount } else { result == 0 }

  if @verdict is :due(price) { price.amount() } else { 0 }
}

pub spec fn is_yet_to_be_cut(line: Line) -> Bool {
  if line.verdict is :due(price) { is_uncut(price) }
}

// Whether two lists have the same meals and nights in the same order, with the same ones due.
pub spec fn have_same_items_due(before: [Line], after: [Line]) -> Bool {
  after.size == before.size and every index, line in after {
    line.case.occasion == before[index].case.occasion
      and (line.verdict is :due(_)) == (before[index].verdict is :due(_))
  }
}

// Whether it's a night at a connection that counts as travel, whichever clause refuses it.
pub fn Case.is_in_transit(self) -> Bool {
  @occasion.item == :night and @basis.connection is not none
}

pub fn Case.facts(self) -> Facts {
  Facts {
    item: @occasion.item,
    place: @basis.place,
    stay_day: @basis.stay_day,
    is_provided: @is_provided,
  }
}

// The cutoff is set on the meal's own date, so on the days in between it's always met.
fn Case.meets_cutoff(self, cutoff: Cutoff) -> Bool {
  limit = reading_at(@occasion.date, cutoff.time)
  match cutoff.end {
    :departure => @absence.departure_reading < limit
    :homecoming => @absence.return_reading > limit
  }
}

pub fn Absence.minutes_for(self, minimum: MinimumAway) -> Int {
  match minimum.period {
    :trip => @trip_minutes
    :day => @day_minutes
  }
}

fn bars(clause: Clause, case: Case) -> Bool {
  claim result == refuses(clause, case)

  item = case.occasion.item
  clause.is_on and match clause.rule {
    :cutoff(cutoff) => covers(cutoff.scope, item) and not case.meets_cutoff(cutoff)
    :minimum_away(minimum) => {
      covers(minimum.scope, item) and case.absence.minutes_for(minimum) < minimum.minutes()
    }
    else => false
  }
}

// Whether a line has the verdict that the draft calls for, given the lines before it. A refusal
// cites the first condition that's failed, and a connection only if none is.
pub spec fn is_rightly_judged(draft: Draft, earlier: [Line], line: Line) -> Bool {
  (case, occasion) = (line.case, line.case.occasion)
  is_clear = every clause in draft.clauses { not refuses(clause, case) }
  is_in_transit = occasion.item == :night and case.basis.connection is not none
  facts = Facts {
    item: occasion.item,
    place: case.basis.place,
    stay_day: case.basis.stay_day,
    is_provided: case.is_provided,
  }

  match line.verdict {
    :barred(index) => {
      index < draft.clauses.size
        and refuses(draft.clauses[index], case)
        and every clause in draft.clauses[..index] { not refuses(clause, case) }
    }
    :connecting(index) => is_clear and is_in_transit and case.basis.connection == index
    :repeat(index) => is_clear
      and not is_in_transit
      and index < earlier.size
      and is_already_due(draft, case, earlier[index])
    :due(price) => {
      is_clear
        and not is_in_transit
        and (every other in earlier { not is_already_due(draft, case, other) })
        and is_right_price(draft.clauses, facts, price)
    }
  }
}

spec fn is_already_due(draft: Draft, case: Case, earlier: Line) -> Bool {
  earlier.verdict is :due(_)
    and count_as_one(draft.definitions, earlier.case.occasion, case.occasion)
}

// A meal that was barred the first time round can still be due the second.
fn repeats(draft: Draft, case: Case, earlier: Line) -> Bool {
  are_the_same(draft.definitions, earlier.case.occasion, case.occasion) and earlier.is_due()
}

// The latest date and opening among one item's lines. Nearly every occasion is well past both, and
// so can't be a repeat. That spares a long trip a search of all its lines for each one.
data Frontier { date: Int, opens: Int }

fn Frontier.is_passed_by(self, draft: Draft, occasion: Occasion) -> Bool {
  occasion.date > @date and occasion.opens >= @opens + hours(draft.definitions.same_meal_hours)
}

fn Frontier.including(self, occasion: Occasion) -> Frontier {
  Frontier { date: max(@date, occasion.date), opens: max(@opens, occasion.opens) }
}

fn judge(draft: Draft, earlier: [Line], case: Case, is_new: Bool) -> Line {
  proved require if is_new {
    every line in earlier { not is_already_due(draft, case, line) }
  }

  claim result.case == case and is_rightly_judged(draft, earlier, result)
  claim is_yet_to_be_cut(result)

  if draft.clauses.find_where(clause => bars(clause, case)) is some(index) {
    return Line { case, verdict: :barred(index) }
  }

  if case.occasion.item == :night and case.basis.connection is some(index) {
    return Line { case, verdict: :connecting(index) }
  }

  if not is_new and earlier.find_last_where(line => repeats(draft, case, line)) is some(index) {
    return Line { case, verdict: :repeat(index) }
  }

  Line { case, verdict: :due(price_of(draft.clauses, case.facts())) }
}

pub fn judge_all(draft: Draft, cases: [Case]) -> List<Line> {
  claim result.map(line => line.case) == cases
  claim every index, line in result { is_rightly_judged(draft, result[..index], line) }
  claim every line in result { is_yet_to_be_cut(line) }

  var lines = List<Line>()
  var frontiers = List.filled(Item.all.size, Frontier { date: 0, opens: 0 })
  for case in cases {
    invariant every line in lines {
      seen = line.case.occasion
      seen.date <= frontiers[Int(seen.item)].date and seen.opens <= frontiers[Int(seen.item)].opens
    }

    frontier = copy frontiers[Int(case.occasion.item)]
    lines.push(judge(draft, lines, case, frontier.is_passed_by(draft, case.occasion)))
    frontiers[Int(case.occasion.item)] = frontier.including(case.occasion)
  }

  lines
}
