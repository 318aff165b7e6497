// Decides whether each meal and night is due, and for how much.
import ./clauses { Amount, Clause, Cutoff, MinimumAway, covers }
import ./clock { reading_at }
import ./draft { Draft }
import ./occasions { Occasion, are_the_same }
import ./pricing { Facts, Price, is_right_price, price_of }

// What the conditions ask about. The readings are by the clocks at home, and the minutes are real.
pub data Absence {
  departure_reading: Int,
  return_reading: Int,
  trip_minutes: Int,
  day_minutes: Int,
}

// An occasion, with all that has to be known to judge it.
pub data Case { occasion: Occasion, absence: Absence, is_provided: Bool }

pub type Verdict =
  | due(Price)
  | barred(clause: Size)  // It fails the condition at this position in the draft.
  | repeat(line: Size)    // It's the same meal or night as this earlier line, which is due.

pub data Line { case: Case, verdict: Verdict }

pub fn Line.is_due(self) -> Bool { @verdict is :due(_) }

pub fn Line.amount(self) -> Amount {
  if @verdict is :due(price) { price.amount() } else { 0 }
}

// The positions of the clauses that decided it.
pub fn Line.clauses(self) -> List<Size> {
  match @verdict {
    :due(price) => price.clauses()
    :barred(clause) => [clause]
    :repeat(_) => []
  }
}

pub fn Case.facts(self) -> Facts {
  Facts {
    item: @occasion.item,
    place: @occasion.place,
    stay_day: @occasion.stay_day,
    is_provided: @is_provided,
  }
}

// The cutoff is set on the meal's own date, so on the days in between it's always met.
fn Case.meets_cutoff(self, cutoff: Cutoff) -> Bool {
  limit = reading_at(@occasion.date, cutoff.time)
  match cutoff.end {
    :departure => @absence.departure_reading < limit
    :homecoming => @absence.return_reading > limit
  }
}

pub fn Absence.minutes_for(self, minimum: MinimumAway) -> Int {
  match minimum.period {
    :trip => @trip_minutes
    :day => @day_minutes
  }
}

pub fn bars(clause: Clause, case: Case) -> Bool {
  item = case.occasion.item
  clause.is_on and match clause.rule {
    :cutoff(cutoff) => covers(cutoff.scope, item) and not case.meets_cutoff(cutoff)
    :minimum_away(minimum) => {
      covers(minimum.scope, item) and case.absence.minutes_for(minimum) < minimum.minutes()
    }
    else => false
  }
}

// Whether a line has the verdict that the draft calls for, given the lines before it.
pub spec fn is_rightly_judged(draft: Draft, earlier: [Line], line: Line) -> Bool {
  is_clear = every clause in draft.clauses { not bars(clause, line.case) }
  match line.verdict {
    :barred(index) => index < draft.clauses.size and bars(draft.clauses[index], line.case)
    :repeat(index) =>
      is_clear and index < earlier.size and repeats(draft, line.case, earlier[index])
    :due(price) => {
      is_clear
        and (every other in earlier { not repeats(draft, line.case, other) })
        and is_right_price(draft.clauses, line.case.facts(), price)
    }
  }
}

// A meal that was barred the first time round can still be due the second.
fn repeats(draft: Draft, case: Case, earlier: Line) -> Bool {
  are_the_same(draft.definitions, earlier.case.occasion, case.occasion) and earlier.is_due()
}

fn judge(draft: Draft, earlier: [Line], case: Case) -> Line {
  claim result.case == case and is_rightly_judged(draft, earlier, result)

  if draft.clauses.find_where(clause => bars(clause, case)) is some(index) {
    return Line { case, verdict: :barred(index) }
  }

  if earlier.find_where(line => repeats(draft, case, line)) is some(index) {
    return Line { case, verdict: :repeat(index) }
  }

  Line { case, verdict: :due(price_of(draft.clauses, case.facts())) }
}

pub fn judge_all(draft: Draft, cases: [Case]) -> List<Line> {
  claim result.map(line => line.case) == cases
  claim every index, line in result { is_rightly_judged(draft, result[..index], line) }

  var lines = List<Line>()
  for case in cases { lines.push(judge(draft, lines, case)) }
  lines
}
