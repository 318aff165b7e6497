// Arranges a statement's days for reading, so that a long stay doesn't bury the days that differ.
import ./findings { Findings }
import ./rules/calendar { Stage }
import ./rules/clauses { Dollars, Item }
import ./rules/cliffs { Cliff, Plateau, nearest }
import ./rules/judging { Verdict }
import ./rules/statement { Day }

const fewest_folded = 2

// A day that's shown in full, and the days after it that are just like it and are folded away.
pub data Entry { day: Day, cliff: Cliff?, folded: List<Day> = [] }

pub fn Entry.folded_amount(self) -> Dollars { @folded.sum(day => day.amount) }

spec fn days_in(entries: [Entry]) -> [Day] { entries.flat_map(entry => [entry.day] + entry.folded) }

pub fn ledger_of(findings: Findings, plateaus: [Plateau], should_fold: Bool) -> List<Entry> {
  // Folding loses no day and shows none twice, so the amounts that are shown come to the total.
  claim days_in(result) == findings.statement.days

  var runs = List<Entry>()
  for done, day in findings.statement.days {
    invariant days_in(runs) == findings.statement.days[..done]

    entry = Entry { day, cliff: nearest(plateaus, :day(day.date), day.amount) }
    if edit runs.last() is some(run) and are_alike(findings, run, entry) {
      run.folded.push(day)
    } else {
      runs.push(entry)
    }
  }

  var entries = List<Entry>()
  for done, run in runs {
    invariant days_in(entries) == days_in(runs[..done])

    if should_fold and run.folded.size >= fewest_folded {
      entries.push(run)
    } else {
      days = [run.day] + run.folded
      for shown, day in days {
        invariant days_in(entries) == days_in(runs[..done]) + days[..shown]

        entries.push(Entry { day, cliff: run.cliff })
      }
    }
  }

  entries
}

// Whether two days' cards would tell the officer the same things, so that one can stand for both.
// A card shows its nearest change, its hours and its amount, and the outline has the rest. The date
// and the day of the stay aren't compared, since those differ from each day to the next.
fn are_alike(findings: Findings, a: Entry, b: Entry) -> Bool {
  a.cliff == b.cliff
    and (a.day.minutes, a.day.amount) == (b.day.minutes, b.day.amount)
    and outline(findings, a.day.date) == outline(findings, b.day.date)
}

data Outline {
  // The legs and stops that the strip draws. Two cities can have the same rates.
  stages: List<Stage>,
  // Each amount with the clauses behind it, and whether it was provided. With no clause on that, a
  // tick changes no verdict.
  verdicts: List<(Verdict, Bool)>,
  // The earlier connection that each meal or night cites, which no verdict shows.
  recounted: List<(Item, Int)>,
}

fn outline(findings: Findings, date: Int) -> Outline {
  assessed = findings.statement
  Outline {
    stages: assessed.pieces.filter(piece => piece.date() == date).map(piece => piece.stage),
    verdicts: assessed.lines_on(date).map(line => (line.verdict, line.case.is_provided)),
    recounted: findings.recounts
      .filter(it => it.occasion.date == date)
      .map(it => (it.occasion.item, it.stop)),
  }
}
