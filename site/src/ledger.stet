// Arranges a statement's days for reading, so that a long stay doesn't bury the days that differ.
import ./recounts { Recount }
import ./rules/calendar { Stage }
import ./rules/clauses { Dollars, Item }
import ./rules/cliffs { Cliff, Plateau, nearest }
import ./rules/judging { Verdict }
import ./rules/statement { Day, Statement }

const fewest_folded = 2

// A day that's shown in full, and the days after it that are just like it and are folded away.
pub data Entry { day: Day, cliff: Cliff?, folded: List<Day> = [] }

pub fn Entry.folded_amount(self) -> Dollars { @folded.sum(day => day.amount) }

spec fn days_in(entries: [Entry]) -> [Day] { entries.flat_map(entry => [entry.day] + entry.folded) }

// `recounts` gives some days reasons that their verdicts don't show.
pub fn ledger_of(
  assessed: Statement,
  plateaus: [Plateau],
  should_fold: Bool,
  recounts: List<Recount> = [],
) -> List<Entry> {
  // Folding loses no day and shows none twice, so the amounts that are shown come to the total.
  claim days_in(result) == assessed.days

  var runs = List<Entry>()
  for done, day in assessed.days {
    invariant days_in(runs) == assessed.days[..done]

    cliff = nearest(plateaus, :day(day.date), day.amount)
    if edit runs.last() is some(run)
        and run.cliff == cliff
        and cited_on(recounts, run.day.date) == cited_on(recounts, day.date)
        and are_alike(assessed, run.day, day) {
      run.folded.push(day)
    } else {
      runs.push(Entry { day, cliff })
    }
  }

  var entries = List<Entry>()
  for done, run in runs {
    invariant days_in(entries) == days_in(runs[..done])

    if should_fold and run.folded.size >= fewest_folded {
      entries.push(run)
    } else {
      days = [run.day] + run.folded
      for shown, day in days {
        invariant days_in(entries) == days_in(runs[..done]) + days[..shown]

        entries.push(Entry { day, cliff: run.cliff })
      }
    }
  }

  entries
}

// The earlier connections that a date's meals and night cite.
fn cited_on(recounts: [Recount], date: Int) -> List<(Item, Int)> {
  recounts.filter(it => it.occasion.date == date).map(it => (it.occasion.item, it.stop))
}

fn are_alike(assessed: Statement, a: Day, b: Day) -> Bool {
  (a.minutes, a.amount) == (b.minutes, b.amount)
    and outline(assessed, a.date) == outline(assessed, b.date)
}

data Outline { stages: List<Stage>, verdicts: List<(Verdict, Bool)> }

fn outline(assessed: Statement, date: Int) -> Outline {
  Outline {
    stages: assessed.pieces.filter(piece => piece.date() == date).map(piece => piece.stage),
    verdicts: assessed.lines_on(date).map(line => (line.verdict, line.case.is_provided)),
  }
}
