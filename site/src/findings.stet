// All that a trip's days and their reasons are written from.
import ./recounts { Recount, recounts_of }
import ./rules/draft { Draft }
import ./rules/statement { Statement, assess }
import ./rules/trip { Trip }

// The statement and the recounts refer to the draft's clauses and the trip's stops by position, so
// the four have to agree. They do, since only `findings_of` can put them together.
pub type Findings {
  pub readonly draft: Draft,
  pub readonly trip: Trip,
  pub readonly statement: Statement,
  pub readonly recounts: List<Recount>,
}

pub fn findings_of(draft: Draft, trip: Trip) -> Findings {
  assessed = assess(draft, trip)
  recounts = recounts_of(draft, trip, assessed.lines)
  Findings { draft, trip, statement: assessed, recounts }
}
