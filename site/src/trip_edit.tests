import ./rules/clauses { Item }
import ./rules/itinerary { Shift }
import ./workspace { sample_workspace }

const conference = sample_workspace.trips[0]

const a_day_later = conference.itinerary.shifted(Shift { departure: 1440, homecoming: 1440 })
  else panic("those times fit")

// What an edit of the first sample saves, once another tab has left the workspace as `work`.
fn saved_into(work: Workspace) -> (Int, List<Item>, Bool) {
  planned = plan_edit(work, conference, "Mine", a_day_later)
  expect planned.after.name == "Mine" and planned.after.itinerary == a_day_later
  expect planned.after.provided.map(it => it.date) == planned.before.provided.map(it => it.date + 1)
  (planned.after.id, planned.after.provided.map(it => it.item), planned.has_clashed)
}

test "an edit replaces its trip, and keeps the ticks that another tab has given that meanwhile" {
  var work = sample_workspace
  expect saved_into(work) == (1, [:lunch, :breakfast], false)
  work.trips[0].set_provided(conference.provided[0], false)
  expect saved_into(work) == (1, [:breakfast], false)
}

test "an edit of a trip that another tab has changed is a new trip, with the ticks it began with" {
  var work = sample_workspace
  work.trips[0] = each(
    Trip { ..conference, provided: [], name: "Theirs" },
    Trip { ..conference, provided: [], itinerary: a_day_later },
  )
  expect saved_into(work) == (7, [:lunch, :breakfast], true)
}

test "a new trip has an id of its own and no ticks, and clashes with nothing" {
  planned = plan_edit(sample_workspace, none, conference.name, conference.itinerary)
  expect planned.after == Trip { ..conference, id: 7, provided: [] } and not planned.has_clashed
}
