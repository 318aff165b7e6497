// Says what an edit did to a trip's ticks.
import ./rules/draft { Draft }
import ./rules/statement { assess }
import ./rules/ticks { ticks_lost }
import ./rules/trip { Tick, Trip }
import ./words { short_date }

pub data TickReport { text: Text, has_lost_ticks: Bool }

// Returns none if the ticks stayed on their dates, and all that showed still do.
pub fn report_on_ticks(draft: Draft, before: Trip, after: Trip) -> TickReport? {
  days = (try after.provided.first()).date - before.provided[0].date
  lost = ticks_lost(
    before.provided,
    assess(draft, before).lines,
    after.provided,
    assess(draft, after).lines,
  )
  if days == 0 and lost.is_empty() { return none }
  var text = "Saved “{after.name}”."
  if days != 0 {
    side = if days < 0 { "earlier" } else { "later" }
    text.add(" Its ticks moved {days.abs().with_noun("day", "days")} {side} with it.")
  }

  if not lost.is_empty() {
    names = Set.of(lost.sorted_by(tick => (tick.date, Int(tick.item))).map(name_of)).keys()
    text.add(" No longer counting: {names.join(", ")}.")
    text.add(" A tick is kept, and counts again if its meal or night comes back.")
  }

  TickReport { text, has_lost_ticks: not lost.is_empty() }
}

pub fn name_of(tick: Tick) -> Text {
  in_place = if tick.place is some(place) { " in {place.label}" } else { "" }
  "{tick.item.noun}{in_place} on {short_date(tick.date)}"
}
