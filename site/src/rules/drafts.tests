// Builds parts of a draft for tests, from generated values.
import random
import ./clauses { Item }
import ./clock { hours }
import ./draft { Definitions, Window, shortest_window }
import ./journeys { any_minutes }

// A window may be anything that a saved file can hold, from half an hour to a day and a half.
pub fn any_definitions(edit rng: random.Rng, grain: Int) -> Definitions {
  var definitions = Definitions { same_meal_hours: 6 + rng.below(13) }
  for item in Item.all {
    if rng.below(4) == 0 { continue }
    longest = [shortest_window, hours(5), hours(36)][rng.below(3)]
    length = shortest_window + any_minutes(edit rng, longest - shortest_window + 1, grain)
    from = any_minutes(edit rng, hours(36) - length + 1, grain)
    definitions.window(item) = Window { from, to: from + length }
  }

  definitions
}
