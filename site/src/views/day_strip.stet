// A day from midnight to midnight: where the traveller was, drawn over the mealtimes.
import icons { Icon }
import ../rules/calendar { Piece }
import ../rules/clauses { Item }
import ../rules/clock { hours, minutes_per_day }
import ../rules/itinerary { Itinerary }
import ../state
import ../timeline { clock_notes, connection_notes, lanes_on }
import ../words { clock_time }

fn percent(minutes: Int) -> F64 { F64(minutes) * 100.0 / F64(minutes_per_day) }

pub view DayStrip(journey: Itinerary, pieces: [Piece], date: Int) {
  <div class="strip">
    for item in Item.all if item != :night {
      window = state.guidance.definitions.window(item)
      <div
        class="mealtime"
        aria-hidden="true"
        style.left="{percent(window.from)}%"
        style.width="{percent(window.to - window.from)}%"
      >
        {item.noun}
      </div>
    }
    for row, lane in lanes_on(journey, pieces, date) key row {
      <div class="lane">
        for index, bar in lane key index {
          aside = if bar.is_connection { " (connection)" } else { "" }
          description = "{bar.label}{aside}, {clock_time(bar.from)} to {clock_time(bar.to)}"
          <div
            class="bar"
            class.travelling={bar.is_travelling}
            class.connection={bar.is_connection}
            role="img"
            aria-label={description}
            data-tip={description}
            style.left="{percent(bar.from)}%"
            style.width="{percent(bar.to - bar.from)}%"
          >
            <span>{bar.label}</span>
          </div>
        }
      </div>
    }
  </div>
  <div class="hours" aria-hidden="true">
    for hour in 0..24 by 3 { <span>{clock_time(hours(hour))}</span> }
  </div>
  for index, note in connection_notes(journey, date) key index {
    <p class="connection-note"><Icon name={icons.plane}/>{note}</p>
  }
  for index, note in clock_notes(journey, pieces, date) key index {
    <p class="clock-note"><Icon name={icons.clock}/>{note}</p>
  }
}
