// The first section of the draft, which says what a meal and a night are.
import widgets/toasts
import ./fields { TimeField }
import ./paragraph { Numbered }
import ../rules/clauses { Item }
import ../rules/clock { ClockTime, time_of }
import ../rules/draft { shortest_window, window_between }
import ../state

pub view DefinitionsSection() {
  <section class="part">
    <header><h3><span class="paragraph-number">"1"</span>"Definitions"</h3></header>
    <p class="hint">"By the traveller’s clock, which changes on arrival."</p>
    <ol>
      <Numbered number="1.1">
        <div class="sentence">
          "A meal counts if the traveller is away for any part of it: breakfast "
          <WindowFields item={:breakfast}/> ", lunch " <WindowFields item={:lunch}/> ", dinner "
          <WindowFields item={:dinner}/> "."
        </div>
      </Numbered>
      <Numbered number="1.2">
        <div class="sentence">
          "A night counts if the traveller is at a destination for any part of "
          <WindowFields item={:night}/> "."
        </div>
      </Numbered>
      <Numbered number="1.3">
        <div class="sentence">
          "A meal is paid once on each date. A meal or night that comes round again in under "
          <input
            class="blank"
            inputmode="numeric"
            aria-label="Hours in 1.3"
            value={state.guidance.definitions.same_meal_hours}
            on.change={state.change(it => it.draft.definitions.same_meal_hours = value)}
          />
          " real hours is the same one."
        </div>
      </Numbered>
    </ol>
  </section>
}

view WindowFields(item: Item) {
  live window = state.guidance.definitions.window(item)

  fn set_window(from: ClockTime, to: ClockTime) {
    if window_between(item, from, to) is some(changed) {
      state.change(it => it.draft.definitions.window(item) = changed)
    } else {
      limit = if item == :night { ", and by noon" } else { "" }
      toasts.show(
        "{item.label} has to end at least {shortest_window} minutes after it begins{limit}.",
        kind: :warning,
      )
    }
  }

  <span class="window">
    <TimeField
      minutes={@window.from}
      label="{item.label} begins"
      on.change={set_window(value, time_of(@window.to))}
    />
    "–"
    <TimeField
      minutes={@window.to}
      label="{item.label} ends"
      on.change={set_window(time_of(@window.from), value)}
    />
  </span>
}
