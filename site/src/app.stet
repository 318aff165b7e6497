// A workbench for testing draft guidance on meals and lodging against sample trips.
import icons { Icon }
import site
import widgets/dialog
import widgets/shortcuts
import widgets/toasts
import widgets/tooltips
import ./state
import ./views/draft_panel { DraftPanel }
import ./views/toolbar { Toolbar }
import ./views/trip_editor { TripEditor, add_trip }
import ./views/trip_panel { TripPanel }
import ./views/trip_tiles { TripTiles }

// A sweep assesses a trip some hundreds of times, at each move of a slider.
const config = site.Config { wasm: ["site/src/rules/cliffs"] }

type Command = undo | redo

const commands: List<shortcuts.Command<Command>> = [
  shortcuts.Command { id: :undo, label: "Undo", keys: "mod+z" },
  shortcuts.Command { id: :redo, label: "Redo", keys: "mod+shift+z" },
]

view Page() {
  var listener = shortcuts.Listener()

  fn hear(key: KeyEvent) {
    command = @listener.press(key, commands) else return
    match command {
      :undo => state.step_back()
      :redo => state.step_forward()
    }
  }

  <div class="app" on.keydown={hear(event)}>
    <header class="masthead">
      <span class="logo"><Icon name={icons.plane_takeoff}/></span>
      <hgroup>
        <h1>"Travel Allowance Rule Builder"</h1>
        <p class="wide-only">
          "Write the clauses, try them on trips, and see where a minute changes the payment."
        </p>
      </hgroup>
      <Toolbar/>
    </header>
    <div class="pane-switch segmented" role="group" aria-label="Show">
      <button aria-pressed={not state.is_drafting} on.click={state.show_draft(false)}>
        "Trips"
      </button>
      <button aria-pressed={state.is_drafting} on.click={state.show_draft(true)}>"Draft"</button>
    </div>
    <main class="workbench" class.drafting={state.is_drafting}>
      <DraftPanel/>
      <section class="results" tabindex="-1" aria-label="Trips">
        if state.is_unreadable {
          <p class="alert warning" role="alert">
            "What was saved in this browser couldn’t be read, so these are the samples."
          </p>
        }
        <div class="results-bar">
          <button class="small" on.click={add_trip()}><Icon name={icons.plus}/>"New trip"</button>
        </div>
        <TripTiles/>
        if state.open_trip is some(trip) {
          <TripPanel key={trip.id} booked={trip}/>
        } else {
          <p class="empty">"There are no trips. Add one to see what the draft pays for it."</p>
        }
      </section>
    </main>
    <TripEditor/>
    <dialog.ConfirmDialog/>
    <toasts.ToastList/>
    <tooltips.Tooltips/>
  </div>
}
