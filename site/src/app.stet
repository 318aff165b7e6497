// A workbench for testing draft guidance on meals and lodging against sample trips.
import icons { Icon }
import site
import widgets/dialog
import widgets/shortcuts
import widgets/toasts
import widgets/tooltips
import ./state
import ./views/double_clicks { drop_stray_clicks, hear_lift }
import ./views/draft_panel { DraftPanel }
import ./views/results { Results }
import ./views/toolbar { Toolbar }
import ./views/trip_editor { TripEditor }

// A sweep assesses a trip some hundreds of times, at each move of a slider.
const config = site.Config { wasm: ["site/src/rules/cliffs"] }

type Command = undo | redo

const commands: List<shortcuts.Command<Command>> = [
  shortcuts.Command { id: :undo, label: "Undo", keys: "mod+z" },
  shortcuts.Command { id: :redo, label: "Redo", keys: "mod+shift+z" },
]

view Page() {
  var listener = shortcuts.Listener()

  fn hear(key: KeyEvent) {
    command = @listener.press(key, commands) else return
    match command {
      :undo => state.step_back()
      :redo => state.step_forward()
    }
  }

  <div
    class="app"
    on.mount={drop_stray_clicks()}
    on.pointerup={hear_lift(event)}
    on.keydown={hear(event)}
  >
    <header class="masthead">
      <span class="logo"><Icon name={icons.plane_takeoff}/></span>
      <hgroup>
        <h1>"Travel Allowance Rule Builder"</h1>
        <p class="wide-only">
          "Write the clauses, try them on trips, and see where a minute changes the payment."
        </p>
      </hgroup>
      <Toolbar/>
    </header>
    <div class="pane-switch segmented" role="group" aria-label="Show">
      <button aria-pressed={not state.is_drafting} on.click={state.show_draft(false)}>
        "Trips"
      </button>
      <button aria-pressed={state.is_drafting} on.click={state.show_draft(true)}>"Draft"</button>
    </div>
    <main class="workbench" class.drafting={state.is_drafting}>
      <DraftPanel/>
      <Results/>
    </main>
    <TripEditor/>
    <dialog.ConfirmDialog/>
    <toasts.ToastList/>
    <tooltips.Tooltips/>
  </div>
}
