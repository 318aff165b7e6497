// A workbench for testing draft guidance on meals and lodging against sample trips.
import icons { Icon }
import site
import widgets/toasts
import widgets/tooltips
import ./state
import ./views/draft_panel { DraftPanel }
import ./views/trip_panel { TripPanel }
import ./views/trip_tiles { TripTiles }

// A sweep assesses a trip some hundreds of times, at each move of a slider.
const config = site.Config { wasm: ["site/src/rules/cliffs"] }

view Page() {
  <div class="app">
    <header class="masthead">
      <span class="logo"><Icon name={icons.plane_takeoff}/></span>
      <hgroup>
        <h1>"Travel Allowance Rule Builder"</h1>
        <p class="wide-only">
          "Write the clauses, try them on trips, and see where a minute changes the payment."
        </p>
      </hgroup>
    </header>
    <div class="pane-switch segmented" role="group" aria-label="Show">
      <button aria-pressed={not state.is_drafting} on.click={state.show_draft(false)}>
        "Trips"
      </button>
      <button aria-pressed={state.is_drafting} on.click={state.show_draft(true)}>"Draft"</button>
    </div>
    <main class="workbench" class.drafting={state.is_drafting}>
      <DraftPanel/>
      <section class="results" aria-label="Trips">
        <TripTiles/>
        if state.open_trip is some(trip) { <TripPanel key={trip.id} booked={trip}/> }
      </section>
    </main>
    <toasts.ToastList/>
    <tooltips.Tooltips/>
  </div>
}
