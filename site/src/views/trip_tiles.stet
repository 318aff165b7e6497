// The sample trips, each with what it comes to under the draft, and how that differs from the
// baseline.
import ./difference { Difference }
import ../rules/statement { assess }
import ../rules/trip { Trip }
import ../state
import ../words { money }

pub view TripTiles() {
  <nav class="tiles" aria-label="Sample trips">
    for trip in state.trips { <Tile trip={trip}/> }
  </nav>
}

view Tile(trip: Trip) {
  live total = assess(state.guidance, trip).total
  live change = @total - assess(state.saved.baseline, trip).total

  <button
    class="plain tile"
    aria-pressed={state.open_trip?.id == trip.id}
    on.click={state.open(trip.id)}
  >
    <span class="tile-name">{trip.name}</span>
    <span class="tile-figures">
      <span class="tile-total">{money(@total)}</span>
      if @change != 0 {
        <span data-tip="Against the baseline, under Compare all">
          <Difference amount={@change}/>
        </span>
      }
    </span>
  </button>
}
