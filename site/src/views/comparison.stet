// Every trip in one table, against a baseline draft and with its nearest cliff.
import fields
import extra/data_table
import ./difference { Difference }
import ../advice { describe, no_closest_call }
import ../rules/clauses { Dollars }
import ../rules/cliffs { nearest, sweep_both_ends }
import ../rules/statement { assess }
import ../rules/trip { Trip }
import ../state
import ../words { duration, money }
import ../workspace { Workspace }

// `margin` is the minutes to the nearest cliff, by which that column sorts.
pub data Row {
  id: Int,
  name: Text,
  minutes_away: Int,
  baseline: Dollars,
  total: Dollars,
  change: Dollars,
  margin: Int?,
  advice: Text,
  at_stake: Dollars,
}

pub Row is fields.Fields

fn row_of(saved: Workspace, trip: Trip) -> Row {
  assessed = assess(saved.draft, trip)
  baseline = assess(saved.baseline, trip).total
  plateaus = sweep_both_ends(saved.draft, trip)
  cliff = nearest(plateaus, :total, assessed.total)
  Row {
    id: trip.id,
    name: trip.name,
    minutes_away: assessed.minutes_away,
    baseline,
    total: assessed.total,
    change: assessed.total - baseline,
    margin: cliff.map(it => it.minutes.abs()),
    advice: cliff.map(it => describe(trip.itinerary, it)) else no_closest_call(plateaus),
    at_stake: cliff?.difference else 0,
  }
}

pub view Comparison() {
  live rows = state.trips.map(trip => row_of(state.saved, trip))
  live columns = [
    data_table.column("name", "Trip", cell_class: "wrap"),
    data_table.column("minutes_away", "Time away"),
    data_table.column("baseline", "Baseline"),
    data_table.column("total", "This draft"),
    data_table.column("change", "Change"),
    data_table.column("margin", "Closest call", cell_class: "wrap"),
  ]
  live table = data_table.table(@rows, row => "{row.id}", @columns, default_sort: "margin")
  live total = @rows.sum(row => row.total)
  live baseline = @rows.sum(row => row.baseline)

  <div class="comparison">
    <header>
      <hgroup>
        <h2>"All trips"</h2>
        <p>
          "The baseline is an earlier version of the draft, to measure your changes against. A closest call is the smallest change of time that alters a total."
        </p>
      </hgroup>
      <button
        class="small"
        disabled={state.saved.baseline == state.guidance}
        on.click={state.change(it => it.baseline = copy it.draft)}
      >
        "Make this draft the baseline"
      </button>
    </header>
    <div class="sheet">
      <data_table.Table
        table={@table}
        label="All trips"
        empty="There are no trips to compare."
        class="in-pane"
      >
        view cell(row, field) { <Cell row={row} field={field}/> }
      </data_table.Table>
      if @table.page_count > 1 { <data_table.Footer table={@table}/> }
    </div>
    <p class="overall">
      "Together they come to "
      <b>{money(@total)}</b>
      ", against {money(@baseline)} under the baseline. "
      <Difference amount={@total - @baseline}/>
    </p>
  </div>
}

view Cell(row: Row, field: Str) {
  match field {
    "name" => <button class="link" on.click={state.open(row.id)}>{row.name}</button>
    "minutes_away" => "{duration(row.minutes_away)}"
    "baseline" => "{money(row.baseline)}"
    "total" => <b>{money(row.total)}</b>
    "change" => if row.change == 0 { "—" } else { <Difference amount={row.change}/> }
    else => <span>"{row.advice} " <Difference amount={row.at_stake}/></span>
  }
}
