// One trip: its route, its totals and its days.
import icons { Icon }
import widgets/toasts
import ./days { Days }
import ./difference { Difference }
import ./tick_notice { tell_of_ticks }
import ./timing_chart { TimingChart }
import ./trip_editor { edit_trip }
import ../findings { findings_of }
import ../rules/clauses { Dollars }
import ../rules/cliffs { sweep_both_ends }
import ../rules/clock { date_of }
import ../rules/itinerary { End, Itinerary, Shift, origin_of }
import ../rules/statement { Statement, assess }
import ../rules/trip { Trip }
import ../state
import ../words { clock_time, duration, earlier_or_later, full_date, money, time_seen_from }

// Other times can be tried without changing the saved trip, until they're kept.
pub view TripPanel(booked: Trip) {
  // A trial is of one itinerary, and lapses if that's changed some other way.
  var trial: (Itinerary, Shift)? = none

  live shift = if @trial is some((tried, moved)) and tried == booked.itinerary {
    moved
  } else {
    Shift {}
  }

  live journey = booked.itinerary.shifted(@shift) else booked.itinerary
  live trip = Trip { ..booked, itinerary: @journey }
  live as_booked = assess(state.guidance, booked)
  live findings = findings_of(state.guidance, @trip)
  live plateaus = sweep_both_ends(state.guidance, @trip)

  fn move(end: End, minutes: Int) { @trial = (booked.itinerary, @shift.plus(end, minutes)) }

  fn keep() {
    kept = copy @trip
    @trial = none
    if state.change(it => it.change_trip(booked.id, saved => saved.itinerary = kept.itinerary)) {
      tell_of_ticks(booked, kept)
    }
  }

  <article class="trip">
    <header>
      <h2>{booked.name}</h2>
      <TripButtons trip={booked}/>
    </header>
    <Route journey={@journey}/>
    <Totals journey={@journey} assessed={@findings.statement}/>
    <section class="timing" aria-label="Try other times">
      for end in End.all {
        <TimingChart
          journey={@journey}
          end={end}
          plateaus={@plateaus}
          total={@findings.statement.total}
          on.move={move(end, value)}
        />
      }
    </section>
    <TrialBar
      shift={@shift}
      has_connections={@journey.legs.any(leg => leg.is_connection)}
      difference={@findings.statement.total - @as_booked.total}
      on.keep={keep()}
      on.reset={@trial = none}
    />
    <Days
      findings={@findings}
      as_booked={@as_booked}
      plateaus={@plateaus}
      on.pick={move(value.end, value.minutes)}
    />
  </article>
}

view TripButtons(trip: Trip) {
  fn duplicate() {
    twin = Trip { ..trip, id: state.saved.unused_id(), name: "{trip.name} (copy)" }
    if state.change(it => it.trips.push(twin)) { state.open(twin.id) }
  }

  fn delete() {
    if state.change(it => it.trips.retain(other => other.id != trip.id)) {
      toasts.show("Deleted “{trip.name}”. Undo brings it back.")
    }
  }

  <button class="small" on.click={edit_trip(trip)}><Icon name={icons.pencil}/>"Edit trip"</button>
  <button
    class="small ghost icon"
    aria-label="Duplicate trip"
    data-tip="Duplicate"
    on.click={duplicate()}
  >
    <Icon name={icons.copy_plus}/>
  </button>
  <button class="small ghost icon" aria-label="Delete trip" data-tip="Delete" on.click={delete()}>
    <Icon name={icons.trash_2}/>
  </button>
}

view TrialBar(shift: Shift, has_connections: Bool, difference: Dollars, on.keep, on.reset) {
  live moves = [("leaves", shift.departure), ("gets back", shift.homecoming)]
    .filter(((_, minutes)) => minutes != 0)
    .map(((doing, minutes)) => "{doing} {earlier_or_later(minutes)}")

  <div class="trial" class.active={not @moves.is_empty()} tabindex="-1">
    if @moves.is_empty() {
      <p>
        "Drag across a chart to try another time. The whole leg moves with it."
        if has_connections { " So do the legs that connect with that one." }
      </p>
    } else {
      <p role="status">
        "If the traveller {@moves.join(" and ")}: "
        if difference == 0 { "the same total" } else { <Difference amount={difference}/> }
      </p>
      <button class="small ghost" on.click={on.reset()}>"Back to booked times"</button>
      <button class="small primary" on.click={on.keep()}>"Keep these times"</button>
    }
  </div>
}

view Route(journey: Itinerary) {
  <ol class="route" aria-label="Itinerary, in local times">
    for index, leg in journey.legs key index {
      from = origin_of(journey.home, journey.legs, index)
      leaves = from.reading_at(leg.departs)
      <li>
        <small>{full_date(date_of(leaves))}</small>
        <span>
          "{from.label} " <b>{clock_time(leaves)}</b>
          <Icon name={icons.move_right}/>
          <span class="sr-only">" to "</span>
          "{leg.to.label} " <b>{time_seen_from(date_of(leaves), leg.to.reading_at(leg.arrives))}</b>
          if leg.is_connection { " " <span class="connection">"connection"</span> }
        </span>
      </li>
    }
  </ol>
}

view Totals(journey: Itinerary, assessed: Statement) {
  live by_the_clock = journey.return_reading() - journey.departure_reading()

  <dl class="totals">
    <div class="grand"><dt>"Entitlement"</dt><dd>{money(assessed.total)}</dd></div>
    <div><dt>"Meals"</dt><dd>{money(assessed.meals())}</dd></div>
    <div><dt>"Lodging"</dt><dd>{money(assessed.lodging())}</dd></div>
    <div>
      <dt>"Real time away"</dt>
      <dd>{duration(assessed.minutes_away)}</dd>
      if @by_the_clock != assessed.minutes_away {
        <dd class="aside">"The clocks at home changed during the trip."</dd>
      }
    </div>
  </dl>
}
