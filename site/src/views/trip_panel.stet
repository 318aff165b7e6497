// One trip: its route, its totals and its days.
import icons { Icon }
import ./day_card { DayCard }
import ../rules/clock { date_of }
import ../rules/itinerary { Itinerary, origin_of }
import ../rules/statement { Statement, assess }
import ../rules/trip { Trip }
import ../state
import ../words { clock_time, duration, full_date, money, time_seen_from }

pub view TripPanel(trip: Trip) {
  live assessed = assess(state.guidance, trip)

  <article class="trip">
    <header>
      <h2>{trip.name}</h2>
    </header>
    <Route journey={trip.itinerary}/>
    <Totals journey={trip.itinerary} assessed={@assessed}/>
    <h3>"Day by day"</h3>
    for day in @assessed.days { <DayCard trip={trip} assessed={@assessed} day={day}/> }
    <p class="sum">
      <span>"Total for {@assessed.days.size.with_noun("day", "days")}"</span>
      <strong>{money(@assessed.total)}</strong>
    </p>
  </article>
}

view Route(journey: Itinerary) {
  <ol class="route" aria-label="Itinerary, in local times">
    for index, leg in journey.legs key index {
      from = origin_of(journey.home, journey.legs, index)
      leaves = from.reading_at(leg.departs)
      <li>
        <small>{full_date(date_of(leaves))}</small>
        <span>
          "{from.label} " <b>{clock_time(leaves)}</b>
          <Icon name={icons.move_right}/>
          <span class="sr-only">" to "</span>
          "{leg.to.label} " <b>{time_seen_from(date_of(leaves), leg.to.reading_at(leg.arrives))}</b>
        </span>
      </li>
    }
  </ol>
}

view Totals(journey: Itinerary, assessed: Statement) {
  live by_the_clock = journey.return_reading() - journey.departure_reading()

  <dl class="totals">
    <div class="grand"><dt>"Entitlement"</dt><dd>{money(assessed.total)}</dd></div>
    <div><dt>"Meals"</dt><dd>{money(assessed.meals())}</dd></div>
    <div><dt>"Lodging"</dt><dd>{money(assessed.lodging())}</dd></div>
    <div>
      <dt>"Real time away"</dt>
      <dd>{duration(assessed.minutes_away)}</dd>
      if @by_the_clock != assessed.minutes_away {
        <dd class="aside">"The clocks at home changed during the trip."</dd>
      }
    </div>
  </dl>
}
