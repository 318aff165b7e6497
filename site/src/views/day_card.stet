// One local day, with the ruling on each of its meals and its night.
import icons { Icon }
import ./day_strip { DayStrip }
import ./difference { Difference }
import ./paragraph { Citation }
import ../advice { describe }
import ../findings { Findings }
import ../reasons { Ruling, rulings_on }
import ../rules/clauses { Dollars, Item }
import ../rules/cliffs { Cliff }
import ../rules/statement { Day }
import ../rules/trip { Tick, Trip }
import ../state
import ../words { duration, money, short_date }

pub view DayCard(
  findings: Findings,
  day: Day,
  as_booked: Dollars,
  cliff: Cliff?,
  if_no_cliff: Str,
  on.pick: Cliff,
) {
  (trip, assessed) = (findings.trip, findings.statement)

  <section class="day" aria-label={short_date(day.date)}>
    <header>
      <h4>{short_date(day.date)}</h4>
      <span class="day-hours">"{duration(day.minutes)} away"</span>
      <Difference amount={day.amount - as_booked}/>
      <strong class="day-amount">{money(day.amount)}</strong>
    </header>
    <DayStrip journey={trip.itinerary} pieces={assessed.pieces} date={day.date}/>
    <div class="items">
      for item in Item.all {
        <ItemCell
          trip={trip}
          item={item}
          rulings={rulings_on(findings, day.date, item)}
          ticks={assessed.possible_ticks(day.date, item)}
        />
      }
    </div>
    <footer>
      <Icon name={icons.timer}/>
      if cliff is some(found) {
        <p class="nearest">
          "Nearest change: " <b>{describe(trip.itinerary, found)}</b> " "
          <Difference amount={found.difference}/>
        </p>
        <button
          class="small ghost"
          aria-label="Try it for {short_date(day.date)}"
          data-no-double-press=""
          on.click={on.pick(found)}
        >
          "Try it"
        </button>
      } else {
        <p class="nearest">{if_no_cliff}</p>
      }
    </footer>
  </section>
}

view ItemCell(trip: Trip, item: Item, rulings: [Ruling], ticks: [Tick]) {
  <div class="item">
    for index, ruling in rulings key index { <RulingView item={item} ruling={ruling}/> }
    for index, tick in ticks key index {
      <ProvidedBox trip={trip} tick={tick} names_place={ticks.size > 1}/>
    }
  </div>
}

view ProvidedBox(trip: Trip, tick: Tick, names_place: Bool) {
  live in_place = if names_place and tick.place is some(place) { " in {place.label}" } else { "" }

  fn set_provided(is_provided: Bool) {
    state.change(it => it.change_trip(trip.id, saved => saved.set_provided(tick, is_provided)))
  }

  <label class="provided">
    <input
      type="checkbox"
      aria-label="{tick.item.label} provided{@in_place} on {short_date(tick.date)}"
      checked={trip.is_ticked(tick)}
      on.change={set_provided(checked)}
    />
    "Provided{@in_place}"
  </label>
}

view RulingView(item: Item, ruling: Ruling) {
  <div class="ruling" data-outcome={ruling.outcome}>
    <p class="verdict">
      match item {
        :breakfast => <Icon name={icons.coffee}/>
        :lunch => <Icon name={icons.sandwich}/>
        :dinner => <Icon name={icons.utensils}/>
        :night => <Icon name={icons.bed}/>
      }
      <span>
        if ruling.outcome == :repeated { "{item.label} again" } else { {item.label} }
      </span>
      <b class="amount">
        if ruling.outcome == :not_met { "—" } else { {money(ruling.amount)} }
      </b>
    </p>
    for index, reason in ruling.reasons key index {
      <p class="reason">
        "{reason.text} "
        if reason.paragraph is some(paragraph) {
          <Citation number={paragraph.number(state.guidance)}/>
        }
      </p>
    }
  </div>
}
