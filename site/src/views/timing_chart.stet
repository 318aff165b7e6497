// How the total steps up and down as one end of the trip moves, with a slider laid over it.
import ../advice { describe, no_change_on_side, time_at }
import ./difference { Difference }
import ./double_clicks { follows_a_tap }
import ../rules/clauses { Dollars }
import ../rules/cliffs { Cliff, Plateau, nearest }
import ../rules/itinerary { End, Itinerary }
import ../staircase { Staircase, instant_at, staircase_of }
import ../words { clock_time, earlier_or_later, money, short_date, signed_money }

// How many pixels a finger goes across before it's taken to be dragging.
const drag_threshold = 8.0

// `on.move` is given the minutes by which to move this end.
pub view TimingChart(
  journey: Itinerary,
  end: End,
  plateaus: [Plateau],
  total: Dollars,
  on.move: Int,
) {
  live stairs = staircase_of(journey, plateaus, end)
  live time = clock_time(journey.home.reading_at(@stairs.now))
  live earlier = nearest(plateaus.filter(it => it.end == end and it.from < 0), :total, total)
  live later = nearest(plateaus.filter(it => it.end == end and it.to > 0), :total, total)

  fn slide_to(minutes: Int) {
    (earliest, latest) = @stairs.slack
    on.move((@stairs.from + minutes - @stairs.now).clamp(earliest, latest))
  }

  <figure class="chart" data-end={end}>
    <figcaption>
      "{end.label} " <span class="muted">"on {short_date(@stairs.date)}"</span>
    </figcaption>
    <div class="plot">
      <Treads journey={journey} stairs={@stairs} total={total}/>
      <Slider
        label="{end.label} time"
        reading="{@time}, {money(total)}"
        last={@stairs.to - @stairs.from - 1}
        position={@stairs.now - @stairs.from}
        on.slide={slide_to(value)}
      />
      <div class="marker" aria-hidden="true" style.left="{@stairs.across(@stairs.now)}%">
        <b>{@time}</b>
      </div>
    </div>
    <div class="axis" aria-hidden="true">
      for hour in 0..24 by 4 {
        <span style.left="{@stairs.across(instant_at(journey, @stairs.date, hour))}%">
          "{hour.zero_pad(2)}:00"
        </span>
      }
    </div>
    <div class="edges">
      <Edge
        journey={journey}
        cliff={@earlier}
        if_no_cliff={no_change_on_side(plateaus, end, :earlier)}
        on.move={on.move(value)}
      />
      <Edge
        journey={journey}
        cliff={@later}
        if_no_cliff={no_change_on_side(plateaus, end, :later)}
        on.move={on.move(value)}
      />
    </div>
  </figure>
}

// The browser moves a slider as soon as a finger lands on it, though that may only be to scroll. So
// a finger's move is held back until it turns out to be a tap, or a drag across.
view Slider(label: Str, reading: Str, last: Int, position: Int, on.slide: Int) {
  var landed_at = (0.0, 0.0)
  var is_second_tap = false
  var is_holding = false
  var held: Int? = none

  fn land(event: PointerEvent) {
    @landed_at = (event.client_x, event.client_y)
    @is_second_tap = follows_a_tap(event)
  }

  fn forget() {
    @is_holding = false
    @held = none
  }

  fn let_through() {
    if @held is some(moved_to) { on.slide(moved_to) }
    forget()
  }

  fn notice_drag(event: PointerEvent) {
    (across, down) = ((event.client_x - @landed_at.0).abs(), (event.client_y - @landed_at.1).abs())
    if @is_holding and across >= drag_threshold and across > down { let_through() }
  }

  // A finger that scrolls gets no pointerup, though it does get a touchend.
  <input
    type="range"
    aria-label={label}
    aria-valuetext={reading}
    min="0"
    max={last}
    value={position}
    on.pointerdown={land(event)}
    on.pointermove={notice_drag(event)}
    on.pointerup={if not @is_second_tap { let_through() }}
    on.touchstart={@is_holding = true}
    on.touchend={forget()}
    on.touchcancel={forget()}
    on.input={if @is_holding { @held = value } else { on.slide(value) }}
  />
}

view Treads(journey: Itinerary, stairs: Staircase, total: Dollars) {
  for index, (from, to) in stairs.gaps() key index {
    <div
      class="gap"
      style.left="{stairs.across(from)}%"
      style.width="{stairs.across(to) - stairs.across(from)}%"
    >
      <small>"Doesn’t fit the rest of the trip"</small>
    </div>
  }
  for index, tread in stairs.treads key index {
    (first, last) = (journey.home.reading_at(tread.from), journey.home.reading_at(tread.to - 1))
    <div
      class="tread"
      class.gain={tread.total > total}
      class.loss={tread.total < total}
      role="img"
      aria-label="{clock_time(first)} to {clock_time(last)}: {money(tread.total)}"
      style.left="{stairs.across(tread.from)}%"
      style.width="{stairs.across(tread.to) - stairs.across(tread.from)}%"
      style.height="{stairs.height(tread.total)}%"
    >
      if tread.total != total {
        <span>{signed_money(tread.total - total).replace(".00", "")}</span>
      }
    </div>
  }
}

// The nearest change on one side. It stays one button throughout, so that it keeps the focus.
view Edge(journey: Itinerary, cliff: Cliff?, if_no_cliff: Str, on.move: Int) {
  <button
    class="plain edge"
    aria-disabled={cliff is none}
    aria-label={cliff.map(it => "{describe(journey, it)}: {signed_money(it.difference)}")}
    data-no-double-press=""
    on.click={if cliff is some(found) { on.move(found.minutes) }}
  >
    if cliff is some(found) {
      <span>
        <b>{earlier_or_later(found.minutes)}</b><small>"at {time_at(journey, found)}"</small>
      </span>
      <Difference amount={found.difference}/>
    } else {
      <small>{if_no_cliff}</small>
    }
  </button>
}
