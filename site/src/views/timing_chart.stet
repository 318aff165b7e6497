// How the total steps up and down as one end of the trip moves, with a slider laid over it.
import ../advice { describe, no_change_on_side, time_at }
import ./difference { Difference }
import ../rules/clauses { Dollars }
import ../rules/cliffs { Cliff, Plateau, nearest }
import ../rules/itinerary { End, Itinerary }
import ../staircase { Staircase, instant_at, staircase_of }
import ../words { clock_time, earlier_or_later, money, short_date, signed_money }

// `on.move` is given the minutes by which to move this end.
pub view TimingChart(
  journey: Itinerary,
  end: End,
  plateaus: [Plateau],
  total: Dollars,
  on.move: Int,
) {
  live stairs = staircase_of(journey, plateaus, end)
  live time = clock_time(journey.home.reading_at(@stairs.now))
  live earlier = nearest(plateaus.filter(it => it.end == end and it.from < 0), :total, total)
  live later = nearest(plateaus.filter(it => it.end == end and it.to > 0), :total, total)

  fn slide_to(minutes: Int) {
    (earliest, latest) = @stairs.slack
    on.move((@stairs.from + minutes - @stairs.now).clamp(earliest, latest))
  }

  <figure class="chart" data-end={end}>
    <figcaption>
      "{end.label} " <span class="muted">"on {short_date(@stairs.date)}"</span>
    </figcaption>
    <div class="plot">
      <Treads journey={journey} stairs={@stairs} total={total}/>
      <input
        type="range"
        aria-label="{end.label} time"
        aria-valuetext="{@time}, {money(total)}"
        min="0"
        max={@stairs.to - @stairs.from - 1}
        value={@stairs.now - @stairs.from}
        on.input={slide_to(value)}
      />
      <div class="marker" aria-hidden="true" style.left="{@stairs.across(@stairs.now)}%">
        <b>{@time}</b>
      </div>
    </div>
    <div class="axis" aria-hidden="true">
      for hour in 0..24 by 4 {
        <span style.left="{@stairs.across(instant_at(journey, @stairs.date, hour))}%">
          "{hour.zero_pad(2)}:00"
        </span>
      }
    </div>
    <div class="edges">
      <Edge
        journey={journey}
        cliff={@earlier}
        if_no_cliff={no_change_on_side(plateaus, end, :earlier)}
        on.move={on.move(value)}
      />
      <Edge
        journey={journey}
        cliff={@later}
        if_no_cliff={no_change_on_side(plateaus, end, :later)}
        on.move={on.move(value)}
      />
    </div>
  </figure>
}

view Treads(journey: Itinerary, stairs: Staircase, total: Dollars) {
  for index, (from, to) in stairs.gaps() key index {
    <div
      class="gap"
      style.left="{stairs.across(from)}%"
      style.width="{stairs.across(to) - stairs.across(from)}%"
    >
      <small>"Doesn’t fit the rest of the trip"</small>
    </div>
  }
  for index, tread in stairs.treads key index {
    (first, last) = (journey.home.reading_at(tread.from), journey.home.reading_at(tread.to - 1))
    <div
      class="tread"
      class.gain={tread.total > total}
      class.loss={tread.total < total}
      role="img"
      aria-label="{clock_time(first)} to {clock_time(last)}: {money(tread.total)}"
      style.left="{stairs.across(tread.from)}%"
      style.width="{stairs.across(tread.to) - stairs.across(tread.from)}%"
      style.height="{stairs.height(tread.total)}%"
    >
      if tread.total != total {
        <span>{signed_money(tread.total - total).replace(".00", "")}</span>
      }
    </div>
  }
}

// The nearest change on one side. It stays one button throughout, so that it keeps the focus.
view Edge(journey: Itinerary, cliff: Cliff?, if_no_cliff: Str, on.move: Int) {
  <button
    class="plain edge"
    aria-disabled={cliff is none}
    aria-label={cliff.map(it => "{describe(journey, it)}: {signed_money(it.difference)}")}
    on.click={if cliff is some(found) { on.move(found.minutes) }}
  >
    if cliff is some(found) {
      <span>
        <b>{earlier_or_later(found.minutes)}</b><small>"at {time_at(journey, found)}"</small>
      </span>
      <Difference amount={found.difference}/>
    } else {
      <small>{if_no_cliff}</small>
    }
  </button>
}
