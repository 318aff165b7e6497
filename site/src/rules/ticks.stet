// A tick is for one payment. Where it's on a meal or night that isn't due, it passes to the first
// that's the same and is due, so that what was provided under one date isn't paid under another. A
// night at a connection that counts as travel stands for no other, so its tick passes to none.
import ./draft { Definitions, Draft }
import ./judging { Case, Line, have_same_items_due, is_rightly_judged, is_yet_to_be_cut }
import ./meaning { is_on, passes_to, stands_for }
import ./occasions { Occasion, are_the_same }
import ./pricing { price_of }
import ./trip { Tick }

// The tick that a meal's or night's own checkbox makes.
pub fn tick_for(occasion: Occasion) -> Tick {
  place = if occasion.item == :night { some(occasion.clock) } else { none }
  Tick { date: occasion.date, item: occasion.item, place }
}

// The position of the line that a tick passes to, if it does.
fn heir_of(definitions: Definitions, lines: [Line], tick: Tick) -> Size? {
  claim if result is some(heir) { heir < lines.size }
  claim every index in 0..lines.size {
    (result == index) == passes_to(definitions, lines, tick, index)
  }

  ticked = lines.filter(line => tick.includes(tick_for(line.case.occasion)))
  if ticked.is_empty() or ticked.any(line => line.is_due()) { return none }
  prove every line in lines {
    ticked.any(it => can_pass(definitions, it.case, line.case))
      == stands_for(definitions, lines, tick, line.case.occasion)
  }

  lines.find_where(
    line => line.is_due() and ticked.any(it => can_pass(definitions, it.case, line.case))
  )
}

fn can_pass(definitions: Definitions, from: Case, to: Case) -> Bool {
  not from.is_in_transit() and are_the_same(definitions, from.occasion, to.occasion)
}

// The meals or nights whose ticks pass to `heir`.
pub fn ticks_passed_to(
  definitions: Definitions,
  ticks: [Tick],
  lines: [Line],
  heir: Case,
) -> List<Tick> {
  if not heir.is_provided { return [] }
  same = lines.filter(line => not line.is_due() and can_pass(definitions, line.case, heir))
  Set.of(same.map(line => tick_for(line.case.occasion))).keys().filter(source => {
    ticks.any(tick => {
      tick.includes(source)
        and heir_of(definitions, lines, tick) is some(at)
        and lines[at].case == heir
    })
  })
}

fn as_provided(draft: Draft, line: Line) -> Line {
  case = Case { ..line.case, is_provided: true }
  Line {
    case,
    verdict: if line.is_due() { :due(price_of(draft.clauses, case.facts())) } else { line.verdict },
  }
}

pub fn pass_on_ticks(draft: Draft, ticks: [Tick], lines: [Line]) -> List<Line> {
  proved require every index, line in lines { is_rightly_judged(draft, lines[..index], line) }
  proved require every line in lines { is_yet_to_be_cut(line) }
  claim every line in result { is_yet_to_be_cut(line) }
  claim have_same_items_due(lines, result)
  claim every index, line in result { is_rightly_judged(draft, result[..index], line) }
  claim every index, line in result { line.case.absence == lines[index].case.absence }
  claim every index, line in result { line.case.basis == lines[index].case.basis }
  claim every index, line in result {
    line.case.is_provided
      == (lines[index].case.is_provided
        or any tick in ticks { passes_to(draft.definitions, lines, tick, index) })
  }

  heirs = ticks.filter_map(tick => heir_of(draft.definitions, lines, tick))
  List.filled_by(lines.size, index => {
    if heirs.has(index) { as_provided(draft, lines[index]) } else { lines[index] }
  })
}

spec fn shows_on(lines: [Line], tick: Tick) -> Bool {
  any line in lines { is_on(tick, line.case.occasion) }
}

// The ticks that had a meal or night to show on before an edit, and have none after it. Each has
// the same position in `before` and `after`, and is returned as it is now.
pub fn ticks_lost(
  before: [Tick],
  old_lines: [Line],
  after: [Tick],
  new_lines: [Line],
) -> List<Tick> {
  require before.size == after.size
  claim every tick: Tick {
    result.has(tick) == any index in 0..after.size {
      after[index] == tick and shows_on(old_lines, before[index]) and not shows_on(new_lines, tick)
    }
  }

  var lost = List<Tick>()
  for index, tick in after {
    if has_line(old_lines, before[index]) and not has_line(new_lines, tick) { lost.push(tick) }
  }

  lost
}

fn has_line(lines: [Line], tick: Tick) -> Bool {
  lines.any(line => tick.includes(tick_for(line.case.occasion)))
}
