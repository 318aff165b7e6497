// Finds each mealtime and night that a traveller meets. One that the clocks bring round again is
// found again, so that it can be judged and refused in plain sight.
import ./calendar { Piece, Stage, is_cut_of, is_piece_of, is_stage_at }
import ./clauses { Item }
import ./clock { date_of, hours, reading_at }
import ./draft { Definitions }
import ./encounters { Sitting, comes_round, is_possible, is_real, misses_none, records, sitting_of }
import ./itinerary { Itinerary }
import ./places { Offset, Place }
import ./whereabouts { clock_at, leg_at, offset_at, shown_at }

part proofs/occasions

pub data Occasion {
  item: Item,
  date: Int,
  // The instant at which its window opens, on the clock of `clock`. A night is spent in that city.
  opens: Int,
  clock: Place,
  // It's met on the leg at this position, or else at the stop where that leg ends.
  leg: Int,
  is_travelling: Bool,
  setting: Setting,
}

// A meal is `jumped` if the clocks went forward over its whole window. The traveller still has to
// eat, so it's judged like any other.
pub type Setting = staying | travelling | jumped

// Whether two occasions are really one meal, or one night. Two nights may share a date, since
// someone who crosses the date line eastward does sleep twice.
pub fn are_the_same(definitions: Definitions, a: Occasion, b: Occasion) -> Bool {
  a.item == b.item
    and ((a.opens - b.opens).abs() < hours(definitions.same_meal_hours)
      or (a.date == b.date and a.item != :night))
}

// A piece of no length, in which the clock changes to the time at home.
fn homecoming(itinerary: Itinerary, last: Piece) -> Piece {
  proved require is_piece_of(itinerary, last) and last.ends == itinerary.returns()
  claim result.starts == result.ends and is_placed(itinerary, result)

  instant = itinerary.returns()
  Piece {
    starts: instant,
    ends: instant,
    offset: itinerary.home.era_at(instant).offset,
    stage: Stage { ..last.stage, clock: itinerary.home },
  }
}

// Adds the occasions of one item that are first met in `piece`. The piece before it ended at the
// reading `left_off`, if that item could be taken there.
fn add_occasions(
  edit found: List<Occasion>,
  definitions: Definitions,
  item: Item,
  piece: Piece,
  left_off: Int?,
  itinerary: Itinerary,
) {
  proved require is_resumed(itinerary, item, piece, left_off)
  claim (old found).size <= found.size and found[..(old found).size] == old found
  claim every occasion in found[(old found).size..] { is_real(definitions, itinerary, occasion) }
  claim every instant in piece.starts..span_end(piece) {
    misses_none(definitions, itinerary, found, item, instant)
  }

  window = definitions.window(item)
  departs = itinerary.departs()

  // Readings that the clock has just jumped over count too, back as far as the departure.
  from =
    min(piece.first_reading(), max(left_off else piece.first_reading(), departs + piece.offset))
  if from >= piece.end_reading() {
    proof covers_piece(definitions, itinerary, found, item, piece, left_off, 0)
    return
  }

  for date in date_of(from) - 1..piece.date() + 1 {
    invariant (old found).size <= found.size and found[..(old found).size] == old found

    // Nothing that's new in this piece has been missed on the dates so far.
    invariant has_dates_before(definitions, itinerary, found, item, piece, left_off, date)

    (opens, closes) = (reading_at(date, window.from), reading_at(date, window.to))
    is_met = opens < piece.end_reading() and from < closes
    is_under_way = left_off is some(reading) and opens < reading <= closes and opens <= from
    if not is_met or is_under_way { continue }
    occasion = Occasion {
      item,
      date,
      opens: opens - piece.offset,
      clock: piece.stage.clock,
      leg: piece.stage.leg,
      is_travelling: piece.stage.is_travelling,
      setting: setting_of(piece, closes),
    }

    spec sitting = sitting_of(definitions, item, date)
    prove records(itinerary, occasion, sitting, met_at(piece, sitting))
    found.push(occasion)
  }

  proof covers_piece(definitions, itinerary, found, item, piece, left_off, piece.date() + 1)
}

fn setting_of(piece: Piece, closes: Int) -> Setting {
  if closes <= piece.first_reading() or piece.minutes() == 0 { return :jumped }
  if piece.stage.is_travelling { :travelling } else { :staying }
}

// Meals are eaten anywhere, but lodging is only needed at a destination.
fn can_take(item: Item, piece: Piece) -> Bool { item != :night or not piece.stage.is_travelling }

// Each item's occasions come in the order in which they're met.
pub fn occasions_in(
  definitions: Definitions,
  itinerary: Itinerary,
  pieces: [Piece],
) -> List<Occasion> {
  proved require is_cut_of(itinerary, pieces)
  claim every occasion in result { is_real(definitions, itinerary, occasion) }
  claim every instant in itinerary.departs()..=itinerary.returns() {
    every item: Item { misses_none(definitions, itinerary, result, item, instant) }
  }

  last = pieces.last() else return []
  all_pieces = pieces.list() + [homecoming(itinerary, last)]
  var found = List<Occasion>()
  for index, piece in all_pieces {
    invariant every occasion in found { is_real(definitions, itinerary, occasion) }
    invariant if index > 0 {
      every instant in itinerary.departs()..span_end(all_pieces[index - 1]) {
        every item: Item { misses_none(definitions, itinerary, found, item, instant) }
      }
    }

    for done, item in Item.all {
      invariant every instant in itinerary.departs()..span_end(piece) {
        every other: Item {
          if instant < piece.starts or Int(other) < done {
            misses_none(definitions, itinerary, found, other, instant)
          }
        }
      }

      if not can_take(item, piece) { continue }
      follows_on = index > 0 and can_take(item, pieces[index - 1])
      left_off = if follows_on { some(pieces[index - 1].end_reading()) } else { none }
      add_occasions(edit found, definitions, item, piece, left_off, itinerary)
    }
  }

  found
}
