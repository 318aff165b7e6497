// Shows that working a piece at a time finds just what comes round an instant at a time.
part of occasions

// The instant after the last that a piece answers for. The homecoming answers for its one instant.
spec fn span_end(piece: Piece) -> Int { max(piece.ends, piece.starts + 1) }

// Whether a piece is one of the calendar's, or else the homecoming.
spec fn is_placed(itinerary: Itinerary, piece: Piece) -> Bool {
  if piece.starts != piece.ends { return is_piece_of(itinerary, piece) }
  piece.starts == itinerary.returns()
    and itinerary.departs() < piece.starts
    and piece.offset == offset_at(itinerary, piece.starts)
    and piece.stage.clock == clock_at(itinerary, piece.starts)
    and piece.stage.leg == leg_at(itinerary, piece.starts - 1)
    and piece.stage.is_travelling
}

// Whether `item` can be taken in `piece`, and `left_off` is right about the minute before it.
spec fn is_resumed(itinerary: Itinerary, item: Item, piece: Piece, left_off: Int?) -> Bool {
  before = piece.starts - 1
  could_take = itinerary.departs() <= before and is_possible(itinerary, item, before)
  is_placed(itinerary, piece)
    and (item != :night or not piece.stage.is_travelling)
    and if left_off is some(reading) {
      could_take and reading == shown_at(itinerary, before) + 1
    } else {
      not could_take
    }
}

// The test that `add_occasions` makes of each date.
spec fn is_new_in(itinerary: Itinerary, piece: Piece, left_off: Int?, sitting: Sitting) -> Bool {
  (first, end) = (piece.starts + piece.offset, piece.ends + piece.offset)
  from = min(first, max(left_off else first, itinerary.departs() + piece.offset))
  from < end
    and sitting.opens < end
    and from < sitting.closes
    and not (left_off is some(reading)
      and sitting.opens < reading <= sitting.closes
      and sitting.opens <= from)
}

// What's new in a piece comes round as its window opens, or as the piece starts if that's later.
spec fn met_at(piece: Piece, sitting: Sitting) -> Int {
  max(piece.starts, sitting.opens - piece.offset)
}

// Whether `found` has all that's new in a piece, on the dates before `until`.
spec fn has_dates_before(
  definitions: Definitions,
  itinerary: Itinerary,
  found: [Occasion],
  item: Item,
  piece: Piece,
  left_off: Int?,
  until: Int,
) -> Bool {
  every date: Int {
    sitting = sitting_of(definitions, item, date)
    if date < until and is_new_in(itinerary, piece, left_off, sitting) {
      any occasion in found {
        records(itinerary, occasion, sitting, met_at(piece, sitting))
      }
    }
  }
}

// A sitting comes round within a piece just when it's new there, and then only at `met_at`.
proof fn covers_piece(
  definitions: Definitions,
  itinerary: Itinerary,
  found: [Occasion],
  item: Item,
  piece: Piece,
  left_off: Int?,
  until: Int,
) {
  require is_resumed(itinerary, item, piece, left_off)
  require has_dates_before(definitions, itinerary, found, item, piece, left_off, until)
  require every date: Int {
    if is_new_in(itinerary, piece, left_off, sitting_of(definitions, item, date)) { date < until }
  }

  claim every instant in piece.starts..span_end(piece) {
    misses_none(definitions, itinerary, found, item, instant)
  }
}
