// Shows that adding up a date's pieces counts the real minutes for which the clock shows it.
part of statement

proof fn piece_counts_minutes(itinerary: Itinerary, piece: Piece, until: Int, date: Int) {
  require is_piece_of(itinerary, piece), piece.starts <= until <= piece.ends
  claim minutes_showing(itinerary, date, until)
    == minutes_showing(itinerary, date, piece.starts)
      + if (piece.starts + piece.offset).floor_div(1440) == date { until - piece.starts } else { 0 }
  decreases until - piece.starts

  if until > piece.starts {
    piece_counts_minutes(itinerary, piece, until - 1, date)
    prove shown_at(itinerary, until - 1) == until - 1 + piece.offset
  }
}

proof fn pieces_count_minutes(itinerary: Itinerary, pieces: [Piece], done: Int, date: Int) {
  require is_cut_of(itinerary, pieces), 1 <= done <= pieces.size
  claim minutes_on(date, pieces[..done]) == minutes_showing(itinerary, date, pieces[done - 1].ends)
  decreases done

  if done > 1 { pieces_count_minutes(itinerary, pieces, done - 1, date) }
  piece_counts_minutes(itinerary, pieces[done - 1], pieces[done - 1].ends, date)
}

// Where a tick passes doesn't depend on any price, or on what else is provided.
proof fn ticks_pass_alike(definitions: Definitions, before: [Line], after: [Line]) {
  require have_same_items_due(before, after)
  require every index, line in after { line.case.basis == before[index].case.basis }
  claim every tick: Tick {
    every index in 0..after.size {
      passes_to(definitions, after, tick, index) == passes_to(definitions, before, tick, index)
    }
  }
}
