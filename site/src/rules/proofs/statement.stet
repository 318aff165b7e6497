// Shows that adding up a date's pieces counts the real minutes for which the clock shows it.
part of statement

proof fn piece_counts_minutes(itinerary: Itinerary, piece: Piece, until: Int, date: Int) {
  require is_piece_of(itinerary, piece), piece.starts <= until <= piece.ends
  claim minutes_showing(itinerary, date, until)
    == minutes_showing(itinerary, date, piece.starts)
      + if (piece.starts + piece.offset).floor_div(1440) == date { until - piece.starts } else { 0 }
  decreases until - piece.starts

  if until > piece.starts {
    piece_counts_minutes(itinerary, piece, until - 1, date)
    prove shown_at(itinerary, until - 1) == until - 1 + piece.offset
  }
}

proof fn pieces_count_minutes(itinerary: Itinerary, pieces: [Piece], done: Int, date: Int) {
  require is_cut_of(itinerary, pieces), 1 <= done <= pieces.size
  claim minutes_on(date, pieces[..done]) == minutes_showing(itinerary, date, pieces[done - 1].ends)
  decreases done

  if done > 1 { pieces_count_minutes(itinerary, pieces, done - 1, date) }
  piece_counts_minutes(itinerary, pieces[done - 1], pieces[done - 1].ends, date)
}
