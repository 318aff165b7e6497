// Takes the prover from what each step of `assess` claims to what `assess` does.
part of statement

proof fn piece_counts_minutes(itinerary: Itinerary, piece: Piece, until: Int, date: Int) {
  require is_piece_of(itinerary, piece), piece.starts <= until <= piece.ends
  claim minutes_showing(itinerary, date, until)
    == minutes_showing(itinerary, date, piece.starts)
      + if (piece.starts + piece.offset).floor_div(1440) == date { until - piece.starts } else { 0 }
  decreases until - piece.starts

  if until > piece.starts {
    piece_counts_minutes(itinerary, piece, until - 1, date)
    prove shown_at(itinerary, until - 1) == until - 1 + piece.offset
  }
}

proof fn pieces_count_minutes(itinerary: Itinerary, pieces: [Piece], done: Int, date: Int) {
  require is_cut_of(itinerary, pieces), 1 <= done <= pieces.size
  claim minutes_on(date, pieces[..done]) == minutes_showing(itinerary, date, pieces[done - 1].ends)
  decreases done

  if done > 1 { pieces_count_minutes(itinerary, pieces, done - 1, date) }
  piece_counts_minutes(itinerary, pieces[done - 1], pieces[done - 1].ends, date)
}

// Adding up a date's pieces counts the real minutes for which the clock shows it.
proof fn pieces_time_each_date(itinerary: Itinerary, pieces: [Piece]) {
  require is_cut_of(itinerary, pieces)
  claim every date: Int {
    minutes_on(date, pieces) == minutes_showing(itinerary, date, itinerary.returns())
  }

  prove every date: Int {
    minutes_on(date, pieces) == minutes_showing(itinerary, date, itinerary.returns())
  } by {
    pieces_count_minutes(itinerary, pieces, pieces.size, date)
  }
}

proof fn occasions_are_spent_away(
  definitions: Definitions,
  itinerary: Itinerary,
  occasions: [Occasion],
) {
  require every occasion in occasions { is_real(definitions, itinerary, occasion) }
  claim every occasion in occasions { is_taken_away(definitions, itinerary, occasion) }

  prove every occasion in occasions { is_taken_away(definitions, itinerary, occasion) } by {
    real_is_taken_away(definitions, itinerary, occasion)
  }
}

proof fn plain_stops_are_stays(
  draft: Draft,
  itinerary: Itinerary,
  occasions: [Occasion],
  bases: [Basis],
) {
  require bases.size == occasions.size
  require every occasion in occasions { is_real(draft.definitions, itinerary, occasion) }
  require every index, basis in bases {
    is_right_basis(draft.clauses, itinerary, occasions[index], basis)
  }

  claim if has_no_connection_or_side_trip(draft.clauses, itinerary) {
    every index, basis in bases {
      is_stop_by_stop(draft.definitions, itinerary, occasions[index], basis)
    }
  }

  if not has_no_connection_or_side_trip(draft.clauses, itinerary) { return }
  prove every index, basis in bases {
    is_stop_by_stop(draft.definitions, itinerary, occasions[index], basis)
  } by {
    goes_stop_by_stop(draft.definitions, draft.clauses, itinerary, occasions[index], basis)
  }
}

// Where a tick passes doesn't depend on any price, or on what else is provided.
proof fn ticks_pass_alike(definitions: Definitions, before: [Line], after: [Line]) {
  require have_same_items_due(before, after)
  require every index, line in after { line.case.basis == before[index].case.basis }
  claim every tick: Tick {
    every index in 0..after.size {
      passes_to(definitions, after, tick, index) == passes_to(definitions, before, tick, index)
    }
  }
}
