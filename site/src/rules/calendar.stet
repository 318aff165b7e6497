// Cuts an itinerary into pieces that each lie within one local day.
//
// The traveller's clock is that of the place where they last were, so it changes when they arrive.
// It can jump forward over hours that are never shown, or back to show a date for a second time.
import ./clock { date_of, minutes_per_day, time_of }
import ./itinerary { Itinerary, origin_of }
import ./places { Offset, Place }
import ./whereabouts { clock_at, is_en_route, leg_at, offset_at }

// A leg, or the stop between two legs.
pub data Stage {
  ends: Int,
  clock: Place,
  // The position of the leg that's under way, or that ended at this stop.
  leg: Int,
  is_travelling: Bool,
}

// The instants from `starts` up to `ends`, during which the clock neither jumps nor passes
// midnight.
pub data Piece { starts: Int, ends: Int, offset: Offset, stage: Stage }

pub fn Piece.minutes(self) -> Int { @ends - @starts }

pub fn Piece.first_reading(self) -> Int { @starts + @offset }

pub fn Piece.end_reading(self) -> Int { @ends + @offset }

pub fn Piece.date(self) -> Int { date_of(@first_reading()) }

// Whether `stage` says what the legs do about one instant.
pub spec fn is_stage_at(itinerary: Itinerary, instant: Int, stage: Stage) -> Bool {
  stage.is_travelling == is_en_route(itinerary, instant)
    and stage.clock == clock_at(itinerary, instant)
    and stage.leg == leg_at(itinerary, instant)
}

// Whether a piece lies within the trip and within one date, and is true of each of its minutes.
pub spec fn is_piece_of(itinerary: Itinerary, piece: Piece) -> Bool {
  (first, last) = (piece.starts + piece.offset, piece.ends - 1 + piece.offset)
  itinerary.departs() <= piece.starts < piece.ends <= itinerary.returns()
    and first.floor_div(1440) == last.floor_div(1440)
    and every instant in piece.starts..piece.ends {
      is_stage_at(itinerary, instant, piece.stage) and piece.offset == offset_at(itinerary, instant)
    }
}

// Whether the pieces run from the departure to the return, with no gap and no overlap.
pub spec fn is_cut_of(itinerary: Itinerary, pieces: [Piece]) -> Bool {
  pieces.size > 0
    and pieces[0].starts == itinerary.departs()
    and pieces[pieces.size - 1].ends == itinerary.returns()
    and (every index in 1..pieces.size { pieces[index - 1].ends == pieces[index].starts })
    and every piece in pieces { is_piece_of(itinerary, piece) }
}

fn stage_at(itinerary: Itinerary, instant: Int) -> Stage {
  require instant < itinerary.returns()
  proved require itinerary.departs() <= instant
  claim instant < result.ends
  claim every later in instant..result.ends { is_stage_at(itinerary, later, result) }

  legs = itinerary.legs
  index = legs.find_where(leg => instant < leg.arrives) else panic("the last leg ends later")
  is_travelling = instant >= legs[index].departs
  Stage {
    ends: if is_travelling { legs[index].arrives } else { legs[index].departs },
    clock: origin_of(itinerary.home, legs, index),
    leg: if is_travelling { index } else { index - 1 },
    is_travelling,
  }
}

fn piece_from(itinerary: Itinerary, starts: Int) -> Piece {
  require starts < itinerary.returns()
  proved require itinerary.departs() <= starts
  claim is_piece_of(itinerary, result)
  claim result.starts == starts < result.ends <= itinerary.returns()

  stage = stage_at(itinerary, starts)
  era = stage.clock.era_at(starts)
  midnight = starts + minutes_per_day - time_of(starts + era.offset)
  ends = min(min(stage.ends, itinerary.returns()), min(era.until, midnight))
  Piece { starts, ends, offset: era.offset, stage }
}

pub fn cut(itinerary: Itinerary) -> List<Piece> {
  // Every real minute of the journey is in just one piece, and no piece runs into another date.
  claim result.sum(piece => piece.minutes()) == itinerary.returns() - itinerary.departs()
  claim is_cut_of(itinerary, result)

  var pieces = List<Piece>(), instant = itinerary.departs()
  while instant < itinerary.returns() {
    invariant instant == (pieces.last()?.ends else itinerary.departs())
    invariant itinerary.departs() == (pieces.first()?.starts else instant)

    piece = piece_from(itinerary, instant)
    instant = piece.ends
    pieces.push(piece)
  }

  pieces
}
