// Why a draft stays sound when a hole takes in the pieces ahead of it.
part of rejoin

spec fn shortened(side: [Piece], hole: Size, size: Int) -> [Piece] {
  last = side.last() else return []
  ahead = shortened(side[..side.size - 1], hole, size)
  if last == :hole(hole) and 0 <= size <= ahead.size {
    ahead[..ahead.size - size] + [last]
  } else {
    ahead + [last]
  }
}

spec fn always_follows(side: [Piece], hole: Size, lead: [Piece]) -> Bool {
  every at, piece in side {
    piece != :hole(hole) or (lead.size <= at and side[at - lead.size..at] == lead)
  }
}

spec fn has_taken_in(was: Pattern, now: Pattern, hole: Size, lead: [Piece]) -> Bool {
  can_take_in(was, hole, lead)
    and now.before == shortened(was.before, hole, lead.size)
    and now.after == shortened(was.after, hole, lead.size)
}

proof fn shortened_ends_alike(side: [Piece], hole: Size, size: Int, end: [Piece]) {
  require end.size <= side.size, side[side.size - end.size..] == end, not end.has(:hole(hole))
  claim shortened(side, hole, size) == shortened(side[..side.size - end.size], hole, size) + end

  if end.size > 0 {
    shortened_ends_alike(side[..side.size - 1], hole, size, end[..end.size - 1])
  }
}

proof fn shortened_counts(side: [Piece], hole: Size, lead: [Piece], piece: Piece) {
  require always_follows(side, hole, lead), not lead.has(:hole(hole))

  spec lost = side.count_of(piece) - shortened(side, hole, lead.size).count_of(piece)

  claim if lead.has(piece) { lost >= side.count_of(Piece.hole(hole)) } else { lost == 0 }

  if side.last() is some(last) {
    shortened_counts(side[..side.size - 1], hole, lead, piece)
    if last == :hole(hole) {
      shortened_ends_alike(side[..side.size - 1], hole, lead.size, lead)
    }
  }
}

proof fn taking_in_carries_holes(was: Pattern, now: Pattern, hole: Size, lead: [Piece]) {
  require carries_every_hole(was), has_taken_in(was, now, hole, lead)
  claim carries_every_hole(now) and now.holes() <= was.holes()

  prove every piece in now.before + now.after {
    if piece is :hole(_) {
      was.before.has(piece) and now.before.has(piece) and now.after.has(piece)
    }
  } by {
    shortened_counts(was.before, hole, lead, piece)
    shortened_counts(was.after, hole, lead, piece)
    prove now.before.count_of(piece) + now.after.count_of(piece) > 0
    prove (was.before + was.after).has(piece)
  }
}

proof fn shortened_fills_alike(
  side: [Piece],
  hole: Size,
  lead: [Piece],
  had: [List<Text>],
  fillings: [List<Text>],
) {
  require always_follows(side, hole, lead), not lead.has(:hole(hole))
  require hole < had.size, fillings == had.with_item_at(hole, filled(lead, had) + had[hole])
  claim filled(shortened(side, hole, lead.size), fillings) == filled(side, had)
  decreases side.size

  if side.last() is some(last) {
    spec ahead = side[..side.size - 1]
    if last == :hole(hole) {
      shortened_ends_alike(ahead, hole, lead.size, lead)
      filled_cut(ahead, ahead.size - lead.size, had)
      shortened_fills_alike(ahead[..ahead.size - lead.size], hole, lead, had, fillings)
    } else {
      shortened_fills_alike(ahead, hole, lead, had, fillings)
    }
  }
}

proof fn taking_in_reproduces(
  was: Pattern,
  had: [Span],
  now: Pattern,
  spans: [Span],
  hole: Size,
  lead: [Piece],
  change: Change,
) {
  require has_taken_in(was, now, hole, lead), reproduces(was, had, change)
  require hole < had.size,
    spans.size == had.size,
    spans == had.with_item_at(hole, spans[hole]),
    spans[hole].is_in(change.before)
  require held(spans, change.before)[hole]
    == filled(lead, held(had, change.before)) + held(had, change.before)[hole]
  claim reproduces(now, spans, change)

  shortened_fills_alike(
    was.before,
    hole,
    lead,
    held(had, change.before),
    held(spans, change.before),
  )
  shortened_fills_alike(was.after, hole, lead, held(had, change.before), held(spans, change.before))
}

// Where the pieces from `first` to `last` are among a side's tokens.
proof fn filled_run(side: [Piece], first: Int, last: Int, fillings: [List<Text>]) {
  require 0 <= first <= last < side.size

  spec start = filled(side[..first], fillings).size
  spec end = filled(side[..last], fillings).size + given(side[last], fillings).size

  claim start <= end <= filled(side, fillings).size
    and filled(side, fillings)[start..end]
      == filled(side[first..last], fillings) + given(side[last], fillings)
}
