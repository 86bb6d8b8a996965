// Why each proposal reproduces its change, and has every hole on both sides.
part of propose

spec fn Uses.is_in(self, change: Change) -> Bool {
  @before.size > 0
    and @after.size > 0
    and are_copies(@before, change.before, covered(@before[0], change.before))
    and are_copies(@after, change.after, covered(@before[0], change.before))
}

spec fn are_copies(spans: [Span], tokens: [Text], wanted: [Text]) -> Bool {
  every span in spans {
    span.start < span.end <= tokens.size and covered(span, tokens) == wanted
  }
}

spec fn are_apart(uses: [List<Span>]) -> Bool {
  every hole, spans in uses {
    every other, others in uses { never_overlap(spans, others, hole == other) }
  }
}

spec fn never_overlap(spans: [Span], others: [Span], may_be_equal: Bool) -> Bool {
  every span in spans {
    every other in others {
      span.is_apart_from(other) or (may_be_equal and span == other)
    }
  }
}

spec fn Uses.is_all(self, taken: Taken, wanted: Bool) -> Bool {
  (every span in @before { is_all(taken.before, span, wanted) })
    and every span in @after { is_all(taken.after, span, wanted) }
}

proof fn free_holes_join(holes: [Uses], more: [Uses], taken: Taken, change: Change) {
  require are_holes_of(holes, change), every uses in holes { uses.is_all(taken, true) }
  require are_holes_of(more, change), every uses in more { uses.is_all(taken, false) }
  claim are_holes_of(holes + more, change)

  free_uses_join(holes.map(uses => uses.before), more.map(uses => uses.before), taken.before)
  free_uses_join(holes.map(uses => uses.after), more.map(uses => uses.after), taken.after)
}

proof fn free_uses_join(uses: [List<Span>], more: [List<Span>], is_taken: [Bool]) {
  require are_apart(uses),
    every spans in uses {
      every span in spans { is_all(is_taken, span, true) }
    }

  require are_apart(more),
    every spans in more {
      every span in spans { is_all(is_taken, span, false) }
    }

  claim are_apart(uses + more)
}

spec fn are_inside(parts: [Span], wholes: [Span]) -> Bool {
  parts.size == wholes.size and every at, inner in parts {
    wholes[at].start <= inner.start
      and inner.end <= wholes[at].end
      and every other in 0..parts.size { wholes[at] != wholes[other] or inner == parts[other] }
  }
}

proof fn parts_are_apart(parts: [List<Span>], wholes: [List<Span>]) {
  require are_apart(wholes),
    parts.size == wholes.size,
    every hole, spans in parts { are_inside(spans, wholes[hole]) }
  claim are_apart(parts)
}

spec fn middle_has_holes_of(side: [Piece], other: [Piece], ends: Ends) -> Bool {
  ends.head + ends.tail <= min(side.size, other.size)
    and every piece in other[ends.head..other.size - ends.tail] {
      piece is :token(_) or side[ends.head..side.size - ends.tail].has(piece)
    }
}

proof fn middles_share_holes(side: [Piece], other: [Piece], ends: Ends) {
  require ends.only_surround(other, side),
    every piece in other { piece is :token(_) or side.has(piece) }
  claim middle_has_holes_of(side, other, ends)
}

proof fn filled_in_three(side: [Piece], head: Size, tail: Size, fillings: [List<Text>]) {
  require head + tail <= side.size

  spec end = side.size - tail

  claim filled(side[..end], fillings)
    == filled(side[..head], fillings) + filled(side[head..end], fillings)
  claim filled(side, fillings) == filled(side[..end], fillings) + filled(side[end..], fillings)
}

proof fn context_fills_alike(
  side: [Piece],
  head: Size,
  tail: Size,
  had: [Span],
  spans: [Span],
  source: [Text],
) {
  require head + tail <= side.size, holes_in(side) <= had.size < 1 << 56
  require spans.size == had.size + 2, spans[..had.size] == had
  require covered(spans[had.size], source) == filled(side[..head], held(had, source))
  require covered(spans[had.size + 1], source)
    == filled(side[side.size - tail..], held(had, source))

  spec middle = side[head..side.size - tail]

  claim filled([Piece.hole(had.size)] + middle + [Piece.hole(had.size + 1)], held(spans, source))
    == filled(side, held(had, source))

  filled_in_three(side, head, tail, held(had, source))
  other_spans_are_ignored(middle, had, spans, source)
  filled_join([Piece.hole(had.size)], middle, held(spans, source))
}

spec fn are_starts(found: Map<Size, (Size, Size)>, uses: [List<Span>]) -> Bool {
  every start, use in found {
    use.0 < uses.size and use.1 < uses[use.0].size and uses[use.0][use.1].start == start
  }
}
