// What it means for spans of a change to fill a pattern, and the facts about filling that the
// proofs share. None of this is built.
import ./holes { Span }
import ./pattern { Change, Pattern, Piece, filled, holes_in }

// Putting the tokens of `spans[n]` in each hole n gives both sides of the change.
pub spec fn reproduces(pattern: Pattern, spans: [Span], change: Change) -> Bool {
  (every span in spans { span.is_in(change.before) })
    and filled(pattern.before, held(spans, change.before)) == change.before
    and filled(pattern.after, held(spans, change.before)) == change.after
}

pub spec fn held(spans: [Span], source: [Text]) -> [List<Text>] {
  opaque

  claim result.size == spans.size
  claim every at in 0..spans.size { result[at] == covered(spans[at], source) }

  spans.map(span => covered(span, source))
}

pub spec fn covered(span: Span, source: [Text]) -> [Text] {
  if span.start <= span.end <= source.size { source[span.start..span.end] } else { [] }
}

// The tokens that one piece stands for.
pub spec fn given(piece: Piece, fillings: [List<Text>]) -> [Text] {
  match piece {
    :token(token) => [token]
    :hole(hole) => if hole < fillings.size { fillings[hole] } else { [] }
  }
}

// The holes are numbered in the order that they first appear.
pub spec fn is_numbered(side: [Piece]) -> Bool {
  every at, piece in side {
    if piece is :hole(hole) { hole <= holes_in(side[..at]) }
  }
}

pub proof fn filled_join(a: [Piece], b: [Piece], fillings: [List<Text>]) {
  claim filled(a + b, fillings) == filled(a, fillings) + filled(b, fillings)

  if b.size > 0 { filled_join(a, b[..b.size - 1], fillings) }
}

pub proof fn filled_cut(side: [Piece], at: Int, fillings: [List<Text>]) {
  require 0 <= at <= side.size
  claim filled(side, fillings) == filled(side[..at], fillings) + filled(side[at..], fillings)
}

pub proof fn filled_alike(a: [Piece], for_a: [List<Text>], b: [Piece], for_b: [List<Text>]) {
  require a.size == b.size, every at in 0..a.size { given(a[at], for_a) == given(b[at], for_b) }
  claim filled(a, for_a) == filled(b, for_b)

  if a.size > 0 { filled_alike(a[..a.size - 1], for_a, b[..b.size - 1], for_b) }
}

// Only the spans of the holes that a side uses matter to it.
pub proof fn other_spans_are_ignored(side: [Piece], a: [Span], b: [Span], source: [Text]) {
  require holes_in(side) <= min(a.size, b.size), every at in 0..holes_in(side) { a[at] == b[at] }
  claim filled(side, held(a, source)) == filled(side, held(b, source))
}

pub proof fn tokens_fill_as_themselves(pieces: [Piece], tokens: [Text], fillings: [List<Text>]) {
  require pieces.size == tokens.size,
    every at, piece in pieces { piece is :token(token) and token == tokens[at] }
  claim filled(pieces, fillings) == tokens and holes_in(pieces) == 0

  if pieces.size > 0 {
    tokens_fill_as_themselves(pieces[..pieces.size - 1], tokens[..tokens.size - 1], fillings)
  }
}
