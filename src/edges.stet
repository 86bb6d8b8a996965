// The part of the argument rule that looks beyond a filling. Inside brackets, a hole beside the
// comma reaches the far edge of its argument, or else a token that the pattern writes out.
// Otherwise `eq(«0», «1»«2» → eq(«1», «0»«2»` would pass for `eq(a, b - c)` → `eq(b, a - c)`.

import ./holes { ArgumentUse, Span, argument_uses, is_not_blank, piece_nesting }
import ./pattern { Pattern, Piece }
import ./tokens { innermost_open_bracket, nesting }

pub type Edges {
  pub readonly holes: List<ArgumentUse>,  // Those that could stop short.
  pub readonly is_written: List<Bool>,    // For each piece of the before side.
}
  claim every hole in @holes { hole.piece < @is_written.size }

// A proposal writes out only its edit, and not yet the tokens that its holes stop at. So it isn't
// held to the rule.
pub type Stage = proposed | worded

// The first token of an argument that a hole leaves out, if the pattern doesn't write it out.
// Outside brackets, that breaks no rule.
pub data Stop { at: Int, is_in_brackets: Bool }

pub fn Edges.of(pattern: Pattern, stage: Stage = :worded) -> Edges {
  claim result.is_written.size == pattern.before.size

  side = pattern.before
  judged = if stage == :worded { argument_uses(pattern) } else { [] }
  Edges {
    holes: judged.filter(hole => token_beyond(hole, side) is none),
    is_written: side.map(piece => piece is :token(_)),
  }
}

// `pieces` is where each piece of the before side is among the tokens. If those aren't the whole
// change, `later` has the rest.
pub fn Edges.stops(self, pieces: [Span], tokens: [Text], later: [Text] = []) -> List<Stop> {
  proved require pieces.size == @is_written.size
  claim never panics
  claim terminates

  var stops = List<Stop>(), outside: Size = 0  // No bracket is open there.
  for hole in @holes {
    held = pieces[hole.piece]
    at = left_out(held, hole.outward, tokens, later) else continue
    piece = pieces.partition_point(span => span.end <= at)
    if @is_written.get(piece) == true and pieces[piece].start == at { continue }

    by_comma = if hole.outward > 0 { held.start } else { held.end }
    ahead = tokens.first_items(by_comma).last_items(max(by_comma - outside, 0))
    is_in_brackets = innermost_open_bracket(ahead) is not none
    if not is_in_brackets { outside = by_comma }
    stops.push(Stop { at, is_in_brackets })
  }

  stops
}

pub fn are_allowed(stops: [Stop]) -> Bool { stops.all(stop => not stop.is_in_brackets) }

// Goes out from the comma, and returns the argument's first token beyond `held` that isn't a blank.
fn left_out(held: Span, outward: Int, tokens: [Text], later: [Text]) -> Int? {
  var depth = 0
  for passed in 0..tokens.size + later.size {
    at = if outward > 0 { held.start + passed } else { held.end - 1 - passed }
    token = try (tokens.get(at) else later.get(at - tokens.size))
    depth += outward * nesting(token)
    if depth < 0 or (depth == 0 and token == ",") { return none }
    if not (held.start <= at < held.end or token.is_blank()) { return at }
  }

  none
}

// Returns the positions on the before side of the tokens that let holes stop short.
pub fn written_stops(pattern: Pattern) -> List<Size> {
  claim every at in result { at < pattern.before.size }

  argument_uses(pattern).filter_map(hole => {
    at = try token_beyond(hole, pattern.before)
    piece = pattern.before[at]
    is_edge = piece is :token(",") or piece_nesting(piece) == -hole.outward
    if is_edge { none } else { some(at) }
  })
}

// Returns where the next piece beyond a hole is, blanks aside, if it's a token.
fn token_beyond(hole: ArgumentUse, side: [Piece]) -> Size? {
  proved require hole.piece < side.size
  claim if result is some(found) { found < side.size }

  at = if hole.outward > 0 {
    hole.piece + 1 + try side[hole.piece + 1..].find_where(is_not_blank)
  } else {
    try side[..hole.piece].find_last_where(is_not_blank)
  }

  if side[at] is :token(_) { at } else { none }
}
