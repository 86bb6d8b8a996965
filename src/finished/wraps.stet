// A pattern that wraps calls writes out their brackets, and the wrap's own can pass for those. So
// `return Ok(0)` fits `return «0»(«1») → return Ok(«0»(«1»))`, though it's finished.

import ../draft { renumbered }
import ../pattern { Pattern, Piece }
import ../runs { common_suffix }
import ../tokens { nesting }
import ./insertions { Insertion, insertions_in }

// Returns the pattern with one hole for all that each of its wraps holds. Returns none if it does
// more than add tokens, or wraps nothing that it writes out.
pub fn bare_wrap(pattern: Pattern) -> Pattern? {
  claim never panics

  insertions = try insertions_in(pattern.before, pattern.after)
  var bare = Pattern { before: [], after: [] }, next: Size = 0, hides_token = false
  var open = List<Text>()  // The brackets that were added, and not yet closed.
  for insertion in insertions + [Insertion { piece: pattern.before.size, added: [] }] {
    (ahead, added) = earliest(try pattern.before.slice(next, insertion.piece), insertion.added)
    var kept = copy ahead
    if open.size > 0 and kept.any(piece => piece is :token(_)) {
      kept = [:hole(pattern.new_hole(next))]
      hides_token = true
    }

    bare.before.extend(kept)
    bare.after.append(kept + added)
    next += ahead.size
    for token in insertion.added {
      if nesting(token) > 0 { open.push(token) } else if nesting(token) < 0 { _ = open.pop() }
    }
  }

  if hides_token { renumbered(bare) } else { none }
}

// Given the pieces ahead of some added tokens, returns both with the tokens added as early as they
// can be. So `new «0» → new Box(new «0»)` adds `new Box(`, and not `Box(new `.
fn earliest(ahead: [Piece], tokens: [Text]) -> (List<Piece>, List<Piece>) {
  claim result.0.size <= ahead.size

  added = tokens.map(token => Piece.token(token))
  bracket = tokens.find_last_where(token => nesting(token) != 0) else return (ahead, added)
  shared = common_suffix(ahead, added[bracket + 1..])
  (ahead[..ahead.size - shared], added[added.size - shared..] + added[..added.size - shared])
}
