// The operand rule: where an operand begins, and which of a pattern's holes have to hold a whole
// one. An operand is a chain of words, dots and bracketed pairs, with no two words in a row.

import ./holes { piece_nesting }
import ./pattern { Change, Pattern, Piece }
import ./tokens { innermost_open_bracket, is_word, nesting }

// Whether an operand that has come from `start` up to `at` goes on with the token there.
pub fn continues_operand(tokens: [Text], start: Size, at: Size) -> Bool {
  proved require start <= at < tokens.size

  if is_word(tokens[at]) { return at == start or not is_word(tokens[at - 1]) }
  tokens[at] == "." or nesting(tokens[at]) > 0
}

// Returns the start of the word, dot or bracketed pair that's chained just ahead of `at`.
pub fn link_ahead(tokens: [Text], at: Size) -> Size? {
  claim if result is some(link) { link < at }

  token = try tokens.get(at - 1)
  if nesting(token) < 0 { return innermost_open_bracket(tokens[..at - 1]) }

  meets_word = tokens.get(at) is some(next) and is_word(next)
  if token == "." or (is_word(token) and not meets_word) { at - 1 } else { none }
}

// Returns the start of the chain that leads up to `at`.
pub fn operand_start(tokens: [Text], at: Size) -> Size {
  claim result <= at

  var start = at
  while link_ahead(tokens, start) is some(link) {
    decreases start

    start = link
  }

  start
}

pub fn is_ahead_of_dot(side: [Piece], at: Size) -> Bool { side.get(at + 1) is some(:token(".")) }

// Returns the holes that a pattern moves, wraps or unwraps, and that stand just ahead of a dot on
// either side.
pub fn operand_holes(pattern: Pattern) -> List<Size> {
  claim never panics
  claim every hole in result { hole < pattern.holes() }

  var dotted = Set<Size>()
  for side in [pattern.before[..], pattern.after[..]] {
    invariant every hole in dotted { hole < pattern.holes() }

    for at, piece in side {
      if piece is :hole(hole) and is_ahead_of_dot(side, at) { dotted.add(hole) }
    }
  }

  if dotted.is_empty() { return [] }

  before = settings(pattern.before)
  after = settings(pattern.after)
  dotted.keys().filter(hole => {
    // To copy a part, or to drop a copy, is to move it.
    some([was]) = before.get(hole) else return true
    some([now]) = after.get(hole) else return true
    not stays_put(was, now)
  })
}

// What surrounds one use of a hole.
data Setting {
  // How many holes come ahead of it, and their highest number. Holes are numbered in order on the
  // before side, so these are equal on both sides just if they're the same holes.
  holes_ahead: (Size, Int),
  depth: Int,

  // The tokens back to the last hole, and on to the next one.
  ahead: List<Text>,
  behind: List<Text> = [],
}

fn settings(side: [Piece]) -> Map<Size, List<Setting>> {
  var found = Map<Size, List<Setting>>(), ahead = List<Text>(), depth = 0, highest = -1
  for at, piece in side {
    depth += piece_nesting(piece)
    match piece {
      :token(token) => ahead.push(token)
      :hole(hole) => {
        var setting = Setting { holes_ahead: (found.size, highest), depth, ahead }
        for next in side[at + 1..] {
          :token(token) = next else break
          setting.behind.push(token)
        }

        found.get_or_insert(hole, []).push(setting)
        highest = max(highest, hole)
        ahead = []
      }
    }
  }

  found
}

fn stays_put(was: Setting, now: Setting) -> Bool {
  if was.holes_ahead != now.holes_ahead or was.depth != now.depth { return false }

  // A part that's beside one edit, or between two that are alike, is only their surroundings.
  edit_ahead = gains_and_losses(was.ahead, now.ahead)
  edit_behind = gains_and_losses(was.behind, now.behind)
  if edit_ahead.is_empty() or edit_behind.is_empty() or edit_ahead == edit_behind { return true }

  // Unlike edits wrap what's between them in `«0».empty() → !«0»` and `f(«0».empty()) → g(«0»)`.
  // They don't in `f(«0».old) → g(«0».new)`.
  shorter = min(was.ahead.size, now.ahead.size)
  changes_prefix = was.ahead[..shorter] == now.ahead[..shorter]
  changes_call = was.depth > 0 and (was.behind.first() == ".") != (now.behind.first() == ".")
  not (changes_prefix or changes_call)
}

fn gains_and_losses(take before: List<Text>, take after: List<Text>) -> List<(Text, Int)> {
  Change { before, after }.tally().map(((token, count)) => (token, count.sign()))
}
