// Where a vague pattern may look for its name in a hole that's between brackets. Most of what's in
// such a hole is a call's arguments, and what those share is chance. But the brackets may only
// surround the edit, as in `if (await «0»)` and `f(«0»(«1», ctx))`.

import ./holes { piece_nesting }
import ./pattern { Pattern, Piece }
import ./runs { common_prefix }
import ./tokens { nesting }

// The holes that may begin with the name, and those that may end with it.
pub data NameEnds { starts: Set<Size> = Set(), ends: Set<Size> = Set() }

pub fn NameEnds.of(pattern: Pattern) -> NameEnds {
  var ends = holes_after_edit(pattern.before.reversed(), pattern.after.reversed())
  for at, piece in pattern.before {
    is_called = pattern.before.get(at + 1) is some(next) and piece_nesting(next) > 0
    if is_called and piece is :hole(hole) { ends.add(hole) }
  }

  NameEnds { starts: holes_after_edit(pattern.before, pattern.after), ends }
}

// Returns the holes that have an edit just ahead of them, in the same argument.
fn holes_after_edit(before: [Piece], after: [Piece]) -> Set<Size> {
  ahead_after = tokens_ahead(after)
  var holes = Set<Size>()
  for hole, was in tokens_ahead(before) {
    now = ahead_after.get(hole) else continue
    shared = common_prefix(was, now)
    is_set_apart =
      was[shared..].any(token => token == "," or nesting(token) != 0) or now[shared..].has(",")
    if was != now and not is_set_apart { holes.add(hole) }
  }

  holes
}

// For each hole, returns the tokens between its last use and the hole ahead of that.
fn tokens_ahead(side: [Piece]) -> Map<Size, List<Text>> {
  var found = Map<Size, List<Text>>(), ahead = List<Text>()
  for piece in side {
    match piece {
      :token(token) => ahead.push(token)
      :hole(hole) => found[hole] = replace(edit ahead, [])
    }
  }

  found
}
