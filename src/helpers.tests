// Short ways to write changes and patterns in tests, and to read a summary. Spaces separate tokens,
// and $0 to $9 are holes.
import ./pattern { Change, Pattern, Piece }
import ./summary { Summary }

pub fn words(text: Str) -> List<Text> { text.words().map(word => "{word}") }

pub fn change(before: Str, after: Str) -> Change {
  Change { before: words(before), after: words(after) }
}

pub fn pattern_of(before: Str, after: Str) -> Pattern {
  Pattern { before: before.words().map(piece), after: after.words().map(piece) }
}

fn piece(word: Str) -> Piece {
  if word.strip_prefix("$")?.to_int() is some(hole) and 0 <= hole <= 9 {
    :hole(hole)
  } else {
    :token(word)
  }
}

// Returns the changes under each pattern, in the order that the patterns were picked.
pub fn members(summary: Summary) -> List<List<Size>> {
  summary.groups.map(group => group.occurrences.map(each => each.change))
}
