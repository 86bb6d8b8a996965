// Changes, the patterns that stand for them, and what it means to fill a pattern's holes.

import ./tokens { is_separator, is_word, nesting }

// One edit, as the tokens that were there and the tokens that replaced them.
pub data Change { before: List<Text>, after: List<Text> }

// How many tokens a reviewer has to read to take in the change by itself.
pub fn Change.reading(self) -> Size { @before.size + @after.size }

// How many more or fewer times each token is there after a change, for those where it differs.
internal type Tally = List<(Text, Int)>

internal fn Change.tally(self) -> Tally {
  claim never panics

  var counts = Map<Text, Int>()
  for at, token in @before {
    invariant every _, count in counts { -at <= count <= 0 }

    counts.get_or_insert(token, 0) -= 1
  }

  for at, token in @after {
    invariant every _, count in counts { count <= at }

    counts.increment(token)
  }

  counts.retain((_, count) => count != 0)
  counts.map((token, count) => (token, count)).sorted()
}

// Whether the change only adds tokens, with no word among them.
internal fn Change.only_adds_punctuation(self) -> Bool {
  var kept: Size = 0
  for token in @after {
    if @before.get(kept) == token { kept += 1 } else if is_word(token) { return false }
  }

  kept == @before.size and kept < @after.size
}

// Holes are numbered from 0. A number that's used twice stands for the same tokens each time.
pub type Piece = token(Text) | hole(Size)

pub data Pattern { before: List<Piece>, after: List<Piece> }

// Returns the change that results from putting `fillings[n]` in place of each hole n. It panics if
// a hole has no filling.
pub fn Pattern.fill(self, fillings: [List<Text>]) -> Change {
  require has_fillings(@before, fillings.size) and has_fillings(@after, fillings.size)
  claim result.before == filled(@before, fillings) and result.after == filled(@after, fillings)

  Change { before: fill_side(@before, fillings), after: fill_side(@after, fillings) }
}

internal fn Pattern.can_fill(self, fillings: [List<Text>]) -> Bool {
  claim result == (@holes() <= fillings.size)

  has_fillings(@before, fillings.size) and has_fillings(@after, fillings.size)
}

// Whether `count` fillings are enough for the holes among the pieces.
fn has_fillings(pieces: [Piece], count: Size) -> Bool {
  claim result == (holes_in(pieces) <= count)

  pieces.all(piece => not (piece is :hole(hole) and hole >= count))
}

internal fn fill_side(pieces: [Piece], fillings: [List<Text>]) -> List<Text> {
  proved require holes_in(pieces) <= fillings.size
  claim result == filled(pieces, fillings)

  var tokens = List<Text>()
  for piece in pieces {
    match piece {
      :token(token) => tokens.push(token)
      :hole(hole) => tokens.extend(fillings[hole])
    }
  }

  tokens
}

// Returns a number for a hole that's to be added, which is another for each `nth`. It's unused if
// the holes are numbered in order, since there are no more of them than pieces on the before side.
internal fn Pattern.new_hole(self, nth: Size) -> Size {
  proved require nth <= @before.size

  @before.size + nth
}

// Returns the tokens that are written out on each side, without the holes.
internal fn Pattern.tokens(self) -> Change {
  Change { before: tokens_in(@before), after: tokens_in(@after) }
}

internal fn tokens_in(pieces: [Piece]) -> List<Text> {
  pieces.filter_map(piece => if piece is :token(token) { some(token) } else { none })
}

// A vague pattern says what to do but not where: its before side has no word, and it deletes
// nothing but brackets and separators.
internal fn Pattern.is_vague(self) -> Bool {
  written = @tokens()
  kept = Set.of(written.after)
  written.before.all(token => {
    not is_word(token) and (kept.has(token) or is_separator(token) or nesting(token) != 0)
  })
}

// Writes the pattern as in "old(«0») → new(«0»)", with `separator` between its pieces. A « in a
// token is doubled, so that it can't pass for a hole.
pub fn Pattern.text(self, separator: Str = "") -> Text {
  "{side_text(@before, separator)} → {side_text(@after, separator)}"
}

// Returns the change that has a word of its own in each hole, and so a token for each piece.
internal fn Pattern.sketch(self) -> Change {
  claim result.before.size == @before.size and result.after.size == @after.size

  Change { before: @before.map(piece_text), after: @after.map(piece_text) }
}

fn side_text(pieces: [Piece], separator: Str) -> Text { pieces.map(piece_text).join(separator) }

fn piece_text(piece: Piece) -> Text {
  match piece {
    :token(token) => token.replace("«", "««")
    :hole(hole) => "«{hole}»"
  }
}

// What filling one side of a pattern means, for claims.
pub spec fn filled(pieces: [Piece], fillings: [List<Text>]) -> [Text] {
  last = pieces.last() else return []
  filled(pieces[..pieces.size - 1], fillings) + match last {
    :token(token) => [token]
    :hole(hole) => if hole < fillings.size { fillings[hole] } else { [] }
  }
}

// How many fillings the pieces need, which is one more than the highest number of a hole.
pub spec fn holes_in(pieces: [Piece]) -> Int {
  claim every piece in pieces {
    if piece is :hole(hole) { hole < result }
  }

  claim result >= 0
  claim result == 0 or any piece in pieces { piece is :hole(hole) and hole + 1 == result }

  last = pieces.last() else return 0
  max(holes_in(pieces[..pieces.size - 1]), if last is :hole(hole) { hole + 1 } else { 0 })
}

internal spec fn Pattern.holes(self) -> Int { max(holes_in(@before), holes_in(@after)) }
