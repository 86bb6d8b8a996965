// Cuts a pattern down to its edit, by leaving off pieces that both sides begin or end with. No cut
// leaves off a repeated hole, which has to match its other uses. How much else may go depends on
// what the rest is for:
// - To fit changes (`to_propose`, `to_widen`), everything may but a bracket whose partner is in the
//   edit, since the pair shows which call was edited.
// - To look for missed places (`padding`), the words and brackets stay, since they say where to
//   look.

import ./holes { is_free, piece_nesting }
import ./pattern { Pattern, Piece, holes_in }
import ./runs { common_prefix, common_suffix }
import ./tokens { is_separator, partners }

// How many pieces to leave off at the start and at the end of both sides.
pub data Ends { head: Size, tail: Size }

pub spec fn Ends.are_within(self, pattern: Pattern) -> Bool {
  @head + @tail <= min(pattern.before.size, pattern.after.size)
}

// Both sides have these ends, and no hole in them is used twice on a side.
pub spec fn Ends.only_surround(self, side: [Piece], other: [Piece]) -> Bool {
  @head + @tail <= min(side.size, other.size)
    and side[..@head] == other[..@head]
    and side[side.size - @tail..] == other[other.size - @tail..]
    and every at, piece in side {
      @head <= at < side.size - @tail or piece is :token(_) or is_only_at(side, at)
    }
}

spec fn is_only_at(side: [Piece], at: Int) -> Bool {
  every other, piece in side { other == at or side.get(at) != piece }
}

// A bracket that's kept for its partner on the before side also keeps the partner that it has on
// the after side. That only sets this apart from `to_widen` where an edit unpairs a bracket.
pub fn Ends.to_propose(pattern: Pattern) -> Ends {
  claim result.only_surround(pattern.before, pattern.after)
  claim result.only_surround(pattern.after, pattern.before)

  shared_ends(pattern).outside_pairs_in(pattern.before).outside_pairs_in(pattern.after)
}

pub fn Ends.to_widen(pattern: Pattern) -> Ends {
  claim result.are_within(pattern)

  shared_ends(pattern).outside_pairs(pattern)
}

fn shared_ends(pattern: Pattern) -> Ends {
  claim result.only_surround(pattern.before, pattern.after)
  claim result.only_surround(pattern.after, pattern.before)

  Pattern { before, after } = pattern
  repeated = repeated_holes(pattern)
  shared_head = before[..common_prefix(before, after)]
  head = shared_head.find_where(piece => is_among(piece, repeated)) else shared_head.size
  shared_tail = before.last_items(common_suffix(before[head..], after[head..]))
  last = shared_tail.find_last_where(piece => is_among(piece, repeated)) else -1
  Ends { head, tail: shared_tail.size - 1 - last }
}

fn repeated_holes(pattern: Pattern) -> Set<Size> {
  claim has_repeats_of(result, pattern.before) and has_repeats_of(result, pattern.after)

  var repeated = Set<Size>()
  add_repeats(edit repeated, pattern.before)
  add_repeats(edit repeated, pattern.after)
  repeated
}

fn add_repeats(edit repeated: Set<Size>, side: [Piece]) {
  claim has_repeats_of(repeated, side) and every hole in old repeated { repeated.has(hole) }

  var seen = Set<Size>()
  for done, piece in side {
    invariant every at in 0..done {
      if side[at] is :hole(hole) {
        seen.has(hole)
          and (repeated.has(hole)
            or every other in 0..done { other == at or side[other] != side[at] })
      }
    }

    if piece is :hole(hole) and not seen.add(hole) { repeated.add(hole) }
  }
}

spec fn has_repeats_of(repeated: Set<Size>, side: [Piece]) -> Bool {
  every at, piece in side {
    if piece is :hole(hole) { repeated.has(hole) or is_only_at(side, at) }
  }
}

inline fn is_among(piece: Piece, holes: Set<Size>) -> Bool {
  piece is :hole(hole) and holes.has(hole)
}

// Shortens the ends until they have no partner of a bracket that's now between them, on either
// side.
pub fn Ends.outside_pairs(self, pattern: Pattern) -> Ends {
  proved require @are_within(pattern)
  claim result.head <= @head and result.tail <= @tail

  (before, after) = (@outside_pairs_in(pattern.before), @outside_pairs_in(pattern.after))
  Ends { head: min(before.head, after.head), tail: min(before.tail, after.tail) }
}

fn Ends.outside_pairs_in(self, side: [Piece]) -> Ends {
  proved require @head + @tail <= side.size
  claim result.head <= @head and result.tail <= @tail

  var head = @head, tail = @tail
  for partner in partners(side, piece_nesting)[@head..side.size - @tail] {
    at = partner else continue
    head = min(head, at)
    tail = min(tail, side.size - 1 - at)
  }

  Ends { head, tail }
}

// Returns the pieces that say nothing about where a pattern applies. That every occurrence was
// `«0» = old(«1»);` shouldn't hide `return old(x)`.
pub fn Ends.padding(pattern: Pattern) -> Ends {
  claim result.are_within(pattern)
  claim every at, piece in pattern.before {
    result.head <= at < pattern.before.size - result.tail or may_be_padding(piece)
  }

  Pattern { before, after } = pattern
  repeated = repeated_holes(pattern)
  shared_head = before[..common_prefix(before, after)]
  rest = before[shared_head.size..]
  var shared = common_suffix(rest, after[shared_head.size..])

  // What follows an insertion does say where it goes, as the semicolon does in `return;`.
  if shared == rest.size and shared > 0 { shared -= 1 }

  shared_tail = rest.last_items(shared)
  first = shared_head.find_where(piece => not is_padding(piece, repeated)) else shared_head.size
  last = shared_tail.find_last_where(piece => not is_padding(piece, repeated)) else -1
  Ends { head: first, tail: shared_tail.size - 1 - last }
}

inline fn is_padding(piece: Piece, repeated: Set<Size>) -> Bool {
  match piece {
    :token(token) => is_separator(token) or token == "="
    :hole(hole) => not repeated.has(hole)
  }
}

spec fn may_be_padding(piece: Piece) -> Bool {
  if piece is :token(token) { is_separator(token) or token == "=" }
}

// The part of a pattern that's looked for among other tokens. `start` is where it begins on the
// before side.
pub data Sought { before: List<Piece>, after: List<Piece>, start: Size, padding: Ends }

pub spec fn Sought.is_of(self, pattern: Pattern) -> Bool {
  @start <= pattern.before.size
    and @padding.are_within(pattern)
    and holes_in(@before) <= holes_in(pattern.before)
    and holes_in(@after) <= holes_in(pattern.after)
}

pub fn Sought.of(pattern: Pattern) -> Sought {
  claim result.is_of(pattern) and keeps_tokens(result.before, pattern.before)
  claim every piece in result.before { pattern.before.has(piece) }

  padding = Ends.padding(pattern)
  (start, before) = core(pattern.before, padding)
  (_, after) = core(pattern.after, padding)
  Sought { before, after, start, padding }
}

pub spec fn keeps_tokens(sought: [Piece], side: [Piece]) -> Bool {
  every piece in side { sought.has(piece) or may_be_padding(piece) }
}

// Returns the part of a side that's looked for, and where it starts. A hole at either end would fit
// whatever is there, so it's left off along with the padding.
fn core(side: [Piece], padding: Ends) -> (Size, List<Piece>) {
  proved require padding.head + padding.tail <= side.size
  claim result.0 <= side.size and holes_in(result.1) <= holes_in(side)
  claim every piece in result.1 { side.has(piece) }
  claim every at in padding.head..side.size - padding.tail {
    side[at] is :hole(_) or result.1.has(side[at])
  }

  var start = padding.head, end = side.size - padding.tail
  while start < end and is_free(side[start], side) { start += 1 }
  while start < end and is_free(side[end - 1], side) { end -= 1 }
  (start, side[start..end])
}

pub fn without_ends(pattern: Pattern, ends: Ends) -> Pattern {
  proved require ends.are_within(pattern)
  claim result.before == pattern.before[ends.head..pattern.before.size - ends.tail]
  claim result.after == pattern.after[ends.head..pattern.after.size - ends.tail]

  Pattern {
    before: pattern.before[ends.head..pattern.before.size - ends.tail],
    after: pattern.after[ends.head..pattern.after.size - ends.tail],
  }
}

// Puts a hole at each end of both sides, for whatever surrounds the edit. They get the number
// `first_free_hole` and the next.
pub fn in_context(take pattern: Pattern, first_free_hole: Size) -> Pattern {
  proved require first_free_hole < 1 << 56
  claim result.before
    == [Piece.hole(first_free_hole)] + old pattern.before + [Piece.hole(first_free_hole + 1)]
  claim result.after
    == [Piece.hole(first_free_hole)] + old pattern.after + [Piece.hole(first_free_hole + 1)]

  pattern.before.insert(0, :hole(first_free_hole))
  pattern.after.insert(0, :hole(first_free_hole))
  pattern.before.push(:hole(first_free_hole + 1))
  pattern.after.push(:hole(first_free_hole + 1))
  pattern
}
