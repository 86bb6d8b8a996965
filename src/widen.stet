// A pattern writes out what its changes share, and an edit elsewhere may not share it. This module
// takes a pattern back to its edit, and to the name that says where that goes.

import ./calls { written_call }
import ./holes { Span, is_free, leading_context, piece_nesting, trailing_context }
import ./keywords { Keyword, written_keyword }
import ./missed { padding }
import ./pattern { Pattern, Piece }
import ./runs { Run, Taken, carried_runs, common_prefix, common_suffix }
import ./tokens { innermost_open_bracket, is_word, nesting, partners }

// Holes that no pattern has. They get their real numbers from `Matcher.of`.
const receiver = Piece.hole(1 << 56)
const leading = Piece.hole((1 << 56) - 1)
const trailing = Piece.hole((1 << 56) - 2)

// Returns forms of the pattern that fit among any surroundings, with the widest first. The rules
// for their holes may differ, so they needn't fit all of the pattern's changes.
// Each still writes out the tokens at the positions in `stops`.
pub fn wider_forms(pattern: Pattern, stops: [Size] = []) -> List<Pattern> {
  proved require every at in stops { at < pattern.before.size }

  (head, tail) = around_edit(pattern)
  if written_keyword(pattern) is some(Keyword { word, operand }) {
    // The piece behind the operand shows where that ends.
    behind = min(tail, pattern.before.size - operand - 2)
    return [in_context(middle(pattern, min(head, word), behind, stops))]
  }

  kept = stops.map(at => pattern.before[at])
  if not with_holes(middle(pattern, head, tail, []), []).is_vague() {
    bare = middle(pattern, head, tail, stops)
    return [with_holes(bare, kept), bare].map(in_context)
  }

  // Without a name, its brackets are all that say where it applies.
  name = name_of(pattern, head, tail) else {
    (ahead, behind) = padding(pattern)
    return [in_context(middle(pattern, ahead, behind, stops))]
  }

  name_end = name + 1 + Int(is_called(pattern.before, name))
  named = middle(pattern, min(head, name), min(tail, pattern.before.size - name_end), stops)
  [with_receiver(with_holes(named, kept + [pattern.before[name]])), named].map(in_context)
}

// Returns how many pieces at the start and at the end of both sides only surround the edit.
fn around_edit(pattern: Pattern) -> (Size, Size) {
  claim result.0 + result.1 <= min(pattern.before.size, pattern.after.size)

  Pattern { before, after } = pattern
  shared_head = before[..common_prefix(before, after)]
  head = shared_head.find_where(piece => is_repeated(piece, pattern)) else shared_head.size
  shared_tail = before.last_items(common_suffix(before[head..], after[head..])).reversed()
  tail = shared_tail.find_where(piece => is_repeated(piece, pattern)) else shared_tail.size
  outside_pairs(pattern, head, tail)
}

fn is_repeated(piece: Piece, pattern: Pattern) -> Bool {
  piece is :hole(_) and not (is_free(piece, pattern.before) and is_free(piece, pattern.after))
}

// Shortens both ends until they have no bracket whose partner is between them.
fn outside_pairs(pattern: Pattern, head: Size, tail: Size) -> (Size, Size) {
  proved require head + tail <= min(pattern.before.size, pattern.after.size)
  claim result.0 <= head and result.1 <= tail

  var ahead = head, behind = tail
  for side in [pattern.before[..], pattern.after[..]] {
    for partner in partners(side, piece_nesting)[head..side.size - tail] {
      at = partner else continue
      ahead = min(ahead, at)
      behind = min(behind, side.size - 1 - at)
    }
  }

  (ahead, behind)
}

// Leaves off up to `head` and `tail` pieces, but none of those at `stops`.
fn middle(pattern: Pattern, head: Size, tail: Size, stops: [Size]) -> Pattern {
  proved require head + tail <= min(pattern.before.size, pattern.after.size)
  proved require every at in stops { at < pattern.before.size }

  first = stops.min() else pattern.before.size
  last = stops.max() else -1
  (ahead, behind) =
    outside_pairs(pattern, min(head, first), min(tail, pattern.before.size - 1 - last))
  Pattern {
    before: pattern.before[ahead..pattern.before.size - behind],
    after: pattern.after[ahead..pattern.after.size - behind],
  }
}

// Returns where the word is that says where a vague edit goes. A call's name is likelier than any
// other word, and for an edit among arguments, it's that of the call that they're in.
fn name_of(pattern: Pattern, head: Size, tail: Size) -> Size? {
  proved require head + tail <= pattern.before.size
  claim if result is some(at) { at < pattern.before.size }

  if written_call(pattern) is some(call) { return call.name }

  side = pattern.before
  end = side.size - tail
  tokens = pattern.sketch().before
  opening = if has_outer_comma(tokens[head..end]) {
    innermost_open_bracket(tokens[..head])
  } else {
    none
  }

  List
    .filled_by(side.size, at => Size(at))
    .filter(at => side[at] is :token(token) and is_word(token))
    .min_by(
      at => (opening != at + 1, not is_called(side, at), max(max(head - at, at + 1 - end), 0))
    )
}

fn has_outer_comma(tokens: [Text]) -> Bool {
  var depth = 0
  for token in tokens {
    depth += nesting(token)
    if depth <= 0 and token == "," { return true }
  }

  false
}

fn is_called(side: [Piece], name: Size) -> Bool {
  side.get(name + 1) is some(next) and piece_nesting(next) > 0
}

// Puts all that the pattern carries over in holes, apart from the pieces that are `kept`.
fn with_holes(pattern: Pattern, kept: [Piece]) -> Pattern {
  sketch = pattern.sketch()
  edited = Set.of(sketch.tally().map(((token, _)) => token).filter(token => is_word(token)))
  var taken = Taken {
    before: fixed(pattern.before, sketch.before, edited, kept),
    after: fixed(pattern.after, sketch.after, edited, kept),
  }

  // A dot at the end of a hole would hide an operand from its rule. But a call may have no
  // receiver.
  keeps_dots = written_call(pattern) is none
  var before = pattern.before.map(piece => some(piece))
  var after = pattern.after.map(piece => some(piece))
  for run in carried_runs(sketch, edit taken) {
    first = Int(keeps_dots and sketch.before[run.before] == ".")
    end = run.size - Int(keeps_dots and sketch.before[run.before + run.size - 1] == ".")
    for offset in first..end {
      piece: Piece? = if offset == first { :hole(before.size + run.before) } else { none }
      before[run.before + offset] = piece
      after[run.after + offset] = piece
    }
  }

  Pattern { before: before.filter_map(piece => piece), after: after.filter_map(piece => piece) }
}

fn fixed(side: [Piece], sketched: [Text], edited: Set<Text>, kept: [Piece]) -> List<Bool> {
  proved require sketched.size == side.size

  List.filled_by(side.size, at => kept.has(side[at]) or edited.has(sketched[at]))
}

// Lets `await get(«0»)` stand for `await db.get(a)` too.
fn with_receiver(take pattern: Pattern) -> Pattern {
  call = written_call(pattern) else return pattern
  if call.name != call.point { return pattern }

  pattern.after.insert(call.name + pattern.after.size - pattern.before.size, receiver)
  pattern.before.insert(call.name, receiver)
  pattern
}

fn in_context(pattern: Pattern) -> Pattern {
  head: List<Piece> = if leading_context(pattern) is none { [leading] } else { [] }
  tail: List<Piece> = if trailing_context(pattern) is none { [trailing] } else { [] }
  Pattern { before: head + pattern.before + tail, after: head + pattern.after + tail }
}
