// A pattern writes out what its changes share, and an edit elsewhere may not share it. This module
// takes a pattern back to its edit, and to the name that says where that goes.

import ./calls { written_call }
import ./draft { renumbered }
import ./ends { Ends, in_context, without_ends }
import ./holes { leading_context, piece_nesting, trailing_context }
import ./keywords { Keyword, written_keyword }
import ./pattern { Pattern, Piece }
import ./runs { Run, Taken, carried_runs }
import ./tokens { innermost_open_bracket, is_word, nesting }

// Returns forms of the pattern that fit among any surroundings, with the widest first. The rules
// for their holes may differ, so they needn't fit all of the pattern's changes.
// Each still writes out the tokens at the positions in `stops`.
pub fn wider_forms(pattern: Pattern, stops: [Size] = []) -> List<Pattern> {
  proved require every at in stops { at < pattern.before.size }

  ends = Ends.to_widen(pattern)
  if written_keyword(pattern) is some(Keyword { word, operand }) {
    // The piece behind the operand shows where that ends.
    return [anywhere(middle(pattern, ends, stops + [word, operand + 1]))]
  }

  kept = stops.map(at => pattern.before[at])
  if not with_holes(middle(pattern, ends, []), []).is_vague() {
    bare = middle(pattern, ends, stops)
    return [with_holes(bare, kept), bare].map(anywhere)
  }

  // Without a name, its brackets are all that say where it applies.
  name =
    name_of(pattern, ends) else return [anywhere(middle(pattern, Ends.padding(pattern), stops))]
  named = middle(pattern, ends, stops + [name, name + Int(is_called(pattern.before, name))])
  [with_receiver(with_holes(named, kept + [pattern.before[name]])), named].map(anywhere)
}

// Leaves off as much of the ends as it can, but not the pieces of the before side at `needed`.
fn middle(pattern: Pattern, ends: Ends, needed: [Size]) -> Pattern {
  proved require ends.are_within(pattern) and every at in needed { at < pattern.before.size }

  first = needed.min() else pattern.before.size
  last = needed.max() else -1
  shorter = Ends {
    head: min(ends.head, first),
    tail: min(ends.tail, pattern.before.size - 1 - last),
  }

  without_ends(pattern, shorter.outside_pairs(pattern))
}

// Returns where the word is that says where a vague edit goes. A call's name is likelier than any
// other word, and for an edit among arguments, it's that of the call that they're in.
fn name_of(pattern: Pattern, ends: Ends) -> Size? {
  proved require ends.are_within(pattern)
  claim if result is some(at) { at < pattern.before.size }

  if written_call(pattern) is some(call) { return call.name }

  side = pattern.before
  (start, end) = (ends.head, side.size - ends.tail)
  tokens = pattern.sketch().before
  opening = if has_outer_comma(tokens[start..end]) {
    innermost_open_bracket(tokens[..start])
  } else {
    none
  }

  List
    .filled_by(side.size, at => Size(at))
    .filter(at => side[at] is :token(token) and is_word(token))
    .min_by(
      at => (opening != at + 1, not is_called(side, at), max(max(start - at, at + 1 - end), 0))
    )
}

fn has_outer_comma(tokens: [Text]) -> Bool {
  var depth = 0
  for token in tokens {
    depth += nesting(token)
    if depth <= 0 and token == "," { return true }
  }

  false
}

fn is_called(side: [Piece], name: Size) -> Bool {
  side.get(name + 1) is some(next) and piece_nesting(next) > 0
}

// Puts all that the pattern carries over in holes, apart from the pieces that are `kept`. Each new
// hole is numbered by where it starts. A middle still has the whole pattern's numbers, so a
// repeated hole there can, rarely, have the same one (NOTES.md).
fn with_holes(pattern: Pattern, kept: [Piece]) -> Pattern {
  sketch = pattern.sketch()
  edited = Set.of(sketch.tally().map(((token, _)) => token).filter(token => is_word(token)))
  var taken = Taken {
    before: fixed(pattern.before, sketch.before, edited, kept),
    after: fixed(pattern.after, sketch.after, edited, kept),
  }

  // A dot at the end of a hole would hide an operand from its rule. But a call may have no
  // receiver.
  keeps_dots = written_call(pattern) is none
  var before = pattern.before.map(piece => some(piece))
  var after = pattern.after.map(piece => some(piece))
  for run in carried_runs(sketch, edit taken) {
    first = Int(keeps_dots and sketch.before[run.before] == ".")
    end = run.size - Int(keeps_dots and sketch.before[run.before + run.size - 1] == ".")
    for offset in first..end {
      piece: Piece? = if offset == first { :hole(pattern.new_hole(run.before)) } else { none }
      before[run.before + offset] = piece
      after[run.after + offset] = piece
    }
  }

  renumbered(Pattern {
    before: before.filter_map(piece => piece),
    after: after.filter_map(piece => piece),
  })
}

fn fixed(side: [Piece], sketched: [Text], edited: Set<Text>, kept: [Piece]) -> List<Bool> {
  proved require sketched.size == side.size

  List.filled_by(side.size, at => kept.has(side[at]) or edited.has(sketched[at]))
}

// Lets `await get(«0»)` stand for `await db.get(a)` too.
fn with_receiver(take pattern: Pattern) -> Pattern {
  call = written_call(pattern) else return pattern
  if call.name != call.point { return pattern }

  receiver = Piece.hole(pattern.new_hole(0))
  pattern.after.insert(call.name + pattern.after.size - pattern.before.size, receiver)
  pattern.before.insert(call.name, receiver)
  pattern
}

// Gives a form a context hole at both ends, in place of any that it has.
fn anywhere(take form: Pattern) -> Pattern {
  if leading_context(form) is not none { form = without_ends(form, Ends { head: 1, tail: 0 }) }
  if trailing_context(form) is not none { form = without_ends(form, Ends { head: 0, tail: 1 }) }
  first_free_hole = form.new_hole(0)
  in_context(renumbered(form), first_free_hole)
}
