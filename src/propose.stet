// Guesses, from one change alone, which patterns it may be an occurrence of. Each guess is as
// general as it can be: what the change carries over is in holes, and only the edit is written out.
import ./draft { Draft, Fit }
import ./holes { Span, piece_nesting }
import ./operands { operand_holes }
import ./pattern { Change, Pattern, Piece }
import ./runs { Run, Taken, common_prefix, common_suffix }
import ./tokens { partners }

// The places where one hole is used on each side.
data Uses { before: List<Span>, after: List<Span> }

// Each repeated hole multiplies the work of matching a pattern, and real substitutions have few.
const max_repeated_holes = 3

// Returns drafts with different patterns, each of which fits just `changes[at]` so far.
pub fn proposals(changes: [Change], at: Size) -> List<Draft> {
  change = changes[at]
  if change.before == change.after { return [] }

  var taken = Taken(change)
  carried = runs.carried_runs(change, edit taken).map(uses_of)

  var drafts = List<Draft>()
  for guess in [some(carried), with_repeats(change, taken), between_edits(change)] {
    holes = guess else continue
    draft = with_dots_written(holes, changes, at) else draft_with(holes, changes, at)
    if drafts.any(earlier => earlier.pattern == draft.pattern) { continue }
    if says_something(draft.pattern) and draft.follows_shape_rules(changes) { drafts.push(draft) }
  }

  drafts
}

fn uses_of(run: Run) -> Uses {
  Uses { before: [run.before_span()], after: [run.after_span()] }
}

// Gives each run that the change copies, or drops a copy of, one hole for all of its uses.
fn with_repeats(change: Change, carried: Taken) -> List<Uses>? {
  var taken = Taken(change), holes = List<Uses>()
  for run in runs.repeated_runs(change, carried).first_items(max_repeated_holes) {
    tokens = run.before_span().of(change.before)
    before = free_copies(tokens, change.before, taken.before)
    after = free_copies(tokens, change.after, taken.after)
    if before.is_empty() or after.is_empty() { continue }

    for span in before { taken.before[span.start..span.end].fill(true) }
    for span in after { taken.after[span.start..span.end].fill(true) }
    holes.push(Uses { before, after })
  }

  if holes.is_empty() { return none }
  holes + runs.carried_runs(change, edit taken).map(uses_of)
}

fn free_copies(wanted: [Text], tokens: [Text], is_taken: [Bool]) -> List<Span> {
  var copies = List<Span>(), start: Size = 0
  while start + wanted.size <= tokens.size {
    span = Span { start, end: start + wanted.size }
    if span.of(tokens) == wanted and not is_taken[span.start..span.end].has(true) {
      copies.push(span)
      start = span.end
    } else {
      start += 1
    }
  }

  copies
}

// For a change that makes the same edit in several places, puts all that's between them in holes,
// however it's bracketed. Edits that differ don't get this, since they may be the two ends of one
// edit, and then the brackets between them show that they were made to the same call.
fn between_edits(change: Change) -> List<Uses>? {
  unmoved = runs.unmoved_runs(change)
  end_marker = Run { before: change.before.size, after: change.after.size, size: 0 }
  var counts = Map<Change, Int>(), previous = Run { before: 0, after: 0, size: 0 }
  for run in unmoved + [end_marker] {
    between = Change {
      before: copy change.before[previous.before_span().end..run.before],
      after: copy change.after[previous.after_span().end..run.after],
    }

    if between.reading() > 0 { counts.increment(between) }
    previous = run
  }

  if counts.all((_, count) => count >= 2) { unmoved.map(uses_of) } else { none }
}

// A dot at the end of a hole would hide an operand from its rule, as in `len(«0»items) → «0»count`
// with `a.` in the hole. Returns none if no dot does.
fn with_dots_written(holes: [Uses], changes: [Change], at: Size) -> Draft? {
  change = changes[at]
  if holes.all(uses => end_dots(uses, change) == (0, 0)) { return none }

  trimmed = holes.map(uses => {
    (head, tail) = end_dots(uses, change)
    Uses {
      before: uses.before.map(span => Span { start: span.start + head, end: span.end - tail }),
      after: uses.after.map(span => Span { start: span.start + head, end: span.end - tail }),
    }
  })

  draft = draft_with(trimmed, changes, at)
  if operand_holes(draft.pattern).is_empty() { none } else { draft }
}

// Returns how many dots there are at each end of a filling that has other tokens too.
fn end_dots(uses: Uses, change: Change) -> (Size, Size) {
  filling = uses.before[0].of(change.before)
  first = filling.find_where(token => token != ".") else return (0, 0)
  last = filling.find_last_where(token => token != ".") else first
  (first, filling.size - 1 - last)
}

// A pattern of holes alone would stand for any shuffle of the same shape.
fn says_something(pattern: Pattern) -> Bool { pattern.tokens().reading() > 0 }

fn draft_with(holes: [Uses], changes: [Change], at: Size) -> Draft {
  change = changes[at]
  pattern = Pattern {
    before: pieces_of(change.before, holes.map(uses => uses.before)),
    after: pieces_of(change.after, holes.map(uses => uses.after)),
  }

  var spans = holes.map(uses => uses.before[0])
  (head, tail) = shared_ends(pattern, holes)
  head_end = token_count(pattern.before[..head], spans)
  tail_start = token_count(pattern.before[..pattern.before.size - tail], spans)
  spans.push(Span { start: 0, end: head_end })
  spans.push(Span { start: tail_start, end: change.before.size })

  var draft = Draft {
    pattern: Pattern {
      before: in_context(pattern.before[head..pattern.before.size - tail], holes.size),
      after: in_context(pattern.after[head..pattern.after.size - tail], holes.size),
    },
    fits: [Fit { change: at, spans }],
  }

  draft.renumber(proof_only(changes))
  draft
}

// Returns the tokens, with hole n in place of each span in `uses[n]`.
fn pieces_of(tokens: [Text], uses: [List<Span>]) -> List<Piece> {
  var hole_at = Map<Size, (Size, Span)>()
  for hole, spans in uses {
    for span in spans { hole_at[span.start] = (hole, span) }
  }

  var pieces = List<Piece>(), at: Size = 0
  while at < tokens.size {
    if hole_at.get(at) is some((hole, span)) {
      pieces.push(:hole(hole))
      at = span.end
    } else {
      pieces.push(:token(tokens[at]))
      at += 1
    }
  }

  pieces
}

// Returns how many pieces at the start and at the end only surround the edit. A repeated hole isn't
// one of them, and nor is a bracket whose partner is part of the edit.
fn shared_ends(pattern: Pattern, holes: [Uses]) -> (Size, Size) {
  var head = common_prefix(pattern.before, pattern.after)
  head = pattern.before[..head].find_where(piece => is_repeated(piece, holes)) else head

  rest = pattern.before[head..]
  var tail = common_suffix(rest, pattern.after[head..])
  if rest.find_last_where(piece => is_repeated(piece, holes)) is some(at) {
    tail = min(tail, rest.size - 1 - at)
  }

  for side in [pattern.before, pattern.after] {
    paired = partners(side, piece_nesting)
    for at in head..side.size - tail {
      partner = paired[at] else continue
      head = min(head, partner)
      tail = min(tail, side.size - 1 - partner)
    }
  }

  (head, tail)
}

fn is_repeated(piece: Piece, holes: [Uses]) -> Bool {
  piece is :hole(hole) and holes[hole].before.size + holes[hole].after.size > 2
}

fn in_context(edit_pieces: [Piece], first_free_hole: Size) -> List<Piece> {
  var pieces: List<Piece> = [:hole(first_free_hole)]
  pieces.extend(edit_pieces)
  pieces.push(:hole(first_free_hole + 1))
  pieces
}

fn token_count(pieces: [Piece], spans: [Span]) -> Size {
  pieces.sum(piece => if piece is :hole(hole) { spans[hole].end - spans[hole].start } else { 1 })
}
