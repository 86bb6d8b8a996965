// Guesses, from one change alone, which patterns it may be an occurrence of. Each guess is as
// general as it can be: what the change carries over is in holes, and only the edit is written out.
import ./draft { Draft, Fit }
import ./holes { Span, piece_nesting }
import ./pattern { Change, Pattern, Piece }
import ./runs { Run, carried_runs, common_prefix, common_suffix }
import ./tokens { partners }

// The places where one hole is used on each side.
data Uses { before: List<Span>, after: List<Span> }

// Returns different drafts, each of which fits just `changes[at]` so far.
pub fn proposals(changes: [Change], at: Size) -> List<Draft> {
  change = changes[at]
  if change.before == change.after { return [] }

  var drafts = List<Draft>()
  for holes in [carried_runs(change).map(uses_of)] {
    draft = draft_with(holes, change, at)
    if says_something(draft.pattern) and draft.follows_rules(changes) { drafts.push_unique(draft) }
  }

  drafts
}

fn uses_of(run: Run) -> Uses {
  Uses { before: [run.before_span()], after: [run.after_span()] }
}

// A pattern of holes alone would stand for any shuffle of the same shape.
fn says_something(pattern: Pattern) -> Bool { pattern.tokens().reading() > 0 }

fn draft_with(holes: [Uses], change: Change, at: Size) -> Draft {
  pattern = Pattern {
    before: pieces_of(change.before, holes.map(uses => uses.before)),
    after: pieces_of(change.after, holes.map(uses => uses.after)),
  }

  var spans = holes.map(uses => uses.before[0])
  (head, tail) = shared_ends(pattern)
  head_end = token_count(pattern.before[..head], spans)
  tail_start = token_count(pattern.before[..pattern.before.size - tail], spans)
  spans.push(Span { start: 0, end: head_end })
  spans.push(Span { start: tail_start, end: change.before.size })

  var draft = Draft {
    pattern: Pattern {
      before: in_context(pattern.before[head..pattern.before.size - tail], holes.size),
      after: in_context(pattern.after[head..pattern.after.size - tail], holes.size),
    },
    fits: [Fit { change: at, spans }],
  }

  draft.renumber()
  draft
}

// Returns the tokens, with hole n in place of each span in `uses[n]`.
fn pieces_of(tokens: [Text], uses: [List<Span>]) -> List<Piece> {
  var hole_at = Map<Size, (Size, Span)>()
  for hole, spans in uses {
    for span in spans { hole_at[span.start] = (hole, span) }
  }

  var pieces = List<Piece>(), at: Size = 0
  while at < tokens.size {
    if hole_at.get(at) is some((hole, span)) {
      pieces.push(:hole(hole))
      at = span.end
    } else {
      pieces.push(:token(tokens[at]))
      at += 1
    }
  }

  pieces
}

// Returns how many pieces at the start and at the end only surround the edit. A bracket whose
// partner is part of the edit isn't one of them.
fn shared_ends(pattern: Pattern) -> (Size, Size) {
  var head = common_prefix(pattern.before, pattern.after)
  var tail = common_suffix(pattern.before[head..], pattern.after[head..])
  for side in [pattern.before, pattern.after] {
    paired = partners(side, piece_nesting)
    for at in head..side.size - tail {
      partner = paired[at] else continue
      head = min(head, partner)
      tail = min(tail, side.size - 1 - partner)
    }
  }

  (head, tail)
}

fn in_context(edit_pieces: [Piece], first_free_hole: Size) -> List<Piece> {
  var pieces: List<Piece> = [:hole(first_free_hole)]
  pieces.extend(edit_pieces)
  pieces.push(:hole(first_free_hole + 1))
  pieces
}

fn token_count(pieces: [Piece], spans: [Span]) -> Size {
  pieces.sum(piece => if piece is :hole(hole) { spans[hole].end - spans[hole].start } else { 1 })
}
