// Guesses, from one change alone, which patterns it may be an occurrence of. Each guess is as
// general as it can be: what the change carries over is in holes, and only the edit is written out.

part proofs/propose

import ./draft { Draft, Fit }
import ./ends { Ends, in_context, without_ends }
import ./filling { covered, filled_join, held, other_spans_are_ignored }
import ./holes { Span }
import ./operands { operand_holes }
import ./pattern { Change, Pattern, Piece, filled, holes_in }
import ./runs { Run, Taken, are_separate_runs, is_all, mark }

// The places where one hole is used on each side.
data Uses { before: List<Span>, after: List<Span> }

// Each hole has the same tokens wherever it's used, and no token is in two uses.
spec fn are_holes_of(holes: [Uses], change: Change) -> Bool {
  (every uses in holes { uses.is_in(change) })
    and are_apart(holes.map(uses => uses.before))
    and are_apart(holes.map(uses => uses.after))
}

// Each repeated hole multiplies the work of matching a pattern, and real substitutions have few.
const max_repeated_holes = 3

pub spec fn is_proposal(draft: Draft, changes: [Change], at: Size) -> Bool {
  draft.is_sound(changes) and draft.fits.size == 1 and draft.fits[0].change == at
}

// Returns drafts with different patterns, each of which fits just `changes[at]` so far.
pub fn proposals(changes: [Change], at: Size) -> List<Draft> {
  require at < changes.size
  claim terminates
  claim result.all_distinct(draft => draft.pattern)
  claim every draft in result { is_proposal(draft, changes, at) }

  change = changes[at]
  if change.before == change.after { return [] }

  var taken = Taken(change)
  carried = holes_for(runs.carried_runs(change, edit taken), proof_only(change))

  var drafts = List<Draft>()
  for guess in [some(carried), with_repeats(change, taken), between_edits(change)] {
    invariant every earlier in drafts { is_proposal(earlier, changes, at) }

    holes = guess else continue
    draft = with_dots_written(holes, changes, at) else draft_with(holes, changes, at)
    if drafts.any(earlier => earlier.pattern == draft.pattern) { continue }
    if says_something(draft.pattern) and draft.follows_shape_rules(changes) { drafts.push(draft) }
  }

  drafts
}

fn holes_for(carried: [Run], change: ProofOnly<Change>) -> List<Uses> {
  proved require are_separate_runs(carried, change)
  claim are_holes_of(result, change)

  carried.map(run => Uses { before: [run.before_span()], after: [run.after_span()] })
}

// Gives each run that the change copies, or drops a copy of, one hole for all of its uses.
fn with_repeats(change: Change, carried: Taken) -> List<Uses>? {
  require carried.is_for(change)
  claim if result is some(found) { are_holes_of(found, change) }

  var taken = Taken(change), holes = List<Uses>()
  for run in runs.repeated_runs(change, carried).first_items(max_repeated_holes) {
    invariant taken.is_for(change) and are_holes_of(holes, change)
    invariant every uses in holes { uses.is_all(taken, true) }

    tokens = run.before_span().of(change.before)
    before = free_copies(tokens, change.before, taken.before)
    after = free_copies(tokens, change.after, taken.after)
    if before.is_empty() or after.is_empty() { continue }

    proof free_holes_join(holes, [Uses { before, after }], taken, change)
    mark_all(edit taken.before, before)
    mark_all(edit taken.after, after)
    holes.push(Uses { before, after })
  }

  if holes.is_empty() { return none }
  spec repeated = taken
  others = holes_for(runs.carried_runs(change, edit taken), proof_only(change))
  proof free_holes_join(holes, others, repeated, change)
  holes + others
}

fn mark_all(edit is_taken: List<Bool>, spans: [Span]) {
  proved require every span in spans { span.start < span.end <= is_taken.size }
  claim is_taken.size == old is_taken.size and every span in spans { is_all(is_taken, span, true) }
  claim every at, was_taken in old is_taken { is_taken[at] or not was_taken }

  for span in spans { mark(edit is_taken, span) }
}

fn free_copies(wanted: [Text], tokens: [Text], is_taken: [Bool]) -> List<Span> {
  require wanted.size > 0 and is_taken.size == tokens.size
  claim are_copies(result, tokens, wanted) and never_overlap(result, result, true)
  claim every span in result { is_all(is_taken, span, false) }

  var copies = List<Span>(), start: Size = 0
  while start + wanted.size <= tokens.size {
    invariant every found in copies { found.end <= start and is_all(is_taken, found, false) }
    decreases tokens.size - start

    span = Span { start, end: start + wanted.size }
    if span.of(tokens) == wanted and not is_taken[span.start..span.end].has(true) {
      copies.push(span)
      start = span.end
    } else {
      start += 1
    }
  }

  copies
}

// For a change that makes the same edit in several places, puts all that's between them in holes,
// however it's bracketed. Edits that differ don't get this, since they may be the two ends of one
// edit, and then the brackets between them show that they were made to the same call.
fn between_edits(change: Change) -> List<Uses>? {
  claim if result is some(found) { are_holes_of(found, change) }

  unmoved = runs.unmoved_runs(change)
  end_marker = Run { before: change.before.size, after: change.after.size, size: 0 }
  var counts = Map<Change, Int>(), previous = Run { before: 0, after: 0, size: 0 }
  for run in unmoved + [end_marker] {
    between = Change {
      before: copy change.before[previous.before_span().end..run.before],
      after: copy change.after[previous.after_span().end..run.after],
    }

    if between.reading() > 0 { counts.increment(between) }
    previous = run
  }

  if counts.all((_, count) => count >= 2) { holes_for(unmoved, proof_only(change)) } else { none }
}

// A dot at the end of a hole would hide an operand from its rule, as in `len(«0»items) → «0»count`
// with `a.` in the hole. Returns none if no dot does.
fn with_dots_written(holes: [Uses], changes: [Change], at: Size) -> Draft? {
  proved require at < changes.size and are_holes_of(holes, changes[at])
  claim if result is some(found) { is_proposal(found, changes, at) }

  change = changes[at]
  if holes.all(uses => end_dots(uses, change) == (0, 0)) { return none }

  trimmed = holes.map(uses => without_end_dots(uses, change))
  proof parts_are_apart(trimmed.map(uses => uses.before), holes.map(uses => uses.before))
  proof parts_are_apart(trimmed.map(uses => uses.after), holes.map(uses => uses.after))
  draft = draft_with(trimmed, changes, at)
  if operand_holes(draft.pattern).is_empty() { none } else { draft }
}

fn without_end_dots(uses: Uses, change: Change) -> Uses {
  proved require uses.is_in(change)
  claim result.is_in(change)
  claim are_inside(result.before, uses.before) and are_inside(result.after, uses.after)

  (head, tail) = end_dots(uses, change)
  spec wanted = covered(uses.before[0], change.before)
  Uses {
    before: shrunk(uses.before, head, tail, proof_only(change.before), proof_only(wanted)),
    after: shrunk(uses.after, head, tail, proof_only(change.after), proof_only(wanted)),
  }
}

fn shrunk(
  spans: [Span],
  head: Size,
  tail: Size,
  tokens: ProofOnly<List<Text>>,
  wanted: ProofOnly<List<Text>>,
) -> List<Span> {
  proved require are_copies(spans, tokens, wanted) and head + tail < wanted.size
  claim are_inside(result, spans) and are_copies(result, tokens, wanted[head..wanted.size - tail])

  spans.map(span => Span { start: span.start + head, end: span.end - tail })
}

// Returns how many dots there are at each end of a filling that has other tokens too.
fn end_dots(uses: Uses, change: Change) -> (Size, Size) {
  proved require uses.is_in(change)
  claim result.0 + result.1 < uses.before[0].end - uses.before[0].start

  filling = uses.before[0].of(change.before)
  first = filling.find_where(token => token != ".") else return (0, 0)
  last = filling.find_last_where(token => token != ".") else first
  (first, filling.size - 1 - last)
}

// A pattern of holes alone would stand for any shuffle of the same shape.
fn says_something(pattern: Pattern) -> Bool { pattern.tokens().reading() > 0 }

fn draft_with(holes: [Uses], changes: [Change], at: Size) -> Draft {
  proved require at < changes.size and are_holes_of(holes, changes[at])
  claim is_proposal(result, changes, at)

  change = changes[at]
  spans = holes.map(uses => uses.before[0])
  spec fillings = held(spans, change.before)
  pattern = Pattern {
    before: pieces_of(change.before, holes.map(uses => uses.before), proof_only(fillings)),
    after: pieces_of(change.after, holes.map(uses => uses.after), proof_only(fillings)),
  }

  ends = Ends.to_propose(pattern)

  // No hole is lost from either side, since those in the ends are used nowhere else.
  proof middles_share_holes(pattern.before, pattern.after, ends)
  proof middles_share_holes(pattern.after, pattern.before, ends)
  with_context(pattern, Fit { change: at, spans }, ends, changes)
}

// Puts each of the ends in one hole.
fn with_context(pattern: Pattern, take fit: Fit, ends: Ends, changes: [Change]) -> Draft {
  proved require fit.is_right(pattern, changes)
    and ends.only_surround(pattern.before, pattern.after)
  proved require middle_has_holes_of(pattern.before, pattern.after, ends)
  proved require middle_has_holes_of(pattern.after, pattern.before, ends)
  claim is_proposal(result, changes, old fit.change)

  Pattern { before, after } = pattern
  Ends { head, tail } = ends
  source = changes[fit.change].before
  first_free_hole = fit.spans.size
  spec had = fit.spans
  proof filled_in_three(before, head, tail, held(had, source))

  starts = fit.starts(before, proof_only(source))
  fit.spans.push(Span { start: 0, end: starts.get(head) else source.size })
  fit.spans.push(Span { start: starts.get(before.size - tail) else source.size, end: source.size })
  proof context_fills_alike(before, head, tail, had, fit.spans, source)
  proof context_fills_alike(after, head, tail, had, fit.spans, source)

  var draft = Draft {
    pattern: in_context(without_ends(pattern, ends), first_free_hole),
    fits: [fit],
  }

  draft.renumber(proof_only(changes))
  draft
}

// Returns the tokens, with hole n in place of each span in `uses[n]`.
fn pieces_of(
  tokens: [Text],
  uses: [List<Span>],
  fillings: ProofOnly<List<List<Text>>>,
) -> List<Piece> {
  proved require fillings.size == uses.size and are_apart(uses)
  proved require every hole, spans in uses {
    spans.size > 0 and are_copies(spans, tokens, fillings[hole])
  }

  claim filled(result, fillings) == tokens and holes_in(result) <= uses.size
  claim every hole: Size { hole >= uses.size or result.has(:hole(hole)) }

  hole_at = by_start(uses)
  var pieces = List<Piece>(), at: Size = 0
  while at < tokens.size {
    // The pieces so far give the tokens so far.
    invariant at <= tokens.size and filled(pieces, fillings) == tokens[..at]

    // The loop never stops partway through a use.
    invariant every spans in uses {
      every span in spans { span.end <= at or at <= span.start }
    }

    invariant every hole: Size {
      pieces.has(:hole(hole)) == (hole < uses.size and any span in uses[hole] { span.start < at })
    }

    decreases tokens.size - at

    if hole_at.get(at) is some((hole, nth)) {
      span = uses[hole][nth]
      pieces.push(:hole(hole))
      at = span.end
    } else {
      pieces.push(:token(tokens[at]))
      at += 1
    }
  }

  pieces
}

// For each token that a use starts at, returns its hole and which of that hole's uses it is.
fn by_start(uses: [List<Span>]) -> Map<Size, (Size, Size)> {
  claim are_starts(result, uses)
  claim every spans in uses {
    every span in spans { result.has(span.start) }
  }

  var found = Map<Size, (Size, Size)>()
  for hole, spans in uses {
    for nth, span in spans { found[span.start] = (hole, nth) }
  }

  found
}
