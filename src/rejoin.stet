// Tightening may write out how some operands begin before it comes to their dot, as in
// `len(self.«0»)`. This module takes that back into the hole, so that it holds them whole.

part proofs/rejoin

import ./draft { Draft, have_same_changes }
import ./filling { filled_cut, given, held, reproduces }
import ./holes { Span }
import ./operands { operand_holes, operand_start }
import ./pattern { Change, Pattern, Piece, filled }
import ./runs { common_suffix }
import ./summary { carries_every_hole }

pub fn rejoin_operands(edit draft: Draft, changes: [Change]) {
  proved require draft.is_ready(changes)
  claim never panics
  claim draft.is_ready(changes) and have_same_changes(draft.fits, old draft.fits)

  holes = operand_holes(draft.pattern)
  for hole in holes { rejoin_operand(edit draft, hole, changes) }
  if not holes.is_empty() { draft.renumber(proof_only(changes)) }
}

fn rejoin_operand(edit draft: Draft, hole: Size, changes: [Change]) {
  proved require draft.is_under_way(changes)
  claim draft.is_under_way(changes) and have_same_changes(draft.fits, old draft.fits)

  before = draft.pattern.before
  at = before.find(:hole(hole)) else return  // It has gone into another operand.
  sample = draft.fits[0]
  source = changes[sample.change].before
  start = operand_start(source, sample.spans[hole].start)
  chained = sample.starts(before, proof_only(source))[..at].count(token => token >= start)
  size = carried_with(draft.pattern, hole, before[at - chained..at])
  if size == 0 { return }

  lead = before[at - size..at]
  prove can_take_in(draft.pattern, hole, lead)
  pattern = Pattern {
    before: without_lead(before, hole, lead),
    after: without_lead(draft.pattern.after, hole, lead),
  }

  proof taking_in_carries_holes(draft.pattern, pattern, hole, lead)
  for nth, edit fit in draft.fits {
    invariant every done in 0..nth { draft.fits[done].is_right(pattern, changes) }
    invariant have_same_changes(draft.fits, old draft.fits)
    invariant every each in draft.fits { each.spans.size == (old draft.fits)[0].spans.size }

    spec had = fit.spans
    starts = fit.starts(before, proof_only(changes[fit.change].before))
    proof filled_run(before, at - size, at, held(had, changes[fit.change].before))
    width = fit.spans[hole].end - fit.spans[hole].start
    fit.spans[hole] = Span { start: starts[at - size], end: starts[at] + width }
    proof taking_in_reproduces(
      old draft.pattern,
      had,
      pattern,
      fit.spans,
      hole,
      lead,
      changes[fit.change],
    )
  }

  draft.pattern = pattern
}

// Returns how many pieces at the end of `lead` go wherever the hole does, or 0 if a hole among
// them is used somewhere else too.
fn carried_with(pattern: Pattern, hole: Size, lead: [Piece]) -> Size {
  proved require not lead.has(:hole(hole))
  claim result <= lead.size and can_take_in(pattern, hole, lead[lead.size - result..])

  size = min(always_ahead(pattern.before, hole, lead), always_ahead(pattern.after, hole, lead))
  uses = count_on_both_sides(pattern, :hole(hole))
  is_needed_elsewhere = lead.last_items(size)
    .any(piece => piece is :hole(_) and count_on_both_sides(pattern, piece) > uses)
  if is_needed_elsewhere { 0 } else { size }
}

// Returns how many pieces at the end of `lead` stand just ahead of every use of the hole.
fn always_ahead(side: [Piece], hole: Size, lead: [Piece]) -> Size {
  claim result <= lead.size
    and every size in 0..=result { always_follows(side, hole, lead[lead.size - size..]) }

  var shared = lead.size
  for at, piece in side {
    if piece == :hole(hole) { shared = min(shared, common_suffix(lead, side[..at])) }
  }

  shared
}

fn count_on_both_sides(pattern: Pattern, piece: Piece) -> Int {
  claim result == pattern.before.count_of(piece) + pattern.after.count_of(piece)

  pattern.before.count(each => each == piece) + pattern.after.count(each => each == piece)
}

fn without_lead(side: [Piece], hole: Size, lead: [Piece]) -> List<Piece> {
  proved require always_follows(side, hole, lead) and not lead.has(:hole(hole))
  claim result == shortened(side, hole, lead.size)

  var pieces = List<Piece>()
  for at, piece in side {
    invariant pieces == shortened(side[..at], hole, lead.size)

    if piece == :hole(hole) { pieces.truncate(pieces.size - lead.size) }

    pieces.push(piece)
  }

  pieces
}

// The lead stands ahead of each use of the hole, and the holes in it are used nowhere else.
spec fn can_take_in(pattern: Pattern, hole: Size, lead: [Piece]) -> Bool {
  uses = pattern.before.count_of(Piece.hole(hole)) + pattern.after.count_of(Piece.hole(hole))
  always_follows(pattern.before, hole, lead)
    and always_follows(pattern.after, hole, lead)
    and not lead.has(:hole(hole))
    and every piece in lead {
      piece is :token(_) or pattern.before.count_of(piece) + pattern.after.count_of(piece) <= uses
    }
}
