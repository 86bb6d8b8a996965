// Tightening may write out how some operands begin before it comes to their dot, as in
// `len(self.«0»)`. This module takes that back into the hole, so that it holds them whole.
import ./draft { Draft }
import ./operands { operand_holes, operand_start }
import ./pattern { Change, Pattern, Piece }
import ./runs { common_suffix }

pub fn rejoin_operands(edit draft: Draft, changes: [Change]) {
  holes = operand_holes(draft.pattern)
  for hole in holes { rejoin_operand(edit draft, hole, changes) }
  if not holes.is_empty() { draft.renumber(proof_only(changes)) }
}

fn rejoin_operand(edit draft: Draft, hole: Size, changes: [Change]) {
  before = draft.pattern.before
  at = before.find(:hole(hole)) else return  // It has gone into another operand.
  sample = draft.fits[0]
  start = operand_start(changes[sample.change].before, sample.spans[hole].start)
  chained = sample.starts(before[..at], proof_only(changes[sample.change].before))
    .count(token => token >= start)
  size = carried_with(draft.pattern, hole, before[at - chained..at])
  if size == 0 { return }

  for edit fit in draft.fits {
    fit.spans[hole].start = fit.starts(before, proof_only(changes[fit.change].before))[at - size]
  }

  drop_ahead(edit draft.pattern.before, hole, size)
  drop_ahead(edit draft.pattern.after, hole, size)
}

// Returns how many pieces at the end of `lead` go wherever the hole does, or 0 if a hole among
// them is used somewhere else too.
fn carried_with(pattern: Pattern, hole: Size, lead: [Piece]) -> Size {
  var size = lead.size, uses = 0
  for side in [pattern.before[..], pattern.after[..]] {
    for at, piece in side {
      if piece != :hole(hole) { continue }
      size = min(size, common_suffix(lead, side[..at]))
      uses += 1
    }
  }

  for piece in lead.last_items(size) {
    if piece is :token(_) { continue }
    count = pattern.before.count(each => each == piece) + pattern.after.count(each => each == piece)
    if count > uses { return 0 }
  }

  size
}

fn drop_ahead(edit side: List<Piece>, hole: Size, size: Size) {
  for piece in replace(edit side, []) {
    if piece == :hole(hole) { side.truncate(side.size - size) }
    side.push(piece)
  }
}
