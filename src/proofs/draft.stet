// Why a draft still stands for its changes once its holes are renumbered or replaced.
part of draft

spec fn is_renamed(was: [Piece], now: [Piece], kept: [Size]) -> Bool {
  was.size == now.size and every at in 0..now.size {
    if now[at] is :hole(hole) {
      hole < kept.size and was[at] == :hole(kept[hole])
    } else {
      was[at] == now[at]
    }
  }
}

proof fn renaming_carries_holes(was: Pattern, now: Pattern, kept: [Size]) {
  require carries_every_hole(was), kept.all_distinct(hole => hole)
  require is_renamed(was.before, now.before, kept), is_renamed(was.after, now.after, kept)
  claim carries_every_hole(now)
}

proof fn renaming_reproduces(
  was: Pattern,
  had: [Span],
  now: Pattern,
  spans: [Span],
  kept: [Size],
  change: Change,
) {
  require reproduces(was, had, change), spans.size == kept.size
  require every at, hole in kept { had.get(hole) == spans[at] }
  require is_renamed(was.before, now.before, kept), is_renamed(was.after, now.after, kept)
  claim reproduces(now, spans, change)

  filled_alike(was.before, held(had, change.before), now.before, held(spans, change.before))
}

pub proof fn replacing_keeps_right(
  was: Draft,
  now: Draft,
  replacements: Map<Size, List<Piece>>,
  changes: [Change],
  holes: Int,
) {
  require was.fits.size > 0,
    was.is_right(changes, was.fits[0].spans.size),
    now.fits.size == was.fits.size
  require is_replaced(was.pattern, now.pattern, replacements)
  require every at, fit in now.fits {
    fit.spans.size == holes and is_recut(was.fits[at], fit, replacements, changes)
  }

  claim now.is_right(changes, holes) and have_same_changes(now.fits, was.fits)

  replacing_carries_holes(was.pattern, now.pattern, replacements)
  prove every at, fit in now.fits { fit.is_right(now.pattern, changes) } by {
    expanded_fills_alike(was.pattern.before, was.fits[at], fit, replacements, changes)
    expanded_fills_alike(was.pattern.after, was.fits[at], fit, replacements, changes)
  }
}

proof fn replacing_carries_holes(was: Pattern, now: Pattern, replacements: Map<Size, List<Piece>>) {
  require carries_every_hole(was), is_replaced(was, now, replacements)
  claim carries_every_hole(now)

  prove every piece in now.before + now.after {
    if piece is :hole(_) { now.before.has(piece) and now.after.has(piece) }
  } by {
    expanded_has(was.before, replacements, piece)
    expanded_has(was.after, replacements, piece)
  }
}

proof fn expanded_has(side: [Piece], replacements: Map<Size, List<Piece>>, wanted: Piece) {
  claim expanded(side, replacements).has(wanted)
    == any piece in side { stand_in(piece, replacements).has(wanted) }

  if side.size > 0 { expanded_has(side[..side.size - 1], replacements, wanted) }
}

proof fn expanded_fills_alike(
  side: [Piece],
  was: Fit,
  now: Fit,
  replacements: Map<Size, List<Piece>>,
  changes: [Change],
) {
  require is_recut(was, now, replacements, changes), holes_in(side) <= was.spans.size

  spec source = changes[now.change].before

  claim holes_in(expanded(side, replacements)) <= now.spans.size
  claim filled(expanded(side, replacements), held(now.spans, source))
    == filled(side, held(was.spans, source))

  if side.last() is some(last) {
    expanded_fills_alike(side[..side.size - 1], was, now, replacements, changes)
    filled_join(
      expanded(side[..side.size - 1], replacements),
      stand_in(last, replacements),
      held(now.spans, source),
    )
  }
}
