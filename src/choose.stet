// Picks the patterns that save the most reading, and gives each change to at most one of them.
import ./candidates { candidates }
import ./draft { Draft }
import ./holes { leading_context, trailing_context }
import ./pattern { Change, Pattern }
import ./summary { Placement, Summary, summarize }
import ./tighten { tightened }

// `rank` is the draft's position among the candidates, which settles ties.
data Offer { saving: Int, rank: Size, draft: Draft }

pub fn group_changes(changes: [Change], effort: Size) -> Summary {
  var offers = Heap<Offer>()
  for rank, draft in take candidates(changes, effort) {
    offers.push(Offer { saving: saving(draft, changes), rank, draft }, is_better)
  }

  var patterns = List<Pattern>(), placements = List<Placement?>.filled(changes.size, none)
  while take_best(edit offers, placements, changes) is some(offer) {
    draft = tightened(offer.draft, changes)
    for fit in draft.fits {
      placements[fit.change] = Placement { pattern: patterns.size, fillings: fit.fillings(changes) }
    }

    patterns.push(draft.pattern)

    // The changes that tightening left out may still have this pattern in common.
    if draft.fits.size < offer.draft.fits.size { offers.push(offer, is_better) }
  }

  summarize(changes, patterns, placements)
}

// Removes and returns the offer that saves the most on the changes that aren't placed yet. A saving
// can only fall, so it's only worked out again when its offer comes to the front.
fn take_best(edit offers: Heap<Offer>, placements: [Placement?], changes: [Change]) -> Offer? {
  loop {
    var offer = try offers.pop(is_better)
    offer.draft.fits.retain(fit => placements[fit.change] is none)
    if offer.draft.fits.size < 2 { continue }

    current = saving(offer.draft, changes)
    if current == offer.saving { return offer }
    offer.saving = current
    offers.push(offer, is_better)
  }
}

fn is_better(a: Offer, b: Offer) -> Bool { (-a.saving, a.rank) < (-b.saving, b.rank) }

// The reviewer reads the pattern in place of its changes, and needn't read its context.
fn saving(draft: Draft, changes: [Change]) -> Int {
  pattern = draft.pattern
  contexts = [leading_context(pattern), trailing_context(pattern)].count(hole => hole is not none)
  pieces = pattern.before.size + pattern.after.size - 2 * contexts
  draft.fits.sum(fit => changes[fit.change].reading()) - pieces
}
