// Why the search for groups ends.
part of choose

spec fn unplaced(placements: [Placement?]) -> Int {
  placements.count(placement => placement is none)
}

// A bound on how often these offers, and those that are made of them, can be sorted out.
spec fn turns(offers: [Offer]) -> Int { offers.sum(offer => most_turns(offer.sortings)) }

// An offer is replaced by fewer than 2^56 others.
spec fn most_turns(sortings: Int) -> Int {
  claim result >= 1

  if sortings <= 0 { 1 } else { most_turns(sortings - 1) * (1 << 56) }
}

// A bound on how often an offer can be found to save less than it says.
spec fn recounts(offer: Offer, changes: [Change]) -> Int {
  1
    + offer.draft.fits.size
    + Int(
      offer.saving != reading_of(offer.draft.fits, changes) - pieces_to_read(offer.draft.pattern)
    )
}

spec fn reading_of(fits: [Fit], changes: [Change]) -> Int {
  fits.sum(fit => changes.get(fit.change)?.reading() else 0)
}
