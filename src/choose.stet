// Picks the patterns that save the most reading, and gives each change to at most one of them.
// verdict.stet holds each pick to the rules.

part proofs/choose

import ./draft { Draft, Fit }
import ./filling { is_numbered }
import ./holes { leading_context, trailing_context }
import ./pattern { Change, Pattern }
import ./placing { place_if_they_fit }
import ./pool { Pool }
import ./propose { proposals }
import ./summary {
  Placement, Summary, are_faithful, are_rightly_placed, is_faithful, summarize, times_listed,
  times_placed,
}
import ./unpaired { Pairing, Round, edit_of }
import ./verdict { sorted_out, verdict_on, without_call }

// `rank` is the draft's position among the proposals, which settles ties. `sortings` is how many
// more times it, or what's made of it, may be sorted out.
data Offer { saving: i128, rank: Size, sortings: Int, draft: Draft }

pub fn group_changes(changes: [Change], effort: Size) -> Summary {
  claim terminates
  claim every change: Int {
    times_listed(result, change) == Int(0 <= change < changes.size)
  }

  claim every group in result.groups { is_faithful(group, changes) }
  claim every group in result.groups { is_numbered(group.pattern.before) }
  claim result.combined.is_empty()

  // A change with an unpaired bracket waits until those whose brackets pair better have their
  // groups.
  pairings = changes.map(change => Pairing.of(change))
  rounds = Pairing.all.filter(pairing => pairings.has(pairing))
  var pool = Pool(changes), patterns = List<Pattern>()
  var placements = List<Placement?>.filled(changes.size, none)
  for pairing in rounds {
    invariant pool.changes == changes and are_faithful(changes, patterns, placements)
    invariant every pattern in patterns { is_numbered(pattern.before) }

    round = Round { pairing, pairings, earlier_edits: Set.of(patterns.map(edit_of)) }
    add_groups(round, edit patterns, edit placements, edit pool, changes, effort)
  }

  // A leftover may fit a pattern that wasn't tried on it.
  var summary = summarize(changes, patterns, placements)
  if rounds.size > 1 {
    place_if_they_fit(Set.of(summary.leftovers), edit summary, changes, effort)
  }

  summary
}

// Makes groups of the changes that have none, and needn't wait for a later round.
fn add_groups(
  round: Round,
  edit patterns: List<Pattern>,
  edit placements: List<Placement?>,
  edit pool: Pool,
  changes: [Change],
  effort: Size,
) {
  proved require pool.changes == changes and round.pairings.size == changes.size
  proved require are_faithful(changes, patterns, placements)
    and every pattern in patterns { is_numbered(pattern.before) }
  claim pool.changes == changes and are_faithful(changes, patterns, placements)
  claim every pattern in patterns { is_numbered(pattern.before) }

  pool.hold_back(round.waiting())
  refill(edit pool, placements, effort)
  var offers = first_offers(round, placements, edit pool, changes)

  // Effort that went on hopeless proposals mustn't keep a change out of a pattern that's chosen.
  refill(edit pool, placements, effort)

  while take_best(edit offers, placements, changes) is some(offer) {
    invariant are_faithful(changes, patterns, placements) and has_none_placed(pool, placements)
    decreases (unplaced(placements), turns(offers.items()))

    match verdict_on(offer.draft, round, edit pool, changes) {
      :group(draft) => {
        place(draft, edit patterns, edit placements, edit pool, changes)

        // Any changes that the group left out may still have the looser pattern in common.
        offers.push(offer, is_better)
      }
      :breaks_rules(tight) if offer.sortings > 0 => {
        drafts = sorted_out(offer.draft, tight, edit pool, changes)
        offer_instead(offer, drafts, edit offers, changes)
      }
      :cannot_name(call) if offer.sortings > 0 => {
        offer_instead(offer, [without_call(offer.draft, call, changes)], edit offers, changes)
      }
      :breaks_rules(_) | :cannot_name(_) | :doubtful => {}
    }
  }
}

// Returns what the round's own changes propose, if it fits two changes in the pool.
fn first_offers(
  round: Round,
  placements: [Placement?],
  edit pool: Pool,
  changes: [Change],
) -> Heap<Offer> {
  proved require pool.changes == changes
  proved require round.pairings.size == changes.size and placements.size == changes.size
  claim pool.changes == changes and are_sound(result.items(), changes)

  may_propose = List.filled_by(
    changes.size,
    at => placements[at] is none and round.pairings[at] == round.pairing,
  )

  sortings = most_sortings(changes)
  var offers = Heap<Offer>()
  for rank, proposed in take proposed_drafts(changes, may_propose) {
    var draft = proposed
    pool.add_fits(edit draft, :proposed)
    if draft.fits.size < 2 { continue }
    offers.push(Offer { saving: saving(draft, changes), rank, sortings, draft }, is_better)
  }

  offers
}

// Gives a new budget to the changes that have no group.
fn refill(edit pool: Pool, placements: [Placement?], effort: Size) {
  proved require placements.size == pool.changes.size
  claim pool.changes == old pool.changes and has_none_placed(pool, placements)

  pool.allow(effort)
  for at, placement in placements {
    if placement is not none { pool.remove(at) }
  }
}

spec fn are_sound(offers: [Offer], changes: [Change]) -> Bool {
  every offer in offers { offer.draft.is_sound(changes) }
}

spec fn are_unplaced(fits: [Fit], placements: [Placement?]) -> Bool {
  every fit in fits {
    fit.change < placements.size and placements[fit.change] is none
  }
}

// A change that has been placed is out of the pool, so no later group can take it away.
spec fn has_none_placed(pool: Pool, placements: [Placement?]) -> Bool {
  pool.budgets.size == placements.size
    and every at, placement in placements { placement is none or not pool.has(at) }
}

// Sorting a draft out is meant to shed a change or write out a token. But fits are added again, and
// an operand may take tokens back, so this limit is what rules out going round in circles.
fn most_sortings(changes: [Change]) -> Int {
  changes.size + (changes.map(change => change.reading()).max() else 0)
}

// Offers the drafts that sorting out made of an offer.
fn offer_instead(
  offer: Offer,
  take drafts: List<Draft>,
  edit offers: Heap<Offer>,
  changes: [Change],
) {
  require offer.sortings > 0
  proved require are_sound(offers.items(), changes)
    and every draft in drafts { draft.is_sound(changes) }
  claim are_sound(offers.items(), changes)
  claim turns(offers.items()) < turns((old offers).items()) + most_turns(offer.sortings)

  sortings = offer.sortings - 1
  for done, draft in take drafts {
    invariant turns(offers.items()) == turns((old offers).items()) + done * most_turns(sortings)

    offers.push(
      Offer { saving: saving(draft, changes), rank: offer.rank, sortings, draft },
      is_better,
    )
  }
}

// Makes a group of the draft's changes.
fn place(
  draft: Draft,
  edit patterns: List<Pattern>,
  edit placements: List<Placement?>,
  edit pool: Pool,
  changes: [Change],
) {
  proved require draft.is_ready(changes) and are_unplaced(draft.fits, placements)
  proved require are_faithful(changes, patterns, placements) and has_none_placed(pool, placements)
  claim are_faithful(changes, patterns, placements) and has_none_placed(pool, placements)
  claim patterns == old patterns + [draft.pattern]
  claim pool.changes == old pool.changes and unplaced(placements) < unplaced(old placements)

  number = patterns.size
  patterns.push(draft.pattern)
  for done, fit in draft.fits {
    invariant are_rightly_placed(changes, patterns, placements)
      and has_none_placed(pool, placements)
    invariant are_unplaced(draft.fits[done..], placements)
    invariant times_placed(placements, number) >= done
    invariant every earlier in 0..number { times_placed(placements, earlier) >= 2 }

    placements[fit.change] = Placement { pattern: number, fillings: fit.fillings(changes) }
    pool.remove(fit.change)
  }
}

// The drafts that more changes proposed come first, so they're tried before budgets can run out.
fn proposed_drafts(changes: [Change], may_propose: [Bool]) -> List<Draft> {
  proved require may_propose.size == changes.size
  claim every each in result { each.is_sound(changes) }

  var fits = Map<Pattern, List<Fit>>()
  for at in 0..changes.size {
    invariant every pattern, proposers in fits {
      Draft { pattern, fits: proposers }.is_sound(changes)
        and every fit in proposers { fit.change < at }
    }

    if not may_propose[at] { continue }
    proposed = proposals(changes, at)
    for nth, draft in proposed {
      invariant every pattern, proposers in fits {
        Draft { pattern, fits: proposers }.is_sound(changes)
          and every fit in proposers { fit.change <= at }
      }

      invariant every later in proposed[nth..] {
        if fits.get(later.pattern) is some(proposers) {
          every fit in proposers { fit.change < at }
        }
      }

      fits.get_or_insert(draft.pattern, []).push(draft.fits[0])
    }
  }

  var drafts = fits.map((pattern, proposers) => Draft { pattern, fits: proposers })
  drafts.sort_by(draft => -draft.fits.size)
  drafts
}

// Removes and returns the offer that saves the most on the changes that aren't placed yet. A saving
// can only fall, so it's only worked out again when its offer comes to the front.
fn take_best(edit offers: Heap<Offer>, placements: [Placement?], changes: [Change]) -> Offer? {
  proved require are_sound(offers.items(), changes) and placements.size == changes.size
  claim are_sound(offers.items(), changes)
  claim if result is some(best) {
    turns(offers.items()) + most_turns(best.sortings) <= turns((old offers).items())
  }

  claim if result is some(best) {
    best.draft.is_ready(changes) and are_unplaced(best.draft.fits, placements)
  }

  loop {
    invariant are_sound(offers.items(), changes)
    invariant turns(offers.items()) <= turns((old offers).items())
    decreases offers.items().sum(each => recounts(each, changes))

    var offer = try offers.pop(is_better)
    offer.draft.fits.retain(fit => placements[fit.change] is none)
    if offer.draft.fits.size < 2 { continue }

    current = saving(offer.draft, changes)
    if current == offer.saving { return offer }
    offer.saving = current
    offers.push(offer, is_better)
  }
}

fn is_better(a: Offer, b: Offer) -> Bool { (b.saving, a.rank) < (a.saving, b.rank) }

// The reviewer reads the pattern in place of its changes, and needn't read its context.
fn saving(draft: Draft, changes: [Change]) -> i128 {
  proved require draft.is_sound(changes)
  claim result == reading_of(draft.fits, changes) - pieces_to_read(draft.pattern)

  draft.fits.sum(fit => i128(changes[fit.change].reading())) - pieces_to_read(draft.pattern)
}

fn pieces_to_read(pattern: Pattern) -> Int {
  contexts = [leading_context(pattern), trailing_context(pattern)].count(hole => hole is not none)
  pattern.before.size + pattern.after.size - 2 * contexts
}
