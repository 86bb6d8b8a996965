// Picks the patterns that save the most reading, and gives each change to at most one of them.
import ./arguments { by_argument_count }
import ./draft { Draft, Fit }
import ./holes { leading_context, trailing_context }
import ./operands { operand_holes }
import ./pattern { Change, Pattern }
import ./pool { Pool }
import ./propose { proposals }
import ./summary { Placement, Summary, summarize }
import ./tighten { tightened }

// `rank` is the draft's position among the proposals, which settles ties.
data Offer { saving: Int, rank: Size, draft: Draft }

pub fn group_changes(changes: [Change], effort: Size) -> Summary {
  var pool = Pool(changes), offers = Heap<Offer>()
  pool.allow(effort)
  for rank, proposed in take proposed_drafts(changes) {
    var draft = proposed
    pool.add_fits(edit draft)
    if draft.fits.size < 2 { continue }
    offers.push(Offer { saving: saving(draft, changes), rank, draft }, is_better)
  }

  // Steps that went on hopeless proposals mustn't keep a change out of a pattern that's chosen.
  pool.allow(effort)

  var patterns = List<Pattern>(), placements = List<Placement?>.filled(changes.size, none)
  while take_best(edit offers, placements, changes) is some(offer) {
    tight = tightened(offer.draft, changes, :keep_operands)
    if not tight.follows_rules(changes) {
      for draft in take sorted_out(offer.draft, tight, edit pool, changes) {
        offers.push(Offer { saving: saving(draft, changes), rank: offer.rank, draft }, is_better)
      }

      continue
    }

    draft = finished(tight, edit pool, changes)
    for fit in draft.fits {
      placements[fit.change] = Placement { pattern: patterns.size, fillings: fit.fillings(changes) }
      pool.remove(fit.change)
    }

    patterns.push(draft.pattern)

    // Any changes that tightening left out may still have the looser pattern in common.
    offers.push(offer, is_better)
  }

  summarize(changes, patterns, placements)
}

// Some fits of `tight`, which was made from `offered`, break its rules. Returns the drafts to offer
// in its place: what tightening left out, and one for each number of arguments. A fit that breaks
// the operand rule is in none of them.
fn sorted_out(
  take offered: Draft,
  tight: Draft,
  edit pool: Pool,
  changes: [Change],
) -> List<Draft> {
  judged = Set.of(tight.fits.map(fit => fit.change))
  offered.fits.retain(fit => not judged.has(fit.change))

  var drafts: List<Draft> = [offered]
  for counted in take by_argument_count(tight, changes) {
    var draft = counted
    draft.drop_rule_breakers(changes)
    if draft.fits.size < 2 { continue }

    // If an argument no longer varies, it's written out, and its neighbor may again hold several.
    draft = tightened(draft, changes, :keep_operands)
    pool.add_fits(edit draft)
    drafts.push(draft)
  }

  drafts
}

// Adds the other changes that fit. Then it writes out what the operands share, unless that would
// let in a change that their rule keeps out, as `items.size() → len(items)` would
// `self.len(items)`.
fn finished(take draft: Draft, edit pool: Pool, changes: [Change]) -> Draft {
  pool.add_fits(edit draft)
  if operand_holes(draft.pattern).is_empty() { return draft }

  var narrow = tightened(draft, changes, :write_all)
  if narrow.pattern == draft.pattern { return draft }

  pool.add_fits(edit narrow)
  has_same_changes = narrow.fits.map(fit => fit.change) == draft.fits.map(fit => fit.change)
  if has_same_changes and narrow.follows_rules(changes) { narrow } else { draft }
}

// The drafts that more changes proposed come first, so they're tried before steps can run out.
fn proposed_drafts(changes: [Change]) -> List<Draft> {
  var fits = Map<Pattern, List<Fit>>()
  for at in 0..changes.size {
    for draft in take proposals(changes, at) {
      fits.get_or_insert(draft.pattern, []).extend(draft.fits)
    }
  }

  var drafts = fits.map((pattern, proposers) => Draft { pattern, fits: proposers })
  drafts.sort_by(draft => -draft.fits.size)
  drafts
}

// Removes and returns the offer that saves the most on the changes that aren't placed yet. A saving
// can only fall, so it's only worked out again when its offer comes to the front.
fn take_best(edit offers: Heap<Offer>, placements: [Placement?], changes: [Change]) -> Offer? {
  loop {
    var offer = try offers.pop(is_better)
    offer.draft.fits.retain(fit => placements[fit.change] is none)
    if offer.draft.fits.size < 2 { continue }

    current = saving(offer.draft, changes)
    if current == offer.saving { return offer }
    offer.saving = current
    offers.push(offer, is_better)
  }
}

fn is_better(a: Offer, b: Offer) -> Bool { (-a.saving, a.rank) < (-b.saving, b.rank) }

// The reviewer reads the pattern in place of its changes, and needn't read its context.
fn saving(draft: Draft, changes: [Change]) -> Int {
  pattern = draft.pattern
  contexts = [leading_context(pattern), trailing_context(pattern)].count(hole => hole is not none)
  pieces = pattern.before.size + pattern.after.size - 2 * contexts
  draft.fits.sum(fit => changes[fit.change].reading()) - pieces
}
