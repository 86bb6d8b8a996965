// Gathers the patterns that the changes propose, and finds all the changes that each one fits.
import ./draft { Draft, Fit }
import ./fit { Matcher }
import ./holes { rules_of }
import ./index { Index }
import ./pattern { Change, Pattern }
import ./propose { proposals }

// How many more or fewer times each token is there after a change, for those where it differs.
type Tally = List<(Text, Int)>

// Returns the drafts that fit two or more changes. Those that more changes proposed come first.
pub fn candidates(changes: [Change], effort: Size) -> List<Draft> {
  var by_tally = Map<Tally, List<Size>>(), by_token = Index()
  for at, change in changes {
    by_tally.get_or_insert(tally(change), []).push(at)
    by_token.add(change.before + change.after)
  }

  var drafts = proposed_drafts(changes), steps = changes.map(change => steps_for(change, effort))
  for edit draft in drafts {
    tokens = draft.pattern.tokens()
    if rules_of(draft.pattern).any(rule => rule.is_repeated) {
      add_fits(edit draft, by_token.with_all(tokens.before + tokens.after), changes, edit steps)
    } else {
      // Each filling is once on each side, so a change has the same tally as its pattern's tokens.
      suspects = by_tally.get(tally(tokens)) else panic("a draft fits the change that proposed it")
      add_fits(edit draft, suspects, changes, edit steps)
    }
  }

  drafts.retain(draft => draft.fits.size >= 2)
  drafts
}

// How many steps may be spent on searching for a change's fillings. An effort too large to
// multiply out is as good as no limit.
pub fn steps_for(change: Change, effort: Size) -> Int { change.reading().saturating_mul(effort) }

// The likeliest drafts come first, so that they're tried before a change's steps can run out.
fn proposed_drafts(changes: [Change]) -> List<Draft> {
  var fits = Map<Pattern, List<Fit>>()
  for at in 0..changes.size {
    for draft in take proposals(changes, at) {
      fits.get_or_insert(draft.pattern, []).extend(draft.fits)
    }
  }

  var drafts = fits.map((pattern, proposers) => Draft { pattern, fits: proposers })
  drafts.sort_by(draft => -draft.fits.size)
  drafts
}

fn add_fits(edit draft: Draft, suspects: [Size], changes: [Change], edit steps: List<Int>) {
  matcher = Matcher(draft.pattern)
  proposers = Set.of(draft.fits.map(fit => fit.change))
  for at in suspects {
    if proposers.has(at) { continue }
    spans = matcher.fit(changes[at], edit steps[at]) else continue
    draft.fits.push(Fit { change: at, spans })
  }
}

fn tally(change: Change) -> Tally {
  var counts = Map<Text, Int>()
  for token in change.before { counts.get_or_insert(token, 0) -= 1 }
  for token in change.after { counts.increment(token) }
  counts.retain((_, count) => count != 0)
  counts.map((token, count) => (token, count)).sorted()
}
