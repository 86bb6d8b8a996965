// The changes that are still looking for a pattern, indexed so that a pattern is only tried on
// those that it might fit.

import ./draft { Draft, Fit }
import ./edges { Stage }
import ./fit { Matcher }
import ./holes { rules_of }
import ./index { Index, are_rising_below }
import ./pattern { Change, Pattern, Tally }

pub type Pool {
  pub readonly changes: [Change],
  by_tally: Map<Tally, List<Size>>,
  by_token: Index,

  // The steps that may still be spent on each change. One that has left the pool has none.
  pub readonly steps: List<Int>,

  // Patterns aren't tried on these changes, unless that's asked for.
  pub readonly held_back: Set<Size> = Set(),
}
  claim @steps.size == @changes.size and @by_token.size == @changes.size
  claim every _, positions in @by_tally { are_rising_below(positions, @changes.size) }

pub fn Pool.new(changes: [Change]) -> Pool {
  claim result.changes == changes

  var by_tally = Map<Tally, List<Size>>(), by_token = Index()
  for at, change in changes {
    invariant by_token.size == at
      and every _, positions in by_tally { are_rising_below(positions, at) }

    by_tally.get_or_insert(change.tally(), []).push(at)
    by_token.add(change.before + change.after)
  }

  Pool { changes, by_tally, by_token, steps: List.filled(changes.size, 0) }
}

// Gives every change `effort` steps for each of its tokens. An effort that's too large to multiply
// out is as good as no limit.
pub fn Pool.allow(edit self, effort: Size) {
  @steps = @changes.map(change => Int(change.reading()).saturating_mul(effort))
}

pub fn Pool.hold_back(edit self, take changes: Set<Size>) { @held_back = changes }

pub fn Pool.remove(edit self, change: Size) {
  require change < @steps.size

  @steps[change] = 0
}

// Adds to a draft the other changes that its pattern fits.
pub fn Pool.add_fits(
  edit self,
  edit draft: Draft,
  stage: Stage = :worded,
  tries_all: Bool = false,
) {
  proved require draft.is_sound(@changes)
  claim never panics
  claim @has_spent(old self) and draft.is_sound(@changes)
  claim (old self).has_added(old draft.fits, draft.fits)

  matcher = Matcher(draft.pattern, stage)
  known = Set.of(draft.fits.map(fit => fit.change))
  suspects = @suspects(draft.pattern)
  for nth, at in suspects {
    invariant every fit in draft.fits {
      known.has(fit.change) or (nth > 0 and fit.change <= suspects[nth - 1])
    }

    if @steps[at] <= 0 or known.has(at) or (@held_back.has(at) and not tries_all) { continue }
    spans = matcher.fit(@changes[at], edit @steps[at]) else continue
    draft.fits.push(Fit { change: at, spans })
  }
}

// No change has come back into the pool.
pub spec fn Pool.has_spent(self, earlier: Pool) -> Bool {
  @changes == earlier.changes
    and @steps.size == earlier.steps.size
    and every at, steps in @steps { steps <= earlier.steps[at] }
}

// The fits are those that there were, and some for changes that are in the pool.
pub spec fn Pool.has_added(self, had: [Fit], fits: [Fit]) -> Bool {
  had.size <= fits.size and every at, fit in fits {
    if at < had.size { fit == had[at] } else { fit.change < @steps.size and @steps[fit.change] > 0 }
  }
}

fn Pool.suspects(self, pattern: Pattern) -> List<Size> {
  claim are_rising_below(result, @changes.size)

  tokens = pattern.tokens()
  if rules_of(pattern).any(rule => rule.is_repeated) {
    return @by_token.with_all(tokens.before + tokens.after)
  }

  // Each filling is once on each side, so a change has the same tally as its pattern's tokens.
  @by_tally.get(tokens.tally()) else []
}
