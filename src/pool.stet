// The changes that are still looking for a pattern, indexed so that a pattern is only tried on
// those that it might fit.

import ./budget { Budget }
import ./draft { Draft, Fit }
import ./edges { Stage }
import ./fit { Matcher }
import ./holes { rules_of }
import ./index { Index, are_rising_below }
import ./pattern { Change, Pattern, Tally }

pub type Pool {
  pub readonly changes: [Change],
  by_tally: Map<Tally, List<Size>>,
  by_token: Index,

  // One for each change. A change that has left the pool has nothing left to spend.
  pub readonly budgets: List<Budget>,

  // Patterns aren't tried on these changes, unless that's asked for.
  pub readonly held_back: Set<Size> = Set(),
}
  claim @budgets.size == @changes.size and @by_token.size == @changes.size
  claim every _, positions in @by_tally { are_rising_below(positions, @changes.size) }

pub fn Pool.new(changes: [Change]) -> Pool {
  claim result.changes == changes

  var by_tally = Map<Tally, List<Size>>(), by_token = Index()
  for at, change in changes {
    invariant by_token.size == at
      and every _, positions in by_tally { are_rising_below(positions, at) }

    by_tally.get_or_insert(change.tally(), []).push(at)
    by_token.add(change.before + change.after)
  }

  Pool { changes, by_tally, by_token, budgets: List.filled(changes.size, Budget { left: 0 }) }
}

// Gives every change a new budget.
pub fn Pool.allow(edit self, effort: Size) {
  @budgets = @changes.map(change => Budget(change.reading(), effort))
}

pub fn Pool.has(self, change: Size) -> Bool { change < @budgets.size and @budgets[change].left > 0 }

pub fn Pool.hold_back(edit self, take changes: Set<Size>) { @held_back = changes }

pub fn Pool.remove(edit self, change: Size) {
  require change < @budgets.size

  @budgets[change].left = 0
}

// Adds to a draft the other changes that its pattern fits.
pub fn Pool.add_fits(
  edit self,
  edit draft: Draft,
  stage: Stage = :worded,
  tries_all: Bool = false,
) {
  proved require draft.is_sound(@changes)
  claim never panics
  claim @has_spent(old self) and draft.is_sound(@changes)
  claim (old self).has_added(old draft.fits, draft.fits)

  matcher = Matcher(draft.pattern, stage)
  known = Set.of(draft.fits.map(fit => fit.change))
  suspects = @suspects(draft.pattern)
  for nth, at in suspects {
    invariant every fit in draft.fits {
      known.has(fit.change) or (nth > 0 and fit.change <= suspects[nth - 1])
    }

    if not @has(at) or known.has(at) or (@held_back.has(at) and not tries_all) { continue }
    spans = matcher.fit(@changes[at], edit @budgets[at]) else continue
    draft.fits.push(Fit { change: at, spans })
  }
}

// No change has come back into the pool.
pub spec fn Pool.has_spent(self, earlier: Pool) -> Bool {
  @changes == earlier.changes
    and @budgets.size == earlier.budgets.size
    and every at, budget in @budgets { budget.left <= earlier.budgets[at].left }
}

// The fits are those that there were, and some for changes that are in the pool.
pub spec fn Pool.has_added(self, had: [Fit], fits: [Fit]) -> Bool {
  had.size <= fits.size and every at, fit in fits {
    if at < had.size { fit == had[at] } else { @has(fit.change) }
  }
}

fn Pool.suspects(self, pattern: Pattern) -> List<Size> {
  claim are_rising_below(result, @changes.size)

  tokens = pattern.tokens()
  if rules_of(pattern).any(rule => rule.is_repeated) {
    return @by_token.with_all(tokens.before + tokens.after)
  }

  // Each filling is once on each side, so a change has the same tally as its pattern's tokens.
  @by_tally.get(tokens.tally()) else []
}
