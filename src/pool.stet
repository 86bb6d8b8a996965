// The changes that are still looking for a pattern, indexed so that a pattern is only tried on
// those that it might fit.
import ./draft { Draft, Fit }
import ./fit { Matcher }
import ./holes { rules_of }
import ./index { Index }
import ./pattern { Change, Pattern, Tally }

pub type Pool {
  changes: [Change],
  by_tally: Map<Tally, List<Size>>,
  by_token: Index,

  // The steps that may still be spent on each change. One that has left the pool has none.
  steps: List<Int>,
}

pub fn Pool.new(changes: [Change]) -> Pool {
  var by_tally = Map<Tally, List<Size>>(), by_token = Index()
  for at, change in changes {
    by_tally.get_or_insert(change.tally(), []).push(at)
    by_token.add(change.before + change.after)
  }

  Pool { changes, by_tally, by_token, steps: List.filled(changes.size, 0) }
}

// Gives every change `effort` steps for each of its tokens. An effort that's too large to multiply
// out is as good as no limit.
pub fn Pool.allow(edit self, effort: Size) {
  @steps = @changes.map(change => Int(change.reading()).saturating_mul(effort))
}

pub fn Pool.remove(edit self, change: Size) { @steps[change] = 0 }

// Adds to a draft the other changes that its pattern fits.
pub fn Pool.add_fits(edit self, edit draft: Draft) {
  matcher = Matcher(draft.pattern)
  known = Set.of(draft.fits.map(fit => fit.change))
  for at in @suspects(draft.pattern) {
    if @steps[at] <= 0 or known.has(at) { continue }
    spans = matcher.fit(@changes[at], edit @steps[at]) else continue
    draft.fits.push(Fit { change: at, spans })
  }
}

fn Pool.suspects(self, pattern: Pattern) -> List<Size> {
  tokens = pattern.tokens()
  if rules_of(pattern).any(rule => rule.is_repeated) {
    return @by_token.with_all(tokens.before + tokens.after)
  }

  // Each filling is once on each side, so a change has the same tally as its pattern's tokens.
  @by_tally.get(tokens.tally()) else []
}
