// Puts changes under patterns that have been chosen already, and aren't worded again.

import ./draft { Draft }
import ./filling { is_numbered }
import ./majority { keep_call_rule }
import ./pattern { Change, Pattern }
import ./pool { Pool }
import ./summary {
  Placement, Summary, are_rightly_placed, carries_every_hole, is_true_to, stands_for,
}

// A change leaves the pool when it's placed, so the first pattern to take it keeps it.
pub type Placing {
  pub readonly pool: Pool,
  pub readonly patterns: [Pattern],
  pub readonly placements: List<Placement?>,
}
  claim are_rightly_placed(@pool.changes, @patterns, @placements)
  claim every pattern in @patterns { is_numbered(pattern.before) and carries_every_hole(pattern) }

pub spec fn Placing.is_for(self, changes: [Change], patterns: [Pattern]) -> Bool {
  @pool.changes == changes and @patterns == patterns
}

pub fn Placing.new(changes: [Change], patterns: [Pattern], effort: Size) -> Placing {
  proved require every pattern in patterns {
    is_numbered(pattern.before) and carries_every_hole(pattern)
  }

  claim result.is_for(changes, patterns)

  var pool = Pool(changes)
  pool.allow(effort)
  Placing { pool, patterns, placements: List<Placement?>.filled(changes.size, none) }
}

fn Placing.keep_only(edit self, changes: Set<Size>) {
  claim @is_for(old @pool.changes, old @patterns)

  for at in 0..@placements.size {
    if not changes.has(at) { @pool.remove(at) }
  }
}

// Returns a pattern with the changes in the pool that it fits.
pub fn Placing.fitting(edit self, number: Size) -> Draft {
  proved require number < @patterns.size
  claim @is_for(old @pool.changes, old @patterns)
  claim result.pattern == @patterns[number] and result.is_sound(@pool.changes)

  var draft = Draft { pattern: @patterns[number], fits: [] }
  @pool.add_fits(edit draft)
  draft
}

pub fn Placing.place(edit self, change: Size, number: Size, take fillings: List<List<Text>>) {
  proved require change < @placements.size and number < @patterns.size
  proved require stands_for(@patterns[number], fillings, @pool.changes[change])
  claim @is_for(old @pool.changes, old @patterns)

  @placements[change] = Placement { pattern: number, fillings }
  @pool.remove(change)
}

pub fn Placing.place_all(edit self, number: Size, draft: Draft) {
  proved require @patterns.get(number) == draft.pattern and draft.is_sound(@pool.changes)
  claim @is_for(old @pool.changes, old @patterns)

  for fit in draft.fits { @place(fit.change, number, fit.fillings(@pool.changes)) }
}

pub fn Placing.into_placements(take self) -> List<Placement?> {
  claim result == old @placements

  @placements
}

// Lists each of these leftovers under the first pattern that fits it, and keeps the call rule.
pub fn place_if_they_fit(
  leftovers: Set<Size>,
  edit summary: Summary,
  changes: [Change],
  effort: Size,
) {
  proved require is_true_to(summary, changes) and summary.combined.is_empty()
  proved require every group in summary.groups { is_numbered(group.pattern.before) }
  claim is_true_to(summary, changes) and summary.combined.is_empty()
  claim summary.groups.size == old summary.groups.size and every number, group in summary.groups {
    group.pattern == (old summary.groups)[number].pattern
      and group.occurrences.size >= (old summary.groups)[number].occurrences.size
  }

  patterns = summary.groups.map(group => group.pattern)
  var placing = Placing(changes, patterns, effort)
  placing.keep_only(leftovers)
  for number, group in summary.groups {
    var draft = placing.fitting(number)
    keep_call_rule(edit draft, group.occurrences.map(each => each.change), changes)
    placing.place_all(number, draft)
  }

  summary.place_leftovers(changes, placing.placements)
}
