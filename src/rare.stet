// Takes out the groups that have fewer changes than the caller asked for, when not combining.

import ./draft { Draft }
import ./filling { is_numbered }
import ./majority { keep_call_rule }
import ./pattern { Change }
import ./pool { Pool }
import ./summary {
  Group, Placement, Summary, are_rightly_placed, is_true_to, stands_for_all, times_listed,
}

pub fn without_rare_groups(
  take summary: Summary,
  changes: [Change],
  least: Int,
  effort: Size,
) -> Summary {
  proved require is_true_to(summary, changes) and summary.combined.is_empty()
  proved require every group in summary.groups { is_numbered(group.pattern.before) }
  claim is_true_to(result, changes) and result.combined.is_empty()
  claim every group in result.groups { group.occurrences.size >= least }
  claim if every group in (old summary).groups { group.occurrences.size >= least } {
    result == old summary
  }

  if summary.groups.all(group => group.occurrences.size >= least) { return summary }

  var kept = Summary { groups: [], leftovers: summary.leftovers }, freed = Set<Size>()
  for done, group in take summary.groups {
    invariant every change: Int {
      times_listed(kept, change) + (old summary).groups[done..].sum(
        later => later.occurrences.count(each => each.change == change)
      ) == Int(0 <= change < changes.size)
    }

    if group.occurrences.size >= least {
      kept.groups.push(group)
    } else {
      members = group.occurrences.map(each => each.change)
      freed.extend(members)
      kept.leftovers.append(members)
    }
  }

  kept.leftovers.sort()

  // A rare group may have been picked first, and have taken changes that another pattern fits too.
  place_if_they_fit(freed, edit kept, changes, effort)
  kept
}

// Lists each of these leftovers under the first pattern that fits it, and keeps the call rule.
pub fn place_if_they_fit(freed: Set<Size>, edit summary: Summary, changes: [Change], effort: Size) {
  proved require is_true_to(summary, changes) and summary.combined.is_empty()
  proved require every group in summary.groups { is_numbered(group.pattern.before) }
  claim is_true_to(summary, changes) and summary.combined.is_empty()
  claim summary.groups.size == old summary.groups.size and every number, group in summary.groups {
    group.pattern == (old summary.groups)[number].pattern
      and group.occurrences.size >= (old summary.groups)[number].occurrences.size
  }

  summary.place_leftovers(changes, other_placements(freed, summary.groups, changes, effort))
}

fn other_placements(
  freed: Set<Size>,
  groups: [Group],
  changes: [Change],
  effort: Size,
) -> List<Placement?> {
  proved require every group in groups {
    stands_for_all(group, changes) and is_numbered(group.pattern.before)
  }

  claim are_rightly_placed(changes, groups.map(group => group.pattern), result)

  var pool = Pool(changes), placed = List<Placement?>.filled(changes.size, none)
  pool.allow(effort)
  for at in 0..changes.size {
    invariant pool.changes == changes

    if not freed.has(at) { pool.remove(at) }
  }

  for number, group in groups {
    invariant pool.changes == changes
      and are_rightly_placed(changes, groups.map(each => each.pattern), placed)

    var draft = Draft { pattern: group.pattern, fits: [] }
    pool.add_fits(edit draft)
    keep_call_rule(edit draft, group.occurrences.map(each => each.change), changes)
    for fit in draft.fits {
      placed[fit.change] = Placement { pattern: number, fillings: fit.fillings(changes) }
      pool.remove(fit.change)
    }
  }

  placed
}
