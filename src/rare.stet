// Takes out the groups that have fewer changes than the caller asked for, when not combining.

import ./filling { is_numbered }
import ./pattern { Change }
import ./placing { place_if_they_fit }
import ./summary { Summary, is_true_to, times_listed }

pub fn without_rare_groups(
  take summary: Summary,
  changes: [Change],
  least: Int,
  effort: Size,
) -> Summary {
  proved require is_true_to(summary, changes) and summary.combined.is_empty()
  proved require every group in summary.groups { is_numbered(group.pattern.before) }
  claim is_true_to(result, changes) and result.combined.is_empty()
  claim every group in result.groups { group.occurrences.size >= least }
  claim if every group in (old summary).groups { group.occurrences.size >= least } {
    result == old summary
  }

  if summary.groups.all(group => group.occurrences.size >= least) { return summary }

  var kept = Summary { groups: [], leftovers: summary.leftovers }, freed = Set<Size>()
  for done, group in take summary.groups {
    invariant every change: Int {
      times_listed(kept, change) + (old summary).groups[done..].sum(
        later => later.occurrences.count(each => each.change == change)
      ) == Int(0 <= change < changes.size)
    }

    if group.occurrences.size >= least {
      kept.groups.push(group)
    } else {
      members = group.occurrences.map(each => each.change)
      freed.extend(members)
      kept.leftovers.append(members)
    }
  }

  kept.leftovers.sort()

  // A rare group may have been picked first, and have taken changes that another pattern fits too.
  place_if_they_fit(freed, edit kept, changes, effort)
  kept
}
