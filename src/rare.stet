// Takes out the groups that have fewer changes than the caller asked for, when not combining.

import ./pattern { Change }
import ./summary { Summary, is_true_to }

pub fn without_rare_groups(take summary: Summary, changes: [Change], least: Int) -> Summary {
  proved require is_true_to(summary, changes) and summary.combined.is_empty()
  claim is_true_to(result, changes) and result.combined.is_empty()
  claim every group in result.groups { group.occurrences.size >= least }

  var kept = Summary { groups: [], leftovers: summary.leftovers }
  for group in take summary.groups {
    if group.occurrences.size >= least {
      kept.groups.push(group)
    } else {
      kept.leftovers.append(group.occurrences.map(each => each.change))
    }
  }

  kept.leftovers.sort()
  kept
}
