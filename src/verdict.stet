// Holds the draft that saves the most to each rule for a group, and says what's to become of it.

import ./arguments { by_argument_count, by_stop }
import ./calls { call_name }
import ./draft { Draft }
import ./majority { add_fits_by_call, most_called, named, with_keyword }
import ./operands { operand_holes }
import ./pattern { Change }
import ./pool { Pool }
import ./tighten { tightened }
import ./unpaired { Round, with_waiting }

pub type Verdict =
  | group(Draft)
  | breaks_rules(Draft)  // As it's worded here, some of its fillings break their holes' rules.
  | cannot_name(Text)    // Most of its changes are at this call, but no two can share a pattern.
  | doubtful             // It rests on one change with an unpaired bracket.

// Each rule needs the answer of those ahead of it, so their order matters.
pub fn verdict_on(offered: Draft, round: Round, edit pool: Pool, changes: [Change]) -> Verdict {
  proved require offered.is_ready(changes) and pool.changes == changes
  proved require round.pairings.size == changes.size
  claim pool.has_spent(old pool)
  claim if result is :breaks_rules(tight) { tight.is_ready(changes) }
  claim if result is :group(draft) {
    draft.is_ready(changes) and every fit in draft.fits {
      (old pool).has(fit.change) or any had in offered.fits { had.change == fit.change }
    }
  }

  // 1. The operand rule and the argument rule. They depend on what's written out beside a hole, so
  // that's done first. A change that breaks them mustn't have a vote below.
  var draft = tightened(offered, changes, :keep_operands)
  if not draft.follows_rules(changes) { return :breaks_rules(draft) }

  // 2. The call rule. Writing out the name changes the holes, so they're judged again. Only then
  // may other changes join, since the name decides which of them can.
  if most_called(draft, changes) is some(name) {
    draft = named(draft, name, changes) else return :cannot_name(name)
    if not draft.follows_rules(changes) { return :breaks_rules(draft) }
  }

  draft = completed(draft, edit pool, changes)

  // 3. The keyword rule. It's only for a pattern that has no word even now, and it counts all the
  // changes that have joined.
  if with_keyword(draft, changes) is some(most) { draft = completed(most, edit pool, changes) }

  // 4. Unpaired brackets. The changes that wait for a later round come last, so that they have no
  // say in the rules above, and can't make up the numbers for a doubtful group.
  if round.is_doubtful(draft) { return :doubtful }
  :group(with_waiting(draft, edit pool, changes) else draft)
}

// Adds the other changes that fit. Then it writes out what the operands share, unless that would
// let in a change that their rule keeps out, as `items.size() → len(items)` would
// `self.len(items)`.
fn completed(take draft: Draft, edit pool: Pool, changes: [Change]) -> Draft {
  proved require draft.is_ready(changes) and pool.changes == changes
  claim result.is_ready(changes) and pool.has_spent(old pool)
  claim every fit in result.fits {
    (old pool).has(fit.change) or any had in old draft.fits { had.change == fit.change }
  }

  add_fits_by_call(edit draft, edit pool, changes)
  if operand_holes(draft.pattern).is_empty() { return draft }

  var narrow = tightened(draft, changes, :write_all)
  if narrow.pattern == draft.pattern { return draft }

  add_fits_by_call(edit narrow, edit pool, changes)
  has_same_changes = narrow.fits.map(fit => fit.change) == draft.fits.map(fit => fit.change)
  if has_same_changes and narrow.follows_rules(changes) { narrow } else { draft }
}

// Some fits of `tight`, which was made from `offered`, break its rules. Returns the drafts to offer
// in its place: what tightening left out, and one for each number of arguments. A fit that breaks
// the operand rule is in none of them. But if any fits stop short of an argument's edge, this only
// sets those apart, so that they have no say in how the rest are worded.
pub fn sorted_out(
  take offered: Draft,
  tight: Draft,
  edit pool: Pool,
  changes: [Change],
) -> List<Draft> {
  proved require offered.is_sound(changes) and tight.is_ready(changes) and pool.changes == changes
  claim pool.has_spent(old pool) and every each in result { each.is_sound(changes) }

  short = tight.stopping_short(changes)
  if not short.is_empty() {
    offered.fits.retain(fit => not short.has(fit.change))
    return [offered] + by_stop(tight, changes)
  }

  judged = Set.of(tight.fits.map(fit => fit.change))
  offered.fits.retain(fit => not judged.has(fit.change))

  var drafts: List<Draft> = [offered]
  for counted in take by_argument_count(tight, changes) {
    invariant pool.has_spent(old pool) and every each in drafts { each.is_sound(changes) }

    var draft = counted
    draft.drop_rule_breakers(changes)
    if draft.fits.size < 2 { continue }

    // If an argument no longer varies, it's written out, and its neighbor may again hold several.
    draft = tightened(draft, changes, :keep_operands)
    pool.add_fits(edit draft)
    drafts.push(draft)
  }

  drafts
}

// Returns the draft to offer in place of one whose most common call can't be named.
pub fn without_call(take offered: Draft, name: Str, changes: [Change]) -> Draft {
  proved require offered.is_sound(changes)
  claim result.is_sound(changes)

  offered.fits.retain(fit => call_name(changes[fit.change]) != name)
  offered
}
