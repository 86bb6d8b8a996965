// Keeps a change with an unpaired bracket from costing the others their checks. The bracket may be
// in a string, or on one line of a long call. A pattern for such a change can't show where its call
// ends, so the others are grouped first.

import ./calls { first_round_bracket }
import ./draft { Draft }
import ./edges { written_stops }
import ./fit { Matcher }
import ./majority { keep_call_rule, with_keyword }
import ./operands { operand_start }
import ./pattern { Change, Pattern, Tally }
import ./pool { Pool }
import ./runs { common_prefix, common_suffix }
import ./tighten { tightened }
import ./tokens { closing_bracket, innermost_open_bracket, is_balanced, is_word, nesting, partners }
import ./widen { wider_forms }

// An edit is `paired` if no unpaired bracket is at it or around it, as in `if (a.size()) {`. The
// other two are as in `log(a.size(),` and `append(a,`.
pub type Pairing = paired | open_further_out | open_at_edit

pub fn Pairing.is_worse_than(self, other: Pairing) -> Bool { Int(self) > Int(other) }

pub fn Pairing.of(change: Change) -> Pairing {
  claim never panics

  Change { before, after } = change
  head = common_prefix(before, after)
  tail = common_suffix(before[head..], after[head..])
  was = pairing(before, head, before.size - tail)
  now = pairing(after, head, after.size - tail)
  if now.is_worse_than(was) { now } else { was }
}

// The edit runs from `head` up to `rest`. This takes in the call that it may only be the name of,
// or be made on.
fn pairing(tokens: [Text], head: Size, rest: Size) -> Pairing {
  proved require head <= rest <= tokens.size

  paired = partners(tokens, nesting)
  lone = List
    .filled_by(tokens.size, at => Size(at))
    .filter(at => nesting(tokens[at]) != 0 and paired[at] is none)
  if lone.is_empty() { return :paired }

  start = operand_start(tokens, head)
  end = (first_round_bracket(tokens, rest) else (rest - 1)) + 1
  if lone.any(at => start <= at < end or (at + 1 == start and nesting(tokens[at]) < 0)) {
    return :open_at_edit
  }

  if lone.all(at => (nesting(tokens[at]) > 0) == (at >= end)) { return :paired }

  // The edit's own pair may be one that a string opens, as in `f(":(", ctx)`.
  own = tokens[start..end].find_where(token => nesting(token) > 0).map(at => start + at)
    else innermost_open_bracket(tokens[..start])
    else return :open_at_edit
  is_call = tokens.get(own - 1) is some(name)
    and is_word(name)
    and paired[own] is some(closing)
    and tokens[closing] == closing_bracket(tokens[own])
  if is_call { :open_further_out } else { :open_at_edit }
}

// The changes are grouped in a round for each pairing. `pairings` has that of each change.
pub data Round { pairing: Pairing, pairings: [Pairing], earlier_edits: Set<Tally> }

pub fn edit_of(pattern: Pattern) -> Tally { pattern.tokens().tally() }

// Returns the changes that belong to later rounds.
pub fn Round.waiting(self) -> Set<Size> {
  all = List.filled_by(@pairings.size, at => Size(at))
  Set.of(all.filter(at => @pairings[at].is_worse_than(@pairing)))
}

// Whether a group rests on one change with an unpaired bracket. Its other changes were left over by
// an earlier round, and may be slips that only a whole pair, or that round's pattern, would show.
pub fn Round.is_doubtful(self, draft: Draft) -> Bool {
  proved require every fit in draft.fits { fit.change < @pairings.size }

  @pairing != :paired
    and draft.fits.count(fit => @pairings[fit.change] != :paired) < 2
    and (not is_balanced(draft.pattern.tokens().before)
      or @earlier_edits.has(edit_of(draft.pattern)))
}

// Adds the changes that are held back, if they have all of a pattern's edit and its name. They can
// then cost it only some of its surroundings. Returns none if there are no such changes.
pub fn with_waiting(draft: Draft, edit pool: Pool, changes: [Change]) -> Draft? {
  proved require draft.is_ready(changes) and pool.changes == changes
  claim pool.has_spent(old pool)
  claim if result is some(found) {
    found.is_ready(changes) and every fit in found.fits { (old pool).has(fit.change) }
  }

  if pool.held_back.is_empty() { return none }

  members = draft.fits.map(fit => fit.change)
  had = Set.of(members)
  for form in take wider_forms(draft.pattern, written_stops(draft.pattern)) {
    var wide = Draft { pattern: (Matcher.of(form) else continue).pattern, fits: [] }
    pool.add_fits(edit wide, tries_all: true)
    if wide.fits.count(fit => had.has(fit.change)) < members.size { continue }

    wide.fits.retain(fit => had.has(fit.change) or pool.held_back.has(fit.change))
    keep_call_rule(edit wide, members, changes)
    if wide.fits.size <= members.size { return none }

    // If most of them would share a word that the members lack, they're better off by themselves.
    tight = tightened(wide, changes, :keep_operands)
    is_one_group = tight.fits.size == wide.fits.size and with_keyword(tight, changes) is none
    return if is_one_group and tight.follows_rules(changes) { tight } else { none }
  }

  none
}
