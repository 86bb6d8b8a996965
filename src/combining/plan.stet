// Finds each change's steps, and drops the patterns that the changes can do without.

import ../holes { Span }
import ../pattern { Change }
import ./learn { Learned, learn, rewrites_of, stand_ins }
import ./samples { Samples }
import ./search { Trials, steps_for }
import ./window { Splice }

pub type Plan {
  pub readonly changes: [Change],
  pub readonly effort: Size,
  pub readonly learned: List<Learned>,
  pub readonly steps: List<List<Splice>>,  // For each change. One that's left over has none.

  // The ids of the patterns that no step may use, though they keep their positions in `learned`.
  set_aside: Set<Size> = Set(),
}
  claim @steps.size == @changes.size

pub fn Plan.of(changes: [Change], effort: Size) -> Plan {
  claim result.changes == changes

  var samples = Samples.of(changes, effort)
  by_lines = Plan(changes, samples, effort)

  // A change whose lines don't explain it may make an edit that spans them. Long samples are slow
  // to group, so only those changes are added.
  had = samples.changes.size
  for at, change in changes {
    if by_lines.steps[at].is_empty() and samples.cut_up.has(at) { samples.add(at, change, effort) }
  }

  if samples.changes.size == had { by_lines } else { Plan(changes, samples, effort) }
}

fn Plan.new(changes: [Change], samples: Samples, effort: Size) -> Plan {
  from changes
  claim result.changes == changes and result.steps.size == changes.size

  learned = learn(changes, samples, effort)
  var fitted = Map<Size, Size>()
  for each in learned {
    for change, _ in each.fitted { fitted[change] = each.rewrite.id() }
  }

  rewrites = rewrites_of(learned)
  steps = List.filled_by(changes.size, at => {
    id = fitted.get(at) else return steps_for(changes[at], rewrites, effort) else []
    in_one_step(changes[at], id)
  })

  had = learned.size
  var plan = Plan { changes, effort, learned, steps }
  plan.drop_needless()

  // Effort that went on needless patterns mustn't keep a change from the ones that are listed.
  if plan.learned.size < had { plan.retell(plan.changes_where(found => found.is_empty())) }
  plan
}

fn in_one_step(change: Change, id: Size) -> List<Splice> {
  [Splice { id, span: Span { start: 0, end: change.before.size }, tokens: change.after }]
}

// Drops the patterns at these positions, and looks for other steps for the changes that used them.
pub fn Plan.drop(edit self, going: [Size]) {
  proved require going.size > 0 and every at in going { at < @learned.size }
  claim @learned.size < old @learned.size and @changes == old @changes
  claim if going.size == 1 { @learned.size == old @learned.size - 1 }

  var ids = Set<Size>()
  for at, pattern in take @learned.take() {
    invariant @learned.size <= at - Int(going[0] < at)
    invariant if going.size == 1 { @learned.size == at - Int(going[0] < at) }

    if going.has(at) { ids.add(pattern.rewrite.id()) } else { @learned.push(pattern) }
  }

  @retell(@changes_where(steps => steps.any(step => ids.has(step.id))))
}

// Stops using the patterns with these ids, once they've been listed. `users` are their changes in
// that listing, which may have a change under another pattern than its steps here do.
pub fn Plan.do_without(edit self, ids: [Size], users: [Size]) {
  proved require every at in users { at < @changes.size }
  claim @changes == old @changes and @learned.size == old @learned.size

  @set_aside.extend(ids)
  @retell(users)
}

// Looks for new steps for these changes.
fn Plan.retell(edit self, chosen: [Size]) {
  proved require every at in chosen { at < @changes.size }
  claim @changes == old @changes and @learned.size == old @learned.size

  rewrites = rewrites_of(@learned).filter(rewrite => not @set_aside.has(rewrite.id()))
  for at in chosen {
    @steps[at] = steps_for(@changes[at], rewrites, @effort) else []
  }
}

fn Plan.changes_where(self, has_steps: pure fn([Splice]) -> Bool) -> List<Size> {
  claim every at in result { at < @changes.size }

  List.filled_by(@steps.size, at => Size(at)).filter(at => has_steps(@steps[at]))
}

// A change that's left over when one pattern goes no longer needs its others, so this goes round
// until none goes.
fn Plan.drop_needless(edit self) {
  claim @changes == old @changes

  var trials = Trials { effort: @effort }
  loop {
    decreases @learned.size

    had = @learned.size
    for at in reverse 0..had {
      id = @learned[at].rewrite.id()
      users = @changes_where(steps => steps.any(step => step.id == id))
      if not @is_needed(@learned[at], users, edit trials, (_, _) => true) { @drop([at]) }
    }

    if @learned.size == had { return }
  }
}

// Whether two of a pattern's users can't be made by the other patterns, in steps that `will_do`. If
// there's just one, it's likelier to be a slip than a pattern.
pub fn Plan.is_needed(
  self,
  pattern: Learned,
  users: [Size],
  edit trials: Trials,
  will_do: fn(Change, [Splice]) -> Bool,
) -> Bool {
  proved require every at in users { at < @changes.size }

  others = stand_ins(pattern, @learned).filter(other => not @set_aside.has(other.id()))
  var has_one = false
  for at in users {
    found = trials.steps_without(pattern.rewrite.id(), at, @changes[at], others)
    if found is some(steps) and will_do(@changes[at], steps) { continue }

    // It stops at the second, since each test is a search.
    if has_one { return true }
    has_one = true
  }

  false
}
