// Finds each change's steps, and drops the patterns that the changes can do without.

import ../holes { Span }
import ../pattern { Change }
import ./learn { Learned, learn, rewrites_of, stand_ins }
import ./samples { Samples }
import ./search { Trials, steps_for }
import ./window { Splice }

pub type Plan {
  pub readonly changes: [Change],
  pub readonly effort: Size,
  pub readonly learned: List<Learned>,
  pub readonly steps: List<List<Splice>>,  // For each change. One that's left over has none.
}
  claim @steps.size == @changes.size

pub fn Plan.of(changes: [Change], effort: Size) -> Plan {
  claim result.changes == changes

  var samples = Samples.of(changes, effort)
  by_lines = Plan(changes, samples, effort)

  // A change whose lines don't explain it may make an edit that spans them. Long samples are slow
  // to group, so only those changes are added.
  had = samples.changes.size
  for at, change in changes {
    if by_lines.steps[at].is_empty() and samples.cut_up.has(at) { samples.add(at, change, effort) }
  }

  if samples.changes.size == had { by_lines } else { Plan(changes, samples, effort) }
}

fn Plan.new(changes: [Change], samples: Samples, effort: Size) -> Plan {
  from changes
  claim result.changes == changes and result.steps.size == changes.size

  learned = learn(changes, samples, effort)
  var fitted = Map<Size, Size>()
  for each in learned {
    for change, _ in each.fitted { fitted[change] = each.rewrite.id() }
  }

  rewrites = rewrites_of(learned)
  steps = List.filled_by(changes.size, at => {
    id = fitted.get(at) else return steps_for(changes[at], rewrites, effort) else []
    in_one_step(changes[at], id)
  })

  had = learned.size
  var plan = Plan { changes, effort, learned, steps }
  plan.drop_needless()
  if plan.learned.size < had { plan.retry_leftovers() }
  plan
}

fn in_one_step(change: Change, id: Size) -> List<Splice> {
  [Splice { id, span: Span { start: 0, end: change.before.size }, tokens: change.after }]
}

// Drops a pattern, and looks for other steps for the changes that used it.
pub fn Plan.drop(edit self, at: Size) {
  proved require at < @learned.size
  claim @learned.size == old @learned.size - 1 and @changes == old @changes

  dropped = @learned.remove(at)
  @do_without(Set.of([dropped.rewrite.id()]))
}

// The same for several patterns, with one search for each change.
pub fn Plan.drop_all(edit self, going: [Size]) {
  proved require going.size > 0 and every at in going { at < @learned.size }
  claim @learned.size < old @learned.size and @changes == old @changes

  ids = Set.of(going.map(at => @learned[at].rewrite.id()))
  @learned.retain(each => not ids.has(each.rewrite.id()))
  @do_without(ids)
}

fn Plan.do_without(edit self, ids: Set<Size>) {
  claim @changes == old @changes and @learned.size == old @learned.size

  rewrites = rewrites_of(@learned)
  for at, change in @changes {
    if @steps[at].any(step => ids.has(step.id)) {
      @steps[at] = steps_for(change, rewrites, @effort) else []
    }
  }
}

// Looks for other steps for these changes, with only the patterns that have these ids.
pub fn Plan.retell(edit self, users: Set<Size>, ids: Set<Size>) {
  claim @changes == old @changes and @learned.size == old @learned.size

  rewrites = rewrites_of(@learned).filter(rewrite => ids.has(rewrite.id()))
  for at, change in @changes {
    if users.has(at) { @steps[at] = steps_for(change, rewrites, @effort) else [] }
  }
}

// Effort that went on needless patterns mustn't keep a change from the ones that are listed.
fn Plan.retry_leftovers(edit self) {
  claim @changes == old @changes

  rewrites = rewrites_of(@learned)
  for at, change in @changes {
    if @steps[at].is_empty() { @steps[at] = steps_for(change, rewrites, @effort) else [] }
  }
}

// A change that's left over when one pattern goes no longer needs its others, so this goes round
// until none goes.
fn Plan.drop_needless(edit self) {
  claim @changes == old @changes

  var trials = Trials { effort: @effort }
  loop {
    decreases @learned.size

    had = @learned.size
    for at in reverse 0..had {
      if not @is_needed(@learned[at], edit trials) { @drop(at) }
    }

    if @learned.size == had { return }
  }
}

// Whether there are two changes that the other patterns can't make. If there's just one, it's
// likelier to be a slip than a pattern.
fn Plan.is_needed(self, pattern: Learned, edit trials: Trials) -> Bool {
  others = stand_ins(pattern, @learned)
  id = pattern.rewrite.id()
  has_two(
    @users(id),
    @changes,
    (at, change) => trials.steps_without(id, at, change, others) is none,
  )
}

// Whether two of the users count. It stops at the second, since each test is a search.
pub fn has_two(users: [Size], changes: [Change], counts: fn(Size, Change) -> Bool) -> Bool {
  proved require every at in users { at < changes.size }

  var has_one = false
  for at in users {
    if not counts(at, changes[at]) { continue }
    if has_one { return true }
    has_one = true
  }

  false
}

fn Plan.users(self, id: Size) -> List<Size> {
  claim every change in result { change < @changes.size }

  List.filled_by(@steps.size, at => Size(at)).filter(at => @steps[at].any(step => step.id == id))
}
