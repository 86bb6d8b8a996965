// Tells each change by one pattern if it can, and otherwise in steps.

import ../calls { call_name }
import ../draft { Fit }
import ../edges { are_allowed }
import ../fit { Matcher }
import ../pattern { Change, Pattern, fill_side }
import ../placing { Placing }
import ../steps { Step, read_ahead }
import ../summary {
  Placement, Summary, are_rightly_placed, is_true_to, stands_for, summarize, times_used,
}
import ./learn { refit }
import ./plan { Plan }
import ./search { Trials }
import ./trails { Trails, site_of }
import ./wording { Use, uses_in, worded }

// A group's pattern, as it's listed. `learned` is its position in the plan.
data Listed { id: Size, learned: Size, matcher: Matcher }

pub fn combine_changes(changes: [Change], least: Int, effort: Size) -> (Summary, Trails) {
  claim terminates
  claim is_true_to(result.0, changes) and result.1.are_for(result.0.groups)
  claim every group in 0..result.0.groups.size { times_used(result.0, group) >= max(least, 2) }

  var plan = Plan.of(changes, effort)
  loop {
    decreases plan.learned.size

    used = uses_by_change(plan)
    listed = listing(plan, used)
    summary = summary_of(plan, listed, used)

    // A pattern loses the changes that another turns out to fit whole.
    rare = summary.rare_groups(2).first()
      else return without_rare_patterns(summary, plan, listed, max(least, 2))

    // One that has a change left may yet take over another's. There may be hundreds that have none.
    unused = summary.rare_groups(1)
    going: List<Size> = if unused.has(rare) { unused } else { [rare] }
    plan.drop(going.map(group => listed[group].learned))
  }
}

// Takes out the patterns that too few changes use, and doesn't word the others again. A change
// that's then left over no longer counts for its other patterns, so this goes round until none
// goes.
fn without_rare_patterns(
  take summary: Summary,
  take plan: Plan,
  listed: [Listed],
  least: Int,
) -> (Summary, Trails) {
  proved require is_true_to(summary, plan.changes) and lists(summary, listed)
  proved require every each in listed { each.learned < plan.learned.size }
  claim is_true_to(result.0, (old plan).changes) and result.1.are_for(result.0.groups)
  claim every group in 0..result.0.groups.size { times_used(result.0, group) >= least }
  claim if every group in 0..listed.size { times_used(old summary, group) >= least } {
    result.0 == old summary
  }

  earlier = Trails.of(summary, plan.changes)
  var going = summary.rare_groups(least)
  if going.is_empty() { return (summary, earlier) }

  var kept = List.filled_by(listed.size, group => Size(group))  // Positions in `listed`.
  while not going.is_empty() {
    invariant plan.changes == (old plan).changes and plan.learned.size == (old plan).learned.size
    invariant is_true_to(summary, plan.changes) and summary.groups.size == kept.size
    invariant every number, at in kept {
      at < listed.size and summary.groups[number].pattern == listed[at].matcher.pattern
    }

    invariant every group in going { group < kept.size }
    invariant if going.is_empty() {
      every group in 0..kept.size { times_used(summary, group) >= least }
    }

    decreases kept.size

    freed = Set.of(going.flat_map(group => summary.changes_using(group)))
    plan.do_without(going.map(group => listed[kept[group]].id), freed.keys())
    gone = Set.of(going.map(group => kept[group]))
    prove gone.has(kept[going[0]])
    kept.retain(at => not gone.has(at))
    remaining = kept.map(at => listed[at])
    summary = summary_of(plan, remaining, uses_by_change(plan))
    going = summary.rare_groups(least)
    if going.is_empty() and find_needless(summary, plan, remaining) is some(group) {
      going = [group]
    }
  }

  var trails = Trails.of(summary, plan.changes)
  trails.recall(earlier, kept, proof_only(summary.groups))
  (summary, trails)
}

// Returns the least simple pattern whose changes the others can make as they're worded, or all but
// one. The changes that needed it may have been left over.
fn find_needless(summary: Summary, plan: Plan, listed: [Listed]) -> Size? {
  proved require is_true_to(summary, plan.changes) and lists(summary, listed)
  proved require every each in listed { each.learned < plan.learned.size }
  claim if result is some(group) { group < listed.size }

  groups = List.filled_by(listed.size, group => Size(group))
  var trials = Trials { effort: plan.effort }
  for group in groups.sorted_by(each => -listed[each].learned) {
    pattern = plan.learned[listed[group].learned]
    is_needed = plan.is_needed(
      pattern,
      summary.changes_using(group),
      edit trials,
      (change, steps) => {
        steps_of(uses_in(change, steps), change.before, listed, plan.effort) is not none
      },
    )

    if not is_needed { return group }
  }

  none
}

spec fn lists(summary: Summary, listed: [Listed]) -> Bool {
  summary.groups.size == listed.size
    and every number, group in summary.groups { group.pattern == listed[number].matcher.pattern }
}

fn uses_by_change(plan: Plan) -> List<List<Use>> {
  claim result.size == plan.changes.size

  List.filled_by(plan.changes.size, at => uses_in(plan.changes[at], plan.steps[at]))
}

fn summary_of(plan: Plan, listed: [Listed], used: [List<Use>]) -> Summary {
  proved require used.size == plan.changes.size
  proved require every each in listed { each.learned < plan.learned.size }
  claim is_true_to(result, plan.changes) and lists(result, listed)

  changes = plan.changes
  patterns = listed.map(each => each.matcher.pattern)
  var summary = summarize(changes, patterns, placements(plan, listed, patterns))
  summary.combine(changes, List.filled_by(changes.size, at => {
    steps_of(used[at], changes[at].before, listed, plan.effort) else []
  }))

  summary
}

// Returns the patterns in the order that they were picked.
fn listing(plan: Plan, used: [List<Use>]) -> List<Listed> {
  claim every each in result { each.learned < plan.learned.size }

  var listed = List<Listed>()
  for at, learned in plan.learned {
    id = learned.rewrite.id()
    listed.push(Listed { id, learned: at, matcher: worded(learned, used, plan.effort) })
  }

  listed.sorted_by(each => each.id)
}

// Places each change that a pattern fits whole. One that takes a single step stays with its
// pattern.
fn placements(plan: Plan, listed: [Listed], patterns: [Pattern]) -> List<Placement?> {
  proved require patterns.size == listed.size and every group, each in listed {
    each.learned < plan.learned.size and patterns[group] == each.matcher.pattern
  }

  claim are_rightly_placed(plan.changes, patterns, result)

  changes = plan.changes
  var placing = Placing(changes, patterns, plan.effort)
  for at, steps in plan.steps {
    [step] = steps else continue
    group = listed.find_where(each => each.id == step.id) else continue
    Listed { learned, matcher, .. } = listed[group]
    known = plan.learned[learned].fitted.get(at)
    placing.place(at, group, fillings_for(matcher, changes[at], known, plan.effort) else continue)
  }

  for group, each in listed {
    rewrite = plan.learned[each.learned].rewrite
    var draft = placing.fitting(group)
    draft.fits.retain(fit => rewrite.may_add_at(call_name(changes[fit.change])))
    placing.place_all(group, draft)
  }

  placing.into_placements()
}

// A long change may have proposed fillings that no search could find again within its effort.
fn fillings_for(
  matcher: Matcher,
  change: Change,
  known: read List<List<Text>>?,
  effort: Size,
) -> List<List<Text>>? {
  claim if result is some(found) { stands_for(matcher.pattern, found, change) }

  pattern = matcher.pattern
  if known is some(fillings) and pattern.can_fill(fillings) and pattern.fill(fillings) == change {
    return fillings
  }

  Fit { change: 0, spans: try refit(matcher, change, effort) }.fillings([change])
}

// Returns none if a step breaks a rule that its pattern only has as it's listed.
fn steps_of(used: [Use], before: [Text], listed: [Listed], effort: Size) -> List<Step>? {
  var steps = List<Step>(), tokens = List<Text>(), unread = before
  for each in used {
    group = try listed.find_where(other => other.id == each.id)
    matcher = listed[group].matcher
    step = try each.step(group, matcher, effort)

    // An excerpt may lack the bracket that its step is in, or the end of an argument.
    unread = read_ahead(edit tokens, unread, step.end)
    site = try site_of(matcher.pattern, step.fillings, step.start, tokens)
    if not are_allowed(matcher.edges.stops(site.pieces, tokens, unread)) { return none }
    tokens.replace_range(
      site.span.start,
      site.span.end,
      fill_side(matcher.pattern.after, step.fillings),
    )
    steps.push(step)
  }

  steps
}
