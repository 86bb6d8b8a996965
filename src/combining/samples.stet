// Cuts changes into the small ones that patterns are learned from.

import ../choose { group_changes }
import ../holes { Span }
import ../pattern { Change }
import ../tokens { is_balanced, nesting, partners }
import ./lines { Excerpt, call_reach, excerpts }
import ./pairs { Pair, edited_lines }
import ./repeated { repeated_edit }

// `owner` is the position of the change that a sample was cut from. If the sample is one of the
// times that an edit is made there, `part_of` is the sample that has them all.
pub data Origin { owner: Size, may_be_half: Bool, part_of: Size? = none }

pub type Samples {
  pub readonly changes: List<Change> = [],
  pub readonly origins: List<Origin> = [],
  pub readonly cut_up: Set<Size> = Set(),  // The changes that were taken a line at a time.

  // Parts that only add punctuation. They show no pattern, and so may not become samples.
  held_back: List<(Change, Origin)> = [],
}
  claim @origins.size == @changes.size
  claim every origin in @origins {
    if origin.part_of is some(whole) { whole < @changes.size }
  }

  claim every part in @held_back {
    if part.1.part_of is some(whole) { whole < @changes.size }
  }

// Takes each edited line by itself, unless it's the only one in its change.
pub fn Samples.of(changes: [Change], effort: Size) -> Samples {
  var samples = Samples {}
  for owner, change in changes {
    edited = edited_lines(change)
    if edited.size <= 1 {
      samples.add(owner, change, effort)
    } else {
      samples.add_lines(owner, change, edited, effort)
    }
  }

  samples.admit_held_back(effort)
  samples
}

// Adds the parts that are grouped with two changes that make their edit just once, since they say
// where else it goes. Any others could outvote the changes that do show a pattern.
fn Samples.admit_held_back(edit self, effort: Size) {
  if @held_back.is_empty() { return }

  once =
    List.filled_by(@changes.size, at => Size(at)).filter(at => @changes[at].only_adds_punctuation())
  trial = @held_back.map(((change, _)) => change) + once.map(at => @changes[at])
  var admitted = Set<Size>()
  for group in group_changes(trial, effort).groups {
    members = group.occurrences.map(each => each.change)
    owners = members.filter_map(at => @origins[try once.get(at - @held_back.size)].owner)
    if Set.of(owners).size >= 2 { admitted.extend(members) }
  }

  for at, (change, origin) in take replace(edit @held_back, []) {
    if not admitted.has(at) { continue }
    @changes.push(change)
    @origins.push(origin)
  }
}

// Two lines with the two ends of a call may each have half of one edit, such as its new name and
// its new argument. So they're also taken together.
fn Samples.add_lines(edit self, owner: Size, change: Change, edited: [Pair], effort: Size) {
  proved require every line in edited { line.is_in(change) }

  @cut_up.add(owner)
  Change { before, after } = change
  paired = partners(before, nesting)
  var last_lines = Set<Pair>()
  for line in edited {
    last = closing_line(line, edited, paired)
    alone = Excerpt(before, line.before, line.after.of(after)).change
    @add(owner, alone, effort, may_be_half: last is not none or last_lines.has(line))
    end = last else continue

    last_lines.add(end)
    together = Change {
      before: copy before[line.before.start..end.before.end],
      after: line.after.of(after) + before[line.before.end..end.before.start] + end.after.of(after),
    }

    @add(owner, together, effort)
  }
}

// Returns the edited line that closes a bracket which this one leaves open.
fn closing_line(line: Pair, edited: [Pair], paired: [Size?]) -> Pair? {
  proved require line.before.start <= line.before.end <= paired.size
  claim if result is some(last) { edited.has(last) and line.before.end <= last.before.start }

  Span { start, end } = line.before
  for partner in paired[start..end] {
    at = partner else continue
    last = edited.get(edited.partition_point(each => each.before.end <= at)) else continue
    if end <= last.before.start <= at < end + call_reach { return last }
  }

  none
}

pub fn Samples.add(
  edit self,
  owner: Size,
  take change: Change,
  effort: Size,
  may_be_half: Bool = false,
) {
  parts = if repeated_edit(change, effort) is some(steps) {
    excerpts(change.before, steps)
  } else {
    []
  }

  origin = Origin { owner, may_be_half: may_be_half or not is_balanced(change.before) }
  whole = @changes.size
  @changes.push(change)
  @origins.push(origin)
  for part in take parts {
    part_origin = Origin { ..origin, part_of: whole }
    if part.change.only_adds_punctuation() {
      @held_back.push((part.change, part_origin))
    } else {
      @changes.push(part.change)
      @origins.push(part_origin)
    }
  }
}
