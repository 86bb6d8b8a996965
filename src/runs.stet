// Finds the runs of tokens that a change carries over, wherever it moves them.
import diff
import ./holes { Span }
import ./pattern { Change }
import ./tokens { is_separator, is_word, nesting, partners }

// `size` tokens that are the same on both sides, and where they start on each.
pub data Run { before: Size, after: Size, size: Size }

pub fn Run.before_span(self) -> Span { Span { start: @before, end: @before + @size } }
pub fn Run.after_span(self) -> Span { Span { start: @after, end: @after + @size } }

fn Run.cut(self, start: Size, end: Size) -> Run {
  Run { before: @before + start, after: @after + start, size: end - start }
}

// Which of a change's tokens are in a hole already.
pub data Taken { before: List<Bool>, after: List<Bool> }

pub fn Taken.new(change: Change) -> Taken {
  Taken {
    before: List.filled(change.before.size, false),
    after: List.filled(change.after.size, false),
  }
}

// The nth use of a word before is compared with the uses after that are this close to the nth, so
// that a large change with a common word doesn't take quadratic time.
const reach = 8

// Returns runs that don't overlap, taking the longest first. Each would make a natural filling: it
// has a word, its brackets are paired, and it has no separator at its ends and no
// brackets around it.
//
// It leaves alone the tokens that are already taken, and marks the ones that it takes.
pub fn carried_runs(change: Change, edit taken: Taken) -> List<Run> {
  var queue = Heap.of(equal_runs(change), is_better), found = List<Run>()
  while queue.pop(is_better) is some(run) {
    var parts = List<Run>()
    for free in split(run, at => taken.before[run.before + at] or taken.after[run.after + at]) {
      parts.append(natural_parts(free, change.before))
    }

    if parts == [run] {
      taken.before[run.before..run.before + run.size].fill(true)
      taken.after[run.after..run.after + run.size].fill(true)
      found.push(run)
    } else {
      for part_run in parts { queue.push(part_run, is_better) }
    }
  }

  found
}

// Returns the runs that one side has more copies of than the other, longest first. `carried` has
// the tokens that `carried_runs` took, which account for one copy on each side.
pub fn repeated_runs(change: Change, carried: Taken) -> List<Run> {
  var spare_before = Taken { ..Taken(change), before: carried.before }
  var spare_after = Taken { ..Taken(change), after: carried.after }
  runs = carried_runs(change, edit spare_before) + carried_runs(change, edit spare_after)
  runs.sorted_by(rank)
}

// Returns the runs that an ordinary diff leaves alone, in order.
pub fn unmoved_runs(change: Change) -> List<Run> {
  var runs = List<Run>(), is_in_run = false
  for item in diff.items(change.before, change.after) {
    if item is :same(before, after) {
      if not is_in_run { runs.push(Run { before, after, size: 0 }) }
      runs[runs.size - 1].size += 1
    }

    is_in_run = item is :same(_, _)
  }

  runs
}

// Of two runs that are as long, the one that moves less is the likelier.
fn is_better(a: Run, b: Run) -> Bool { rank(a) < rank(b) }

fn rank(run: Run) -> (Int, Int, Int, Int) {
  (-run.size, (run.after - run.before).abs(), run.before, run.after)
}

// Returns the runs of equal tokens around each word that's on both sides. They may overlap.
fn equal_runs(change: Change) -> List<Run> {
  var uses_after = Map<Text, List<Size>>()
  for at, token in change.after {
    if is_word(token) { uses_after.get_or_insert(token, []).push(at) }
  }

  var runs = List<Run>(), uses_before = Map<Text, Int>(), end_by_shift = Map<Int, Size>()
  for before, token in change.before {
    places = uses_after.get(token) else continue
    nth = min(uses_before.get(token) else 0, places.size - 1)
    uses_before.increment(token)
    for after in places[max(nth - reach, 0)..min(nth + reach + 1, places.size)] {
      if end_by_shift.get(after - before) is some(end) and before < end { continue }
      run = run_through(change, before, after)
      end_by_shift[after - before] = run.before + run.size
      runs.push(run)
    }
  }

  runs
}

fn run_through(change: Change, before: Size, after: Size) -> Run {
  back = common_suffix(change.before[..before], change.after[..after])
  forward = common_prefix(change.before[before..], change.after[after..])
  Run { before: before - back, after: after - back, size: back + forward }
}

fn natural_parts(run: Run, before: [Text]) -> List<Run> {
  tokens = run.before_span().of(before)
  paired = partners(tokens, nesting)
  split(run, at => nesting(tokens[at]) != 0 and paired[at] is none)
    .filter_map(balanced => trimmed(balanced, before))
}

fn trimmed(run: Run, before: [Text]) -> Run? {
  tokens = run.before_span().of(before)
  if not tokens.any(token => is_word(token)) { return none }
  paired = partners(tokens, nesting)
  var first = 0, last = tokens.size - 1
  loop {
    decreases last - first

    if is_separator(tokens[first]) {
      first += 1
    } else if is_separator(tokens[last]) {
      last -= 1
    } else if paired[first] == last {
      first += 1
      last -= 1
    } else {
      return run.cut(first, last + 1)
    }
  }
}

// Returns the parts of a run that lie between its gaps.
fn split(run: Run, is_gap: fn(Size) -> Bool) -> List<Run> {
  var parts = List<Run>(), start: Size = 0
  for at in 0..=run.size {
    if at < run.size and not is_gap(at) { continue }
    if at > start { parts.push(run.cut(start, at)) }
    start = at + 1
  }

  parts
}

pub fn common_prefix<T: Equal>(a: [T], b: [T]) -> Size {
  var size: Size = 0
  while size < a.size and size < b.size and a[size] == b[size] { size += 1 }
  size
}

pub fn common_suffix<T: Equal>(a: [T], b: [T]) -> Size {
  var size: Size = 0
  while size < a.size and size < b.size and a[a.size - 1 - size] == b[b.size - 1 - size] {
    size += 1
  }

  size
}
