// Finds the runs of tokens that a change carries over, wherever it moves them.

part proofs/runs

import diff
import ./holes { Span }
import ./pattern { Change }
import ./tokens { is_separator, is_word, nesting, partners, word_is_no_mark }

// `size` tokens that are the same on both sides, and where they start on each.
pub data Run { before: Size, after: Size, size: Size }
  where before + size <= 1 << 56 and after + size <= 1 << 56

pub fn Run.is_in(self, change: Change) -> Bool {
  @size > 0
    and @before + @size <= change.before.size
    and @after + @size <= change.after.size
    and change.before[@before..@before + @size] == change.after[@after..@after + @size]
}

spec fn Run.is_part_of(self, whole: Run) -> Bool {
  @size > 0
    and whole.before <= @before
    and @before + @size <= whole.before + whole.size
    and @after - @before == whole.after - whole.before
}

spec fn are_parts_of(parts: [Run], whole: Run) -> Bool {
  (every run in parts { run.is_part_of(whole) }) and parts.sum(run => run.size) <= whole.size
}

pub fn Run.before_span(self) -> Span { Span { start: @before, end: @before + @size } }

pub fn Run.after_span(self) -> Span { Span { start: @after, end: @after + @size } }

fn Run.cut(self, start: Size, end: Size) -> Run {
  proved require start < end <= @size

  Run { before: @before + start, after: @after + start, size: end - start }
}

// Which of a change's tokens are in a hole already.
pub data Taken { before: List<Bool>, after: List<Bool> }

pub fn Taken.is_for(self, change: Change) -> Bool {
  @before.size == change.before.size and @after.size == change.after.size
}

pub fn Taken.new(change: Change) -> Taken {
  Taken {
    before: List.filled(change.before.size, false),
    after: List.filled(change.after.size, false),
  }
}

pub fn mark(edit is_taken: List<Bool>, span: Span) {
  require span.start <= span.end <= is_taken.size
  claim is_taken.size == old is_taken.size
  claim every at in 0..is_taken.size {
    is_taken[at] == ((old is_taken)[at] or span.start <= at < span.end)
  }

  is_taken[span.start..span.end].fill(true)
}

// The span has tokens, and they're all taken, or all free.
pub spec fn is_all(is_taken: [Bool], span: Span, wanted: Bool) -> Bool {
  span.start < span.end <= is_taken.size
    and every at in span.start..span.end { is_taken[at] == wanted }
}

pub spec fn Taken.is_all(self, run: Run, wanted: Bool) -> Bool {
  is_all(@before, run.before_span(), wanted) and is_all(@after, run.after_span(), wanted)
}

pub spec fn Run.is_apart_from(self, other: Run) -> Bool {
  @before_span().is_apart_from(other.before_span())
    and @after_span().is_apart_from(other.after_span())
}

pub spec fn are_separate_runs(runs: [Run], change: Change) -> Bool {
  every at, run in runs {
    run.is_in(change) and every earlier in 0..at { runs[earlier].is_apart_from(run) }
  }
}

// The nth use of a word before is compared with the uses after that are this close to the nth, so
// that a large change with a common word doesn't take quadratic time.
const reach = 8

// Returns runs that don't overlap, taking the longest first. Each would make a natural filling: it
// has a word, its brackets are paired, and it has no separator at its ends and no
// brackets around it.
//
// It leaves alone the tokens that are already taken, and marks the ones that it takes.
pub fn carried_runs(change: Change, edit taken: Taken) -> List<Run> {
  require taken.is_for(change)
  claim never panics
  claim terminates
  claim taken.is_for(change) and are_separate_runs(result, change)
  claim every run in result { (old taken).is_all(run, false) }

  var queue = Heap.of(equal_runs(change), is_better), found = List<Run>()
  while queue.pop(is_better) is some(run) {
    invariant taken.is_for(change) and are_separate_runs(found, change)
    invariant every each in found { (old taken).is_all(each, false) and taken.is_all(each, true) }
    invariant every at, was_taken in old taken.before { taken.before[at] or not was_taken }
    invariant every at, was_taken in old taken.after { taken.after[at] or not was_taken }
    invariant every each in queue.items() { each.is_in(change) }
    decreases turns(queue.items())

    prove run.is_in(change)
    free_runs = split(run, at => taken.before[run.before + at] or taken.after[run.after + at])
    prove every free in free_runs { taken.is_all(free, false) } by { free_part(free, run, taken) }
    var parts = List<Run>()
    for at, free in free_runs {
      invariant every each in parts { each.is_part_of(run) and taken.is_all(each, false) }
      invariant parts.sum(each => each.size) <= free_runs[..at].sum(each => each.size)

      parts.append(natural_parts(free, change.before))
    }

    if parts == [run] {
      prove taken.is_all(parts[0], false)
      prove every each in found { each.is_apart_from(run) } by {
        taken_is_apart_from_free(taken.before, each.before_span(), run.before_span())
        taken_is_apart_from_free(taken.after, each.after_span(), run.after_span())
      }

      mark(edit taken.before, run.before_span())
      mark(edit taken.after, run.after_span())
      found.push(run)
    } else {
      proof parts_take_fewer_turns(parts, run)
      spec others = turns(queue.items())
      for at, part_run in parts {
        invariant every each in queue.items() { each.is_in(change) }
        invariant turns(queue.items()) == others + turns(parts[..at])

        queue.push(part_run, is_better)
      }
    }
  }

  found
}

// Returns the runs that one side has more copies of than the other, longest first. `carried` has
// the tokens that `carried_runs` took, which account for one copy on each side.
pub fn repeated_runs(change: Change, carried: Taken) -> List<Run> {
  require carried.is_for(change)
  claim every run in result { run.is_in(change) }

  var spare_before = Taken { ..Taken(change), before: carried.before }
  var spare_after = Taken { ..Taken(change), after: carried.after }
  runs = carried_runs(change, edit spare_before) + carried_runs(change, edit spare_after)
  runs.sorted_by(rank)
}

// Returns the runs that an ordinary diff leaves alone, in order.
pub fn unmoved_runs(change: Change) -> List<Run> {
  claim are_separate_runs(result, change)
  claim every at in 1..result.size { result[at].comes_after(result[at - 1]) }

  var runs = List<Run>()
  for items in diff.items(change.before, change.after).chunks_by(item => item is :same(_, _)) {
    invariant every at, each in runs {
      each.is_in(change) and every earlier in 0..at { each.comes_after(runs[earlier]) }
    }

    some(:same(before, after)) = items.first() else continue
    if before > change.before.size or after > change.after.size { diff_is_wrong() }
    run = Run { before, after, size: items.size }
    if not run.is_in(change) or (runs.last() is some(last) and not run.comes_after(last)) {
      diff_is_wrong()
    }

    runs.push(run)
  }

  runs
}

pub fn Run.comes_after(self, other: Run) -> Bool {
  other.before + other.size <= @before and other.after + other.size <= @after
}

// `diff.items` has no claims, so what the proofs need of its answer has to be checked.
pub fn diff_is_wrong() -> never { panic("diff.items matched tokens wrongly") }

// Of two runs that are as long, the one that moves less is the likelier.
fn is_better(a: Run, b: Run) -> Bool { rank(a) < rank(b) }

fn rank(run: Run) -> (Int, Int, Int, Int) {
  (-run.size, (run.after - run.before).abs(), run.before, run.after)
}

// Returns the runs of equal tokens around each word that's on both sides. They may overlap.
fn equal_runs(change: Change) -> List<Run> {
  claim every run in result { run.is_in(change) }

  var uses_after = Map<Text, List<Size>>()
  for at, token in change.after {
    invariant every word, places in uses_after { are_uses(places, word, change.after) }

    if is_word(token) { uses_after.get_or_insert(token, []).push(at) }
  }

  var runs = List<Run>(), uses_before = Map<Text, Int>(), end_by_shift = Map<Int, Size>()
  for before, token in change.before {
    invariant every each in runs { each.is_in(change) }
    invariant every _, count in uses_before { 0 <= count <= before }

    places = uses_after.get(token) else continue
    nth = min(uses_before.get(token) else 0, places.size - 1)
    uses_before.increment(token)
    for after in places[max(nth - reach, 0)..min(nth + reach + 1, places.size)] {
      invariant every each in runs { each.is_in(change) }

      if end_by_shift.get(after - before) is some(end) and before < end { continue }
      run = run_through(change, before, after)
      end_by_shift[after - before] = run.before + run.size
      runs.push(run)
    }
  }

  runs
}

spec fn are_uses(places: [Size], word: Text, tokens: [Text]) -> Bool {
  places.size > 0 and every at in places { tokens.get(at) == word }
}

fn run_through(change: Change, before: Size, after: Size) -> Run {
  proved require before < change.before.size and change.after.get(after) == change.before[before]
  claim result.is_in(change)

  back = common_suffix(change.before[..before], change.after[..after])
  forward = common_prefix(change.before[before..], change.after[after..])
  Run { before: before - back, after: after - back, size: back + forward }
}

fn natural_parts(run: Run, before: [Text]) -> List<Run> {
  proved require run.before + run.size <= before.size
  claim are_parts_of(result, run)

  tokens = run.before_span().of(before)
  paired = partners(tokens, nesting)
  balanced = split(run, at => nesting(tokens[at]) != 0 and paired[at] is none)
  var parts = List<Run>()
  for at, each in balanced {
    invariant parts.sum(kept => kept.size) <= balanced[..at].sum(kept => kept.size)

    if trimmed(each, before) is some(rest) { parts.push(rest) }
  }

  parts
}

fn trimmed(run: Run, before: [Text]) -> Run? {
  proved require run.before + run.size <= before.size
  claim if result is some(rest) { rest.is_part_of(run) }

  tokens = run.before_span().of(before)
  if not tokens.any(token => is_word(token)) { return none }
  paired = partners(tokens, nesting)
  spec word = tokens.find_where(token => is_word(token)) else 0
  proof word_is_no_mark(tokens[word])  // So trimming stops there at the latest.
  var first = 0, last = tokens.size - 1
  loop {
    invariant 0 <= first <= word <= last < tokens.size
    decreases last - first

    if is_separator(tokens[first]) {
      first += 1
    } else if is_separator(tokens[last]) {
      last -= 1
    } else if paired[first] == last {
      first += 1
      last -= 1
    } else {
      return run.cut(first, last + 1)
    }
  }
}

// Returns the parts of a run that lie between its gaps.
inline fn split(run: Run, is_gap: pure fn(Size) -> Bool) -> List<Run> {
  claim every each in result {
    every offset in each.before - run.before..each.before - run.before + each.size {
      not is_gap(offset)
    }
  }

  claim are_parts_of(result, run)

  var parts = List<Run>(), start: Size = 0
  for at in 0..=run.size {
    invariant every offset in start..at { not is_gap(offset) }
    invariant every each in parts {
      every offset in each.before - run.before..each.before - run.before + each.size {
        not is_gap(offset)
      }
    }

    invariant start <= at and parts.sum(each => each.size) <= min(start, run.size)
    invariant every each in parts { each.is_part_of(run) }

    if at < run.size and not is_gap(at) { continue }
    if at > start { parts.push(run.cut(start, at)) }
    start = at + 1
  }

  parts
}

pub fn common_prefix<T: Equal>(a: [T], b: [T]) -> Size {
  claim result <= min(a.size, b.size) and a[..result] == b[..result]
  claim result == min(a.size, b.size) or a[result] != b[result]

  var size: Size = 0
  while size < a.size and size < b.size and a[size] == b[size] { size += 1 }
  size
}

pub fn common_suffix<T: Equal>(a: [T], b: [T]) -> Size {
  claim result <= min(a.size, b.size) and a[a.size - result..] == b[b.size - result..]

  var size: Size = 0
  while size < a.size and size < b.size and a[a.size - 1 - size] == b[b.size - 1 - size] {
    size += 1
  }

  size
}
