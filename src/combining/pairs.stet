// Says which of a change's lines became which.

import ../holes { Span }
import ../pattern { Change }
import ../runs { Run, unmoved_runs }
import ../tokens { is_line_break }

// Where a line is on each side. One of the spans is empty if the line was added or deleted.
pub data Pair { before: Span, after: Span }

pub spec fn Pair.is_in(self, change: Change) -> Bool {
  @before.is_in(change.before) and @after.is_in(change.after)
}

pub fn edited_lines(change: Change) -> List<Pair> {
  claim every pair in result { pair.is_in(change) }

  (before, after) = (line_starts(change.before), line_starts(change.after))
  lines = Change { before: joined(change.before, before), after: joined(change.after, after) }
  end = Run { before: lines.before.size, after: lines.after.size, size: 0 }
  by_diff = paired_between(unmoved_runs(lines) + [end], before, after, change)
  if before.size != after.size { return by_diff }

  // A diff is misled where an edit makes one line what the next one was.
  in_order = paired_between([end], before, after, change)
  if in_order == by_diff or edit_size(in_order, change) <= edit_size(by_diff, change) {
    in_order
  } else {
    by_diff
  }
}

spec fn are_starts(starts: [Size], tokens: [Text]) -> Bool {
  starts.size > 0 and every at, start in starts {
    start <= tokens.size and (at == 0 or starts[at - 1] <= start)
  }
}

// Returns where each line starts, and then where the last one ends.
fn line_starts(tokens: [Text]) -> List<Size> {
  claim are_starts(result, tokens)

  var starts: List<Size> = [0]
  for at, token in tokens {
    if is_line_break(token) or at + 1 == tokens.size { starts.push(at + 1) }
  }

  starts
}

fn joined(tokens: [Text], starts: [Size]) -> List<Text> {
  proved require are_starts(starts, tokens)
  claim result.size == starts.size - 1

  List.filled_by(starts.size - 1, line => tokens[starts[line]..starts[line + 1]].join(" "))
}

// Pairs off the lines between runs of equal ones, and returns the pairs that differ.
fn paired_between(equal: [Run], before: [Size], after: [Size], change: Change) -> List<Pair> {
  proved require are_starts(before, change.before) and are_starts(after, change.after)
  proved require every run in equal {
    run.before + run.size < before.size and run.after + run.size < after.size
  }

  claim every pair in result { pair.is_in(change) }

  var pairs = List<Pair>(), was: Size = 0, now: Size = 0
  for run in equal {
    invariant was < before.size and now < after.size and every pair in pairs { pair.is_in(change) }

    while was <= run.before and now <= run.after and was + now < run.before + run.after {
      decreases max(run.before + run.after - was - now, 0)

      (removed, added) = next_pair(before[was..run.before + 1], after[now..run.after + 1], change)
      pairs.push(Pair {
        before: lines_at(before, was, removed),
        after: lines_at(after, now, added),
      })

      was += removed
      now += added
    }

    was = run.before + run.size
    now = run.after + run.size
  }

  pairs.filter(pair => pair.before.of(change.before) != pair.after.of(change.after))
}

// How many spare lines in a row are looked past.
const lookahead = 8

// Given the starts of the lines that are left on each side, returns how many of each make the next
// pair. A side with lines to spare passes over one, if a later one is more like the other side's.
fn next_pair(before: [Size], after: [Size], change: Change) -> (Size, Size) {
  proved require are_starts(before, change.before) and are_starts(after, change.after)
  proved require before.size + after.size > 2
  claim result.0 < min(before.size, 2) and result.1 < min(after.size, 2) and result != (0, 0)

  if before.size == after.size { return (1, 1) }
  if after.size == 1 { return (1, 0) }
  if before.size == 1 { return (0, 1) }

  first = Pair { before: lines_at(before, 0, 1), after: lines_at(after, 0, 1) }
  size = edit_size([first], change)
  for later in 1..=min(before.size - after.size, lookahead) {
    if edit_size([Pair { ..first, before: lines_at(before, later, 1) }], change) < size {
      return (1, 0)
    }
  }

  for later in 1..=min(after.size - before.size, lookahead) {
    if edit_size([Pair { ..first, after: lines_at(after, later, 1) }], change) < size {
      return (0, 1)
    }
  }

  (1, 1)
}

fn lines_at(starts: [Size], first: Size, count: Size) -> Span {
  proved require first + count < starts.size

  Span { start: starts[first], end: starts[first + count] }
}

// How many tokens the lines gain or lose.
fn edit_size(pairs: [Pair], change: Change) -> i128 {
  proved require every pair in pairs { pair.is_in(change) }

  pairs
    .flat_map(
      pair => Change {
        before: pair.before.of(change.before),
        after: pair.after.of(change.after),
      }.tally()
    )
    .sum(((_, count)) => i128(count).abs())
}
