// Compares two versions of a file, and prints its patterns, its one-off edits and its missed
// places.
import diff
import io
import samechange { Change, Miss, Summary, change_of, condense, tokenize }

// What goes to `condense`, and the line that each item starts at in the newer file.
data Edits {
  changes: List<Change> = [],
  change_lines: List<Int> = [],
  unchanged: List<List<Text>> = [],
  unchanged_lines: List<Int> = [],
}

fn main() -> u8 {
  [before, after] = Env.args() else {
    Log.line("usage: demo BEFORE AFTER")
    return 2
  }

  edits = edits_between(io.read_text("{before}"), io.read_text("{after}"))
  print_summary(edits)
  0
}

fn edits_between(before: Str, after: Str) -> Edits {
  var edits = Edits {}
  rows = diff.lines(before, after, context: max(before.size, after.size))
  for block in rows.chunks_by(row => row.kind is :removed | :added) {
    if block[0].kind is :removed | :added {
      edits.add_block(
        block.filter(row => row.kind is :removed),
        block.filter(row => row.kind is :added),
      )
      continue
    }

    for row in block {
      edits.unchanged.push(tokenize(text_of([row])))
      edits.unchanged_lines.push(row.new_line)
    }
  }

  edits
}

// Small changes group best, so lines are paired off where there are as many of each.
fn Edits.add_block(edit self, removed: [diff.Row], added: [diff.Row]) {
  if removed.size != added.size { return @add_change(removed, added) }
  for at in 0..added.size { @add_change(removed[at..at + 1], added[at..at + 1]) }
}

fn Edits.add_change(edit self, removed: [diff.Row], added: [diff.Row]) {
  @changes.push(change_of(text_of(removed), text_of(added)))
  @change_lines.push(if added.is_empty() { removed[0].new_line } else { added[0].new_line })
}

fn text_of(rows: [diff.Row]) -> Text { rows.map(row => row.text.utf8_lossy()).join("") }

fn print_summary(edits: Edits) {
  summary = condense(edits.changes, edits.unchanged, combining: true)
  used_at = lines_by_group(summary, edits)
  for number, group in summary.groups {
    lines = Set.of(used_at[number].sorted()).map(line => "{line}")
    Console.print("{used_at[number].size} times: {one_line(group.pattern.text())}")
    Console.print("  at lines {lines.join(", ")}")
    for miss in summary.missed {
      if miss.group == number { Console.print("  missed at {describe(miss, edits)}") }
    }
  }

  for at in summary.leftovers {
    change = edits.changes[at]
    Console.print("once, at line {edits.change_lines[at]}:")
    for line in change.before.join("").lines() { Console.print("  - {line}") }
    for line in change.after.join("").lines() { Console.print("  + {line}") }
  }
}

// Returns the line of each use of each pattern, alone or in a step.
fn lines_by_group(summary: Summary, edits: Edits) -> List<List<Int>> {
  var lines =
    summary.groups.map(group => group.occurrences.map(each => edits.change_lines[each.change]))
  for each in summary.combined {
    var tokens = copy edits.changes[each.change].before
    for step in each.steps {
      lines[step.group].push(edits.change_lines[each.change] + line_breaks(tokens[..step.start]))
      made = summary.groups[step.group].pattern.fill(step.fillings).after
      tokens.replace_range(step.start, step.end, made)
    }
  }

  lines
}

fn line_breaks(tokens: [Text]) -> Int { tokens.count(token => token == "\n") }

fn describe(miss: Miss, edits: Edits) -> Text {
  (first_line, tokens) = match miss.source {
    :unchanged(at) => (edits.unchanged_lines[at], edits.unchanged[at][..])
    :change(at) => (edits.change_lines[at], edits.changes[at].after[..])
  }

  line = first_line + line_breaks(tokens[..miss.start])
  note = if miss.is_cut_short { " (cut short)" } else { "" }
  "line {line}: {one_line(tokens[miss.start..miss.end].join(""))}{note}"
}

fn one_line(text: Str) -> Text { text.replace("\n", "⏎") }
