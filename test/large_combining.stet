// Combines large and awkward inputs, checks each answer, and prints how long it took.
import random
import samechange { Change, Miss, change_of }
import ./timed { Options, TooSlow, run }

const combined = Options { combining: true }

fn main() {
  hunks()
  five_substitutions(1)
  five_substitutions(100)
  whole_files_in_steps()
  nested_steps()
  many_arguments()
  whole_files_of_swaps()
  quotes()
}

fn joined(lines: [(Text, Text)]) -> Change {
  change_of(lines.map(line => line.0 + "\n").join(""), lines.map(line => line.1 + "\n").join(""))
}

// Line 0 was forgotten, and line 103 has a one-off edit.
fn hunks() {
  lines = List.filled_by<(Text, Text)>(20_000, n => match n % 4 {
    0 => ("a{n} = self.b{n}", "a{n} = {if n == 0 { "self" } else { "this" }}.b{n}")
    1 => ("c{n} = len(d{n})", "c{n} = d{n}.size()")
    2 => ("f(len(self.e{n}), self)", "f(this.e{n}.size(), this)")
    else => ("g({n})", "g({if n == 103 { 0 } else { n }})")
  })

  input = "200 changes of 100 lines"
  time = run(input, lines.chunks(100).map(joined), combined, summary => {
    summary.groups.size == 2
      and summary.leftovers == [1]
      and summary.combined.map(each => each.steps.size) == [Size(124)] + List.filled(198, Size(125))
      and summary.missed is [Miss { source: :change(0), start: 4, end: 5, .. }]
  })

  if time >= 10s { fail TooSlow { input } }
}

const substitutions: List<(Text, Text)> = [
  ("self.at(@)", "this.at(@)"),
  ("len(@)", "@.size()"),
  ("put(@)", "put(@, ctx)"),
  ("eq(#, @)", "eq(@, #)"),
  ("old(@)", "new(@, db)"),
]

// Each line makes up to three of the substitutions, one inside another. One line in 200 has an
// extra edit.
fn five_substitutions(lines_each: Size) {
  var rng = random.new(6)
  lines = List.filled_by(30_000, n => {
    var before = "v{n}", after = "v{n}"
    for (was, now) in rng.sample(substitutions, 1 + rng.below(3)) {
      before = was.replace("#", "{n}").replace("@", before)
      after = now.replace("#", "{n}").replace("@", after)
    }

    ("x{n} = {before};", "x{if n % 200 == 99 { n - 1 } else { n }} = {after};")
  })

  run(
    "30,000 lines, {lines_each} to a change",
    lines.chunks(lines_each).map(joined),
    combined,
    summary => { summary.groups.size == 5 and summary.leftovers.size == 150 },
  )
}

// The last file has a broken operand on its last line.
fn whole_files_in_steps() {
  lines = List.filled_by<(Text, Text)>(15_000, n => match n % 3 {
    0 => ("a{n} = self.b{n}", "a{n} = this.b{n}")
    1 => ("c{n} = len(d{n})", "c{n} = d{n}.size()")
    else => if n < 14_999 {
      ("len(self.e{n})", "this.e{n}.size()")
    } else {
      ("len(a + b)", "a + b.size()")
    }
  })

  run("3 changes of 5,000 lines", lines.chunks(5_000).map(joined), combined, summary => {
    summary.groups.size == 2 and summary.combined.size == 2 and summary.leftovers == [2]
  })
}

// The fillings of the deepest would be too large to list, and it runs out of effort.
fn nested_steps() {
  changes = [1, 1, 20, 10_000].map(depth => {
    change_of(
      "f(".repeat(depth) + "a" + ")".repeat(depth),
      "f(".repeat(depth) + "a" + ", ctx)".repeat(depth),
    )
  })

  run("steps 10,000 deep", changes, combined, summary => {
    summary.combined.map(each => each.steps.size) == [20] and summary.leftovers == [3]
  })
}

fn many_arguments() {
  changes = ["x", "y"].map(name => {
    rest = List.filled_by(10_000, n => "{name}{n}").join(", ")
    change_of("f({name}, {rest})", "g({rest}, {name})")
  })

  run("calls of 10,000 arguments", changes, combined, summary => {
    summary.groups.map(group => group.occurrences.size) == [2]
  })
}

// The last file swaps half an argument on its last line.
fn whole_files_of_swaps() {
  lines = List.filled_by<(Text, Text)>(3_000, n => {
    rest = if n == 2_999 { ".c" } else if n % 2 == 0 { ", why" } else { "" }
    ("eq(a{n}, b{n} + {n}{rest})", "eq(b{n} + {n}, a{n}{rest})")
  })

  run("3 changes of 1,000 swaps", lines.chunks(1_000).map(joined), combined, summary => {
    summary.groups.size == 1 and summary.combined.size == 2 and summary.leftovers == [2]
  })
}

// Every other line has two variables, and the first lacks a quote.
fn quotes() {
  changes = List.filled_by(30_000, n => {
    after = if n == 0 { `cat "$v` } else { "c{n}" + " \"$v{n}\"".repeat(1 + n % 2) }
    change_of(after.replace(`"`, ""), after)
  })

  run("30,000 lines of quoting", changes, combined, summary => {
    summary.groups.size == 1 and summary.combined.size == 15_000 and summary.leftovers == [0]
  })
}
