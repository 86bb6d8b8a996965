// Examples of asking for a least number of changes for a pattern.
import samechange { condense, tokenize }
import ./outcome { Told, changes_of, told, told_combining }

const lines: List<Text> = ["y = self", "k = len(q)"]

const five: List<(Text, Text)> = [
  ("x = self.a", "x = this.a"),
  ("f(self)", "f(this)"),
  ("return self", "return this"),
  ("n = len(a)", "n = a.size()"),
  ("g(len(b.c), 1)", "g(b.c.size(), 1)"),
]

fn five_and(pairs: [(Text, Text)]) -> List<(Text, Text)> { five + pairs }

test "a pattern with too few changes is left over, and no place is missed for it" {
  expect told(five, lines, combining: each(false, true), least: 3)
    == Told { groups: [[0, 1, 2]], leftovers: [3, 4], missed: ["0: self"] }
}

test "a least of two or less is the same as none" {
  (changes, unchanged) = (changes_of(five), lines.map(line => tokenize(line)))
  combining = each(false, true)
  usual = condense(changes, unchanged, combining: combining)
  expect usual.leftovers.is_empty() and usual.combined.is_empty()
  expect usual.groups.map(group => group.occurrences.map(one => one.change)) == [[3, 4], [0, 1, 2]]
  expect usual.missed.map(miss => (miss.group, miss.source))
    == [(0, :unchanged(1)), (1, :unchanged(0))]

  least = each(2, 1, 0, Int.min_value())
  expect condense(changes, unchanged, combining: combining, least_changes: least) == usual
}

test "everything is left over if no pattern has enough changes" {
  expect told(five, lines, combining: each(false, true), least: each(4, 1_000_000, Int.max_value()))
    == Told { groups: [], leftovers: [0, 1, 2, 3, 4] }
}

test "a slip that's made too seldom is left over" {
  pairs = five[3..] + [
    ("return len(d)", "return d.size()"),
    ("i = len(e) - 1", "i = e.size() - 2"),
    ("h(len(r) - 1)", "h(r.size() - 2)"),
  ]

  expect told(pairs, lines, combining: each(false, true), least: 3)
    == Told { groups: [[0, 1, 2]], leftovers: [3, 4], missed: ["1: len(q)"] }
}

test "a step counts toward its pattern, but only with combining" {
  pairs = five_and([("m = len(self.p)", "m = this.p.size()")])
  expect told(pairs, lines, combining: false, least: 3)
    == Told { groups: [[0, 1, 2]], leftovers: [3, 4, 5], missed: ["0: self"] }
  expect told_combining(pairs, lines, least: 3)
    == Told { groups: [[0, 1, 2], [3, 4]], combined: [(5, 2)], missed: ["1: len(q)", "0: self"] }
}

test "a change counts once, however many steps of a pattern it has" {
  pairs = five[..2] + [("g(self, self)", "g(this, this)")]
  expect told_combining(pairs, lines, least: 3)
    == Told { groups: [[0, 1]], combined: [(2, 2)], missed: ["0: self"] }
  expect told_combining(pairs, lines, least: 4) == Told { groups: [], leftovers: [0, 1, 2] }
}

test "a change that a rare pattern leaves over no longer counts for its other pattern" {
  pairs = five_and([("m = len(self.p)", "m = this.p.size()")])
  expect told_combining(pairs, lines, least: 4)
    == Told { groups: [], leftovers: [0, 1, 2, 3, 4, 5] }
  expect told_combining(pairs + [five[0]], lines, least: 4)
    == Told { groups: [[0, 1, 2, 6]], leftovers: [3, 4, 5], missed: ["0: self"] }
}

test "equal changes count separately" {
  expect told(List.filled(3, five[1]), lines, combining: each(false, true), least: 3)
    == Told { groups: [[0, 1, 2]] }
}

// The long move is picked first, and takes the change that can be read either way.
test "a rare pattern's change joins a remaining pattern that fits it" {
  long = "a b c d e f g h i j"
  pairs: List<(Text, Text)> = [
    ("old new", "new new"),
    ("{long} old v", "{long} v new"),
    ("old x", "new x"),
    ("old y", "new y"),
    ("old z", "new z"),
  ]

  expect told(pairs, combining: false) == Told { groups: [[0, 1], [2, 3, 4]] }
  expect told(pairs, combining: false, least: 3) == Told { groups: [[0, 2, 3, 4]], leftovers: [1] }
}

test "a rare pattern's change doesn't join a pattern that the call rule keeps it out of" {
  pairs = ["a", "b", "c", "g(d)", "g(e)"].map(inner => ("f({inner})", "f(await {inner})"))
  expect told(pairs, combining: false) == Told { groups: [[0, 1, 2], [3, 4]] }
  expect told(pairs, combining: false, least: 3) == Told { groups: [[0, 1, 2]], leftovers: [3, 4] }
}

// Three changes each that rename `self`, and that give `k` an argument.
const renames_and_arguments: List<(Text, Text)> = [
  ("x = self.a", "x = this.a"),
  ("f(self)", "f(this)"),
  ("return self", "return this"),
  ("k(a)", "k(a, ctx)"),
  ("y = k(b)", "y = k(b, ctx)"),
  ("k(c) + 1", "k(c, ctx) + 1"),
]

test "a right change under a rare slip's pattern is told in steps of those that remain" {
  pairs = renames_and_arguments
    + ["pay", "send", "k"].map(name => ("{name}(self.{name}1)", "{name}(this.{name}1, ctx)"))
  expect told_combining(pairs) == Told { groups: [[0, 1, 2], [3, 4, 5], [6, 7, 8]] }
  expect told_combining(pairs, least: 4)
    == Told { groups: [], leftovers: List.filled_by(9, at => at) }
  expect told_combining(pairs + [pairs[0], pairs[3]], least: 4)
    == Told { groups: [[0, 1, 2, 9], [3, 4, 5, 10]], combined: [(8, 2)], leftovers: [6, 7] }
}

test "a swap is still missed in a change whose rename is too rare" {
  pairs = five[..2]
    + [("eq(3, self.d)", "eq(3, this.d)")]
    + ["a", "b", "c", "d"].map(name => { ("eq({name}1, {name}2)", "eq({name}2, {name}1)") })

  expect told_combining(pairs, least: 4)
    == Told { groups: [[3, 4, 5, 6]], leftovers: [0, 1, 2], missed: ["change 2: eq(3, this.d)"] }
}

test "a swap that was made isn't missed when its change is left over, or told anew" {
  swaps = ["a", "b", "c", "d"].map(name => ("eq({name}1, {name}2)", "eq({name}2, {name}1)"))
  expect told_combining(five[3..] + [("eq(3, len(e))", "eq(e.size(), 3)")] + swaps, least: 4)
    == Told { groups: [[3, 4, 5, 6]], leftovers: [0, 1, 2] }

  mixtures = ["pay", "send", "eq"].map(name => {
    ("{name}(self.{name}1, {name}2)", "{name}({name}2, this.{name}1)")
  })

  expect told_combining(mixtures + swaps + five[..3] + [five[0]], least: 4)
    == Told { groups: [[3, 4, 5, 6], [7, 8, 9, 10]], combined: [(2, 2)], leftovers: [0, 1] }
}

test "a pattern is still missed where only a change that's now left over had it apply" {
  mixed = five[3..] + [("h(len(d), self)", "h(d.size(), this)"), ("m(len(e))", "m(e.size(), ctx)")]
  renames =
    ["a", "b", "c", "d", "e"].map(name => ("{name} = self.{name}1", "{name} = this.{name}1"))
  arguments = ["p", "q", "r", "s", "t"].map(name => ("{name}({name}1)", "{name}({name}1, ctx)"))
  summary = told_combining(mixed + renames + arguments, ["y = self", "m(z)", "w(z)"], least: 5)
  expect summary.leftovers == [0, 1, 2, 3]
  expect summary.missed.sorted() == ["0: self", "1: (z)"]
}

test "a mixture goes once the changes that needed it are left over" {
  slips = ["pay", "send"].map(name => {
    ("{name}(self.{name}1)\nlen({name}2)\n", "{name}(this.{name}1, ctx)\n{name}2.size()\n")
  })

  right = ["d", "e", "g"].map(name => ("k(self.{name})", "k(this.{name}, ctx)"))
  pairs = renames_and_arguments + slips + right
  expect told_combining(pairs).groups.has([8, 9, 10])
  expect told_combining(pairs, least: 3) == Told {
    groups: [[0, 1, 2], [3, 4, 5]],
    combined: [(8, 2), (9, 2), (10, 2)],
    leftovers: [6, 7],
  }
}
