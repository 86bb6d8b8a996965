// Examples of changes that are told in steps, and of slips that aren't.
import samechange { Step, condense }
import ./outcome { Told, changes_of, patterns, told, told_combining }

// Puts two changes that rename `self` ahead of these.
fn with_rename(pairs: [(Text, Text)]) -> List<(Text, Text)> {
  rename: List<(Text, Text)> = [("x = self.a", "x = this.a"), ("f(self)", "f(this)")]
  rename + pairs
}

test "two substitutions meet in a change, but an extra edit or a broken operand is left over" {
  pairs = with_rename([
    ("n = len(a);", "n = a.size();"),
    ("if (len(b.c) > 1) stop();", "if (b.c.size() > 1) stop();"),
    ("k = len(self.q);", "k = this.q.size();"),
    ("g(len(r[len(s)]), self)", "g(r[s.size()].size(), this)"),
    ("m = len(self.p);", "m = this.p.size() - 1;"),
    ("t = len(self.a + b);", "t = this.a + b.size();"),
  ])

  expect told_combining(pairs)
    == Told { groups: [[0, 1], [2, 3]], combined: [(4, 2), (5, 3)], leftovers: [6, 7] }
  expect told(pairs, combining: false) == Told { groups: [[0, 1], [2, 3]], leftovers: [4, 5, 6, 7] }
}

test "an argument that's added twice, or to the wrong call, is left over" {
  expect told_combining([
    ("f(a)", "f(a, ctx)"),
    ("x = f(b, c)", "x = f(b, c, ctx)"),
    ("return f(d)", "return f(d, ctx)"),
    ("f(f(e))", "f(f(e, ctx), ctx)"),
    ("y = f(g)", "y = f(g, ctx, ctx)"),
    ("f(i) + pay(j)", "f(i, ctx) + pay(j, ctx)"),
  ]) == Told { groups: [[0, 1, 2]], combined: [(3, 2)], leftovers: [4, 5] }
}

test "a step's operand is judged in the whole change" {
  expect told_combining(with_rename([
    ("a.size()", "len(a)"),
    ("b[0].size()", "len(b[0])"),
    ("self.q.size()", "this.len(q)"),
    ("n = self.r.size();", "n = len(this.r);"),
  ])) == Told { groups: [[0, 1], [2, 3]], combined: [(5, 2)], leftovers: [4] }
}

test "a pattern writes out only what its steps share too" {
  pairs: List<(Text, Text)> = [
    ("a = self.b;", "a = this.b;"),
    ("c = self.d;", "c = this.d;"),
    ("f(self.e, self.g)", "f(this.e, this.g)"),
  ]

  expect patterns(pairs[..2], combining: true) == ["«0» = self.«1» → «0» = this.«1»"]
  expect patterns(pairs, combining: true) == ["«0»self.«1» → «0»this.«1»"]

  summary = condense(changes_of(pairs), combining: true)
  expect summary.changes_using(0) == [0, 1, 2]
  expect summary.combined[0].steps == [
    Step { group: 0, start: 2, end: 4, fillings: [[], []] },
    Step { group: 0, start: 7, end: 9, fillings: [[], []] },
  ]
}

test "a change that runs out of effort is left over, and the groups stay" {
  changes = changes_of(with_rename([("self + self", "this + this")]))
  summary = condense(changes, effort: 0, combining: true)
  expect summary.leftovers == [2] and summary.groups == condense(changes).groups
}

test "a word that one step brought in isn't replaced by the next, or missed for it" {
  expect told_combining([
    ("f(red)", "f(green)"),
    ("x = red", "x = green"),
    ("g(green)", "g(blue)"),
    ("y = green;", "y = blue;"),
    ("h(red)", "h(blue)"),
    ("k(red, green)", "k(green, blue)"),
  ]) == Told { groups: [[0, 1], [2, 3]], combined: [(5, 2)], leftovers: [4] }
}

test "one rename gives one pattern, and each place that it missed is listed once" {
  pairs: List<(Text, Text)> = [
    ("a = old + 1", "a = new + 1"),
    ("f(old)", "f(new)"),
    ("g(old, old)", "g(new, new)"),
    ("h(old, 1, old)", "h(new, 1, new)"),
    ("k(old, old, old)", "k(new, old, new)"),
  ]

  expect told_combining(pairs, ["x = old + old"]) == Told {
    groups: [[0, 1]],
    combined: [(2, 2), (3, 2), (4, 2)],
    missed: ["0: old", "0: old", "change 4: old"],
  }
}

test "a swap is missed where it wasn't made, though another pattern edited inside it" {
  pairs = with_rename([
    ("eq(1, a)", "eq(a, 1)"),
    ("eq(g(x, y), b)", "eq(b, g(x, y))"),
    ("eq(2, self.c)", "eq(this.c, 2)"),
    ("eq(3, self.d)", "eq(3, this.d)"),
  ])

  groups: List<List<Size>> = [[0, 1, 5], [2, 3]]
  expect told_combining(pairs, ["eq(5,\n"])
    == Told { groups, combined: [(4, 2)], missed: ["0: eq(5,\n…", "change 5: eq(3, this.d)"] }
  expect told(pairs, ["eq(5,\n"], combining: false)
    == Told { groups, leftovers: [4], missed: ["0: eq(5,\n…"] }
}

test "two patterns may edit one call, and it's missed for the one that didn't" {
  expect told_combining([
    ("get(a)", "get(a, ctx)"),
    ("x = get(b)", "x = get(b, ctx)"),
    ("get(c, ctx)", "await get(c, ctx)"),
    ("y = get(ctx.d, 1, ctx)", "y = await get(ctx.d, 1, ctx)"),
    ("db.get(e)", "await db.get(e, ctx)"),
    ("get(f) + get(g)", "await get(f) + await get(g, ctx)"),
  ])
    == Told {
      groups: [[0, 1], [2, 3]],
      combined: [(4, 2), (5, 3)],
      missed: ["change 0: get(a, ctx)", "change 1: get(b, ctx)", "change 5: get(f)"],
    }
}

test "a pattern that names nothing is missed at the names that its steps were seen with" {
  pairs = with_rename([
    ("p(a)", "p(a, ctx)"),
    ("x = g(b) + 1", "x = g(b, ctx) + 1"),
    ("h(self)", "h(this, ctx)"),
  ])

  expect told_combining(pairs, ["h(c)", "k(d)"]).missed == ["0: (c)"]
}

test "a line shows a pattern, but it takes lines of two changes" {
  first: (Text, Text) = ("a = self.b\nc = len(d)\nf(self)\n", "a = this.b\nc = d.size()\nf(this)\n")
  second: (Text, Text) = ("g(len(e))\nstop()\nreturn self", "g(e.size())\nstop()\nreturn this")
  expect told_combining([first, second]) == Told { groups: [[], []], combined: [(0, 3), (1, 2)] }
  expect told_combining([first]) == Told { groups: [], leftovers: [0] }
}

test "a pattern that only leftovers show isn't listed" {
  expect told_combining([
    ("self.a\nb = 1\n", "this.a\nb = 2\n"),
    ("self.c\nd = 3\n", "this.c\nd = 4\n"),
  ]) == Told { groups: [], leftovers: [0, 1] }
}

test "a step may add or delete a line" {
  pairs: List<(Text, Text)> = [
    ("debug()\na = self.b\n", "a = this.b\n"),
    ("f(self)\ndebug()\ng()\ndebug()\n", "f(this)\ng()\n"),
  ]

  expect told_combining(each(pairs, pairs.map(((before, after)) => (after, before))))
    == Told { groups: [[], []], combined: [(0, 2), (1, 3)] }
}

test "an edit that spans lines is still one pattern" {
  expect told_combining(with_rename([
    ("len(\nf(a))", "size(f(a)\n)"),
    ("len(\nb)", "size(b\n)"),
    ("x = 1\nlen(\nself)", "x = 1\nsize(this\n)"),
  ])) == Told { groups: [[0, 1], [2, 3]], combined: [(4, 2)] }
}

test "a line that adds an argument shows the call that began on an earlier one" {
  pairs = ["f(a", "f(b", "pay(c"].map(call => {
    ("self.n = 0\n{call},\n  1)\n", "this.n = 0\n{call},\n  1, ctx)\n")
  })

  expect told_combining(pairs)
    == Told { groups: [[], []], combined: [(0, 2), (1, 2)], leftovers: [2] }
}

test "a pattern is found though no change makes it just once, but not from one change" {
  pairs: List<(Text, Text)> = [
    ("g(old, old)", "g(new, new)"),
    ("h(old) + old * old", "h(new) + new * new"),
  ]
  expect told_combining(pairs) == Told { groups: [[]], combined: [(0, 2), (1, 3)] }
  expect told_combining(pairs[1..]) == Told { groups: [], leftovers: [0] }
}

test "a call's new name and its new argument stay one pattern" {
  expect told_combining([
    ("old(a)", "new(a, ctx)"),
    ("x = old(b)", "x = new(b, ctx)"),
    ("return old(c)", "return new(c, ctx)"),
    ("y = old(d)", "y = new(d)"),
  ]) == Told { groups: [[0, 1, 2]], leftovers: [3] }
}

test "an edit to the wrong call doesn't become a pattern by standing beside right ones" {
  expect told_combining([
    ("f(a)", "f(a, ctx)"),
    ("x = f(b)", "x = f(b, ctx)"),
    ("f(i) + pay(j)", "f(i, ctx) + pay(j, ctx)"),
    ("pay(k) - f(f(m))", "pay(k, ctx) - f(f(m, ctx), ctx)"),
  ]) == Told { groups: [[0, 1]], leftovers: [2, 3] }
}

test "the braces around a block may be added in two steps" {
  pairs = ["a", "b"].map(name => ("if {name}\n  {name}++\n", "if {name} \{\n  {name}++\n}\n"))
  expect told_combining(pairs) == Told { groups: [[], []], combined: [(0, 2), (1, 2)] }
}

test "an argument that's dropped twice from one call is left over" {
  expect told_combining([
    ("f(a, ctx)", "f(a)"),
    ("x = f(b, ctx)", "x = f(b)"),
    ("f(c, ctx, ctx)", "f(c)"),
    ("f(f(d, ctx), ctx)", "f(f(d))"),
  ]) == Told { groups: [[0, 1]], combined: [(3, 2)], leftovers: [2] }
}

test "a new name and a new argument stay one pattern though they're on different lines" {
  expect told_combining([
    ("old(a,\n  b)\n", "new(a,\n  b, ctx)\n"),
    ("x = old(\n  c,\n  d)\n", "x = new(\n  c,\n  d, ctx)\n"),
    ("old(e)\n", "new(e)\n"),
  ]) == Told { groups: [[0, 1]], leftovers: [2] }
}

test "the example in README.md" {
  summary = condense(
    changes_of(with_rename([
      ("n = len(a)", "n = a.size()"),
      ("g(len(b.c), 1)", "g(b.c.size(), 1)"),
      ("k = len(self.q)", "k = this.q.size()"),
      ("m = len(self.p)", "m = this.p.size() - 1"),
    ])),
    combining: true,
  )

  expect summary.groups.map(group => group.pattern.text())
    == ["«0»len(«1»)«2» → «0»«1».size()«2»", "«0»self«1» → «0»this«1»"]
  expect summary.changes_using(0) == [2, 3, 4] and summary.changes_using(1) == [0, 1, 4]
  expect summary.leftovers == [5]
}

test "a slip that only a mixture's pattern fits doesn't keep that pattern listed" {
  expect told_combining(with_rename([
    ("k(a)", "k(a, ctx)"),
    ("y = k(b)", "y = k(b, ctx)"),
    ("k(self.a)", "k(this.a, ctx)"),
    ("k(self.b)", "k(this.b, ctx)"),
    ("pay(self.c)", "pay(this.c, ctx)"),
  ])) == Told { groups: [[0, 1], [2, 3]], combined: [(4, 2), (5, 2)], leftovers: [6] }
}

test "stray swaps don't take the name off the ones that were meant" {
  names = ["eq", "eq", "eq", "pay", "send"]
  pairs = List.filled_by(5, at => ("{names[at]}({at}, v{at})", "{names[at]}(v{at}, {at})"))
  expect told_combining(pairs) == Told { groups: [[0, 1, 2], [3, 4]] }
}

test "a line that's added twice in a row is left over" {
  expect told_combining([
    ("a\n", "a\nend\n"),
    ("b\n", "b\nend\n"),
    ("c\n", "c\nend\nend\n"),
  ]).leftovers == [2]
}
