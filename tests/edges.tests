// The argument rule: inside brackets, a hole beside the comma reaches the far edge of its argument.
import ./outcome { Told, told }

const swaps: List<(Text, Text)> = [
  ("eq(1, a)", "eq(a, 1)"),
  ("eq(g(x, y), b.c)", "eq(b.c, g(x, y))"),
  ("eq(n, d + 2)", "eq(d + 2, n)"),
]

const longer_swaps: List<(Text, Text)> = [
  ("eq(e, h, msg)", "eq(h, e, msg)"),
  ("eq(i, j.k, why)", "eq(j.k, i, why)"),
]

const comprehensions: List<(Text, Text)> = [
  ("[1 for k, v in d]", "[1 for v, k in d]"),
  ("[x for a, b in e.f()]", "[x for b, a in e.f()]"),
]

const renames: List<(Text, Text)> = [("x = self.a", "x = this.a"), ("f(self)", "f(this)")]

fn pair(take before: Text, take after: Text) -> (Text, Text) { (before, after) }

test "a swap of half an argument is left over, and a forgotten swap is still missed" {
  slip = each(
    pair("eq(paid, total - fee)", "eq(total, paid - fee)"),
    pair("eq(want, rows[0])", "eq(rows, want[0])"),
  )

  expect told(swaps + [slip], ["eq(5, e)", "eq(6, f, msg)"], each(false, true))
    == Told { groups: [[0, 1, 2]], leftovers: [3], missed: ["0: eq(5, e)"] }
}

test "calls with further arguments share the pattern, and the slip among them doesn't" {
  pairs = swaps + longer_swaps + [pair("eq(p, q.r)", "eq(q, p.r)")]
  expect told(pairs, [], each(false, true)) == Told { groups: [[0, 1, 2, 3, 4]], leftovers: [5] }
}

test "the hole ahead of the comma reaches the start of its argument" {
  pairs: List<(Text, Text)> = [
    ("f(1, a, b)", "f(1, b, a)"),
    ("f(2, c, d)", "f(2, d, c)"),
    ("f(3, e, g)", "f(3, g, e)"),
    ("f(4, s.x, y)", "f(4, s.y, x)"),
  ]

  expect told(pairs, [], each(false, true)) == Told { groups: [[0, 1, 2]], leftovers: [3] }
}

test "a wrap of half an argument is left over" {
  pairs: List<(Text, Text)> = [
    ("f(a, b)", "f(a, str(b))"),
    ("f(c, d.e)", "f(c, str(d.e))"),
    ("f(g, h)", "f(g, str(h))"),
    ("f(i, j + 1)", "f(i, str(j) + 1)"),
  ]

  expect told(pairs, [], each(false, true)) == Told { groups: [[0, 1, 2]], leftovers: [3] }
}

test "a hole may stop at a token that its pattern writes out" {
  sizes: List<(Text, Text)> = [
    ("eq(3, a.size())", "has_size(3, a)"),
    ("eq(n, b.c.size())", "has_size(n, b.c)"),
  ]
  expect told(each(sizes, comprehensions), [], each(false, true)) == Told { groups: [[0, 1]] }
}

test "a call that goes on to another line shares the pattern" {
  pairs = swaps + [pair("eq(p, q.r,\n", "eq(q.r, p,\n")]
  expect told(pairs, [], each(false, true)) == Told { groups: [[0, 1, 2, 3]] }
}

test "a swap of half an argument doesn't pass as a step" {
  mixtures: List<(Text, Text)> = [
    ("eq(m, self.t)", "eq(this.t, m)"),
    ("eq(z, self.u)", "eq(this, z.u)"),
  ]
  expect told(swaps + longer_swaps + renames + mixtures)
    == Told { groups: [[0, 1, 2, 3, 4], [5, 6]], combined: [(7, 2)], leftovers: [8] }
}
