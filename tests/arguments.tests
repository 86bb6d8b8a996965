// The argument rule: two holes with only a comma and blanks between them hold one argument each.
import samechange { Source }
import ./outcome { Blanks, groups, missed_sources }

test "an assertion that compares the wrong arguments is left over" {
  pairs: List<(Text, Text)> = [
    ("self.assertEqual(total, 5)", "assert total == 5"),
    ("self.assertEqual(f(a, b), c)", "assert f(a, b) == c"),
    ("self.assertEqual(paid, 9, msg)", "assert paid, 9 == msg"),
  ]

  expect groups(pairs, each(Blanks.all)) == [[0, 1]]
}

test "a call with three arguments neither joins a swap of two, nor is missed by it" {
  pairs: List<(Text, Text)> = [
    ("eq(1, a)", "eq(a, 1)"),
    ("eq(g(x, y), b)", "eq(b, g(x, y))"),
    ("eq(msg, 3, c)", "eq(c, msg, 3)"),
    ("eq(msg, 4, d)", "eq(4, d, msg)"),
  ]

  blanks = each(Blanks.all)
  expect groups(pairs, blanks) == [[0, 1]]
  expect missed_sources(pairs, ["eq(5, e)", "eq(msg, 6, f)"], blanks) == [Source.unchanged(0)]
}

test "calls with more arguments, changed alike, get a pattern of their own" {
  pairs: List<(Text, Text)> = [
    ("f(a, b)", "f(a, ctx, b)"),
    ("f(c, d)", "f(c, ctx, d)"),
    ("f(e, g, h)", "f(e, ctx, g, h)"),
    ("f(i, j, k)", "f(i, ctx, j, k)"),
    ("f(l, m, n)", "f(l, m, ctx, n)"),
  ]

  expect groups(pairs, each(Blanks.all)) == [[0, 1], [2, 3]]
}
