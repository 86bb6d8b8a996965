import ../tokens { tokenize }

fn times(before: Str, after: Str) -> Size? {
  repeated_edit(Change { before: tokenize(before), after: tokenize(after) }, 2_000)?.size
}

test "an edit is found though it's made side by side, or inside itself" {
  expect times("h(old) + old * old", "h(new) + new * new") == 3
  (before, after) = each(
    ("f(f(e))", "f(f(e, ctx), ctx)"),
    ("g(len(a), len(b.c))", "g(a.size(), b.c.size())"),
    ("len(len(a))", "a.size().size()"),
    ("get(get(a))", "str(get(str(get(a))))"),
    ("eq(1, a) or eq(g(x, y), b)", "eq(a, 1) or eq(b, g(x, y))"),
    ("eq(eq(1, a), b)", "eq(b, eq(a, 1))"),
    ("a = a + 1; b.c = b.c + 2;", "a += 1; b.c += 2;"),
    ("P(a) + P(b)", "P(a=a) + P(b=b)"),
  )

  expect times(before, after) == 2 and times(after, before) == 2
}

test "one edit isn't taken apart, and nor are two unlike ones" {
  (before, after) = each(
    ("old(a)", "new(a, ctx)"),
    ("f(g)", "f(g, ctx, ctx)"),
    ("eq(g(x, y), b)", "eq(b, g(x, y))"),
    ("old + old + 1", "new + new + 2"),
  )

  expect times(before, after) is none
}
