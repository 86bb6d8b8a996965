// Examples of the places that are missed, and of those that aren't.
import ./outcome { missed }

test "each place that fits is missed, whatever stands around it" {
  pairs: List<(Text, Text)> = [
    ("  x = old(a);", "  x = new(a);"),
    ("  y = old(b);", "  y = new(b);"),
  ]
  expect missed(pairs, ["z = new(c);", "return old(old(c, d)) + 1", "older(e)", "old = 1"])
    == ["1: old(old(c, d))", "1: old(c, d)"]
}

test "a place that has what the pattern adds isn't missed" {
  pairs: List<(Text, Text)> = [("f(a)", "f(a, ctx)"), ("x = f(b)", "x = f(b, ctx)")]
  expect missed(pairs, ["f(c, ctx)", "f(f(d), ctx)", "g(e)"]) == ["1: f(d)"]

  awaited: List<(Text, Text)> = [
    ("x = get(a)", "x = await get(a)"),
    ("y = get(b)", "y = await get(b)"),
  ]
  expect missed(awaited, ["z = await get(c)", "f(get(d))"]) == ["1: get(d)"]
}

test "a place that has the new argument somewhere else is missed" {
  pairs: List<(Text, Text)> = [("f(a)", "f(a, ctx)"), ("x = f(b)", "x = f(b, ctx)")]
  expect missed(pairs, ["f(a, ctx, b)", "f(a, b, ctx)"]) == ["0: f(a, ctx, b)"]
}

test "a place that has what the pattern deletes is missed" {
  pairs: List<(Text, Text)> = [("f(a, ctx)", "f(a)"), ("f(b, ctx)", "f(b)")]
  expect missed(pairs, ["f(c)", "f(d, ctx)"]) == ["1: f(d, ctx)"]
}

test "a separator that the pattern deletes is part of the place" {
  pairs: List<(Text, Text)> = [("f(a); free(a);", "f(a);"), ("f(b); free(b);", "f(b);")]
  expect missed(pairs, ["f(c); free(c);"]) == ["0: f(c); free(c);"]
}

test "the token after an insertion is part of the place" {
  pairs: List<(Text, Text)> = [("if a: return;", "if a: return nil;"), ("return;", "return nil;")]
  expect missed(pairs, ["return x;", "  return;"]) == ["1: return;"]
}

test "a repeated hole has to hold the same tokens" {
  pairs: List<(Text, Text)> = [("a = a + 1", "a += 1"), ("b.c = b.c + d", "b.c += d")]
  expect missed(pairs, ["x = y + 1", "if z: n[i] = n[i] + 2"]) == ["1: n[i] = n[i] +"]
}

test "a pattern with its name in a hole is only missed at the names that it was seen with" {
  pairs: List<(Text, Text)> = [("f(a)", "f(a, ctx)"), ("x = g(b) + 1", "x = g(b, ctx) + 1")]
  expect missed(pairs, ["h(c)", "y = g(d)", "f(e, ctx)"]) == ["1: (d)"]
}

test "a pattern with nothing to look for is missed nowhere" {
  expect missed([("a", "a;"), ("b + 1", "b + 1;")], ["c"]).is_empty()
  expect missed([("a ", "a"), ("b + 1 ", "b + 1")], ["c + d"]).is_empty()
  expect missed([("", "import x"), ("", "import x")], ["", "c"]).is_empty()
}

test "a change that makes a substitution once can miss it elsewhere" {
  pairs: List<(Text, Text)> = [("old(a)", "new(a)"), ("old(b) + old(c)", "new(b) + old(c)")]
  expect missed(pairs, []) == ["change 1: old(c)"]
}

test "a one-off edit can miss a pattern, but not in the tokens that it wrote" {
  pairs: List<(Text, Text)> = [
    ("old(a)", "new(a)"),
    ("old(b)", "new(b)"),
    ("old(1)", "old(2)"),
    ("f(c)", "old(c)"),
  ]
  expect missed(pairs, []) == ["change 2: old(2)"]
}

test "a swap is missed where nothing was swapped, even if that place moved" {
  pairs: List<(Text, Text)> = [
    ("eq(1, a)", "eq(a, 1)"),
    ("eq(2, b)", "eq(b, 2)"),
    ("eq(eq(3, c), long + name)", "eq(long + name, eq(3, c))"),
  ]
  expect missed(pairs, ["eq(4, d)"]) == ["0: eq(4, d)", "change 2: eq(3, c)"]
}

test "a place to unwrap is missed whether or not it holds one operand" {
  pairs: List<(Text, Text)> = [("n = len(a)", "n = a.size()"), ("f(len(b.c))", "f(b.c.size())")]
  expect missed(pairs, ["len(a + b)", "len(rows[i + 1])"])
    == ["0: len(a + b)", "1: len(rows[i + 1])"]
}

test "a place isn't missed if its operand would begin partway along a chain" {
  pairs: List<(Text, Text)> = [
    ("a.n = a.n + 1", "inc(a)"),
    ("if x: b[0].n = b[0].n + 1", "if x: inc(b[0])"),
  ]
  expect missed(pairs, ["self.c.n = c.n + 1", "d.n = d.n + 1"]) == ["1: d.n = d.n + 1"]
}

test "a place that lacks a separator between two arguments is missed" {
  spaced: List<(Text, Text)> = [("f(a,b)", "f(a, b)"), ("x = f(c,d)", "x = f(c, d)")]
  expect missed(spaced, ["f(e,g)", "f(e, g)"]) == ["0: f(e,g)"]

  parted: List<(Text, Text)> = [("f(a b)", "f(a, b)"), ("x = f(c d)", "x = f(c, d)")]
  expect missed(parted, ["f(e g)", "f(e, g)"]) == ["0: f(e g)"]
}
