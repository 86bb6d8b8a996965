import ./src/helpers { members }
import ./tests/outcome { changes_of, patterns }

expect condense([]).groups.is_empty()

test "the first example in README.md" {
  changes = [
    change_of("n = items.size();", "n = len(items);"),
    change_of("if (rows[0].size() > 1) stop();", "if (len(rows[0]) > 1) stop();"),
    change_of("last = names.size() - 1;", "last = len(names) - 2;"),
  ]

  summary = condense(changes, unchanged: [tokenize("x = 0;"), tokenize("return queue.size();")])
  expect summary.groups.map(group => group.pattern.text()) == ["«0»«1».size()«2» → «0»len(«1»)«2»"]
  expect members(summary) == [[0, 1]] and summary.leftovers == [2]
  expect summary.missed.map(miss => "{miss.source}") == ["unchanged(1)"]
}

test "a pattern needs two occurrences" {
  expect condense(changes_of([("old(a)", "new(a)")])).leftovers == [0]
  expect members(condense(changes_of([("old(a)", "new(a)"), ("old(b)", "new(b)")]))) == [[0, 1]]
}

test "the pattern that saves the most comes first, and one-off edits are left over" {
  summary = condense(changes_of([
    ("a < b", "a <= b"),
    ("x = items.size()", "x = len(items)"),
    ("retries = 3", "retries = 5"),
    ("if rows[0].size() > 1:", "if len(rows[0]) > 1:"),
    ("i < n", "i <= n"),
    ("same", "same"),
  ]))

  expect members(summary) == [[1, 3], [0, 4]]
  expect summary.leftovers == [2, 5]
}

test "a small extra edit doesn't hide in a group" {
  (before, after) = each(
    ("old(a, 1)", "new(a, 2)"),
    ("old(a)", "new(!a)"),
    ("old(a, b)", "new(a)"),
    ("old(a - b)", "new(b - a)"),
    ("not old(a)", "new(not a)"),
    ("old(a)", "new(a + a)"),
    ("old(a)", "new(a) "),
  )

  summary = condense(changes_of([
    ("old(a)", "new(a)"),
    (before, after),
    ("x = old(b, c)", "x = new(b, c)"),
    ("old()", "new()"),
  ]))

  expect members(summary) == [[0, 2, 3]] and summary.leftovers == [1]
}

test "a change joins a pattern that it wouldn't have proposed itself" {
  changes = changes_of([
    ("f(a)", "f(ctx, a)"),
    ("f(b, c)", "f(ctx, b, c)"),
    ("f(ctx.user)", "f(ctx, ctx.user)"),
  ])

  expect members(condense(changes)) == [[0, 1, 2]]
}

test "changes that add or delete different things aren't the same change" {
  changes = changes_of([("f(a, b)", "f(a)"), ("f(a, c)", "f(a)"), ("", "x"), ("", "y")])
  expect condense(changes).leftovers == [0, 1, 2, 3]
}

test "equal changes are grouped, even with no effort" {
  changes = changes_of([("", "import os"), ("debug()", ""), ("", "import os"), ("debug()", "")])
  expect members(condense(changes, effort: 0)) == [[0, 2], [1, 3]]
}

test "a part that's written twice has to be the same both times" {
  summary = condense(changes_of([
    ("n = n + 1", "n += 1"),
    ("if ok: self.total = self.total + price", "if ok: self.total += price"),
    ("a = b + 1", "a += 1"),
    ("hits[key] = hits[key] + 2", "hits[key] += 2"),
  ]))

  expect members(summary) == [[0, 1, 3]] and summary.leftovers == [2]
}

test "changes that make a substitution twice are a group of their own" {
  summary = condense(changes_of([
    ("old(a)", "new(a)"),
    ("f(old(a), old(b))", "f(new(a), new(b))"),
    ("old(old(c))", "new(new(c))"),
    ("old(b)", "new(b)"),
    ("g(old(x)) + h[old(y)]", "g(new(x)) + h[new(y)]"),
  ]))

  expect members(summary) == [[1, 2, 4], [0, 3]]
}

test "a pattern has holes only for the parts that vary" {
  expect patterns([("import a.b;", "import c.b;"), ("import a.b;", "import c.b;")])
    == ["import a.b; → import c.b;"]
  expect patterns([
    ("a.timeout = 30", "a.timeout = 60"),
    ("b[0].timeout = 30", "b[0].timeout = 60"),
  ]) == ["«0».timeout = 30 → «0».timeout = 60"]
  expect patterns([("if a.eq(b):", "if Objects.eq(a, b):"), ("c[0].eq(d)", "Objects.eq(c[0], d)")])
    == ["«0»«1».eq(«2»)«3» → «0»Objects.eq(«1», «2»)«3»"]
}

test "a pattern names the call that it adds to, wraps or reorders" {
  expect patterns([("x = f(a, g(b));", "x = f(a, g(b), ctx);"), ("f(c);", "f(c, ctx);")])
    == ["«0»f(«1»); → «0»f(«1», ctx);"]
  expect patterns([("x = get(a).b", "x = await get(a).b"), ("g(get())", "g(await get())")])
    == ["«0»get(«1»)«2» → «0»await get(«1»)«2»"]
  expect patterns([("eq(1, a.b)", "eq(a.b, 1)"), ("eq(f(x, y), c)", "eq(c, f(x, y))")])
    == ["eq(«0», «1») → eq(«1», «0»)"]
}

test "an operand is written out where it never varies, or ends alike, but isn't cut at its start" {
  expect patterns([("a.size()", "len(a)"), ("-a.size()", "-len(a)")]) == ["«0»a.size() → «0»len(a)"]
  expect patterns([("a.q.size()", "len(a.q)"), ("b.q.size()", "len(b.q)")])
    == ["«0».q.size() → len(«0».q)"]
  expect patterns([("self.a.size()", "len(self.a)"), ("self.b.size()", "len(self.b)")])
    == ["«0».size() → len(«0»)"]
}

test "operands that are all of one other form get a pattern that shows it" {
  expect patterns([("p->a.size()", "len(p->a)"), ("p->b.size()", "len(p->b)")])
    == ["p->«0».size() → len(p->«0»)"]
}

test "a call that goes on past its change keeps its bracket unpaired" {
  pairs: List<(Text, Text)> = [("old(a)", "new(a)"), ("old(b,", "new(b,"), ("old(c)", "new(c)")]
  expect patterns(pairs) == ["old(«0» → new(«0»"]

  // Such a change can't vouch for a lone other one, which may lack what its own last line adds.
  expect patterns(pairs[..2]).is_empty()
}

test "an occurrence says what's in each hole" {
  summary = condense(changes_of([("eq(1, a.b)", "eq(a.b, 1)"), ("eq(x, y)", "eq(y, x)")]))
  expect summary.groups[0].occurrences[0].fillings.map(tokens => tokens.join("")) == ["1", "a.b"]
}

test "an edit among the arguments is tied to its call" {
  expect patterns([("f(a, b)", "f(a, ctx, b)"), ("x = f(g(c), d)", "x = f(g(c), ctx, d)")])
    == ["«0»f(«1», «2») → «0»f(«1», ctx, «2»)"]
}

test "an argument that was added to the wrong call is left over" {
  summary = condense(changes_of([
    ("f(a)", "f(a, ctx)"),
    ("f(g(b))", "f(g(b, ctx))"),
    ("f(c)", "f(c, ctx)"),
  ]))

  expect members(summary) == [[0, 2]] and summary.leftovers == [1]
}

test "a swap in another call doesn't join the swaps that were meant" {
  summary = condense(changes_of([
    ("eq(1, a)", "eq(a, 1)"),
    ("transfer(from, to)", "transfer(to, from)"),
    ("eq(2, b)", "eq(b, 2)"),
  ]))

  expect members(summary) == [[0, 2]] and summary.leftovers == [1]
}

test "where no name has a majority, the name is a hole" {
  var calls = List<Change>()
  for at, name in ["f", "f", "f", "f", "g", "h", "k"] {
    calls.push(change_of("{name}({at})", "{name}({at}, ctx)"))
  }

  expect members(condense(calls[1..])) == [[0, 1, 2, 3, 4, 5]]
  expect members(condense(calls)) == [[0, 1, 2, 3], [4, 5, 6]]
}

// The third change can also be read as adding "app." after the one that's there, which isn't where
// the others add it.
test "a change that was left out of a pattern joins it if it fits another way" {
  changes = changes_of([
    ("import a", "import app.a"),
    ("import b", "import app.b"),
    ("import app.c", "import app.app.c"),
  ])

  expect members(condense(changes)) == [[0, 1, 2]]
}

test "a change that fits its own pattern in two ways is still only one occurrence" {
  expect condense([Change { before: [",", "b", "c", ",", ","], after: ["b", "c", ","] }]).leftovers
    == [0]
}

test "a blank that isn't ASCII is a blank like any other" {
  blank = each("\u{a0}", "\u{3000}", "\u{feff}")
  changes = [change_of("f({blank})", "g({blank})"), change_of("f(a)", "g(a)")]
  expect members(condense(changes)) == [[0, 1]]
}
