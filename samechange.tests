fn changes_of(pairs: [(Str, Str)]) -> List<Change> {
  pairs.map(((before, after)) => change_of(before, after))
}

fn members(summary: Summary) -> List<List<Size>> {
  summary.groups.map(group => group.occurrences.map(each => each.change))
}

expect condense([]).groups.is_empty()

test "a pattern needs two occurrences" {
  expect condense(changes_of([("old(a)", "new(a)")])).leftovers == [0]
  expect members(condense(changes_of([("old(a)", "new(a)"), ("old(b)", "new(b)")]))) == [[0, 1]]
}

test "the pattern that saves the most comes first, and one-off edits are left over" {
  summary = condense(changes_of([
    ("a < b", "a <= b"),
    ("x = items.size()", "x = len(items)"),
    ("retries = 3", "retries = 5"),
    ("if rows[0].size() > 1:", "if len(rows[0]) > 1:"),
    ("i < n", "i <= n"),
    ("same", "same"),
  ]))

  expect members(summary) == [[1, 3], [0, 4]]
  expect summary.leftovers == [2, 5]
}

test "a small extra edit doesn't hide in a group" {
  (before, after) = each(
    ("old(a, 1)", "new(a, 2)"),
    ("old(a)", "new(!a)"),
    ("old(a, b)", "new(a)"),
    ("old(a - b)", "new(b - a)"),
    ("not old(a)", "new(not a)"),
    ("old(a)", "new(a + a)"),
    ("old(a)", "new(a) "),
  )

  summary = condense(changes_of([
    ("old(a)", "new(a)"),
    (before, after),
    ("x = old(b, c)", "x = new(b, c)"),
    ("old()", "new()"),
  ]))

  expect members(summary) == [[0, 2, 3]] and summary.leftovers == [1]
}

test "a change joins a pattern that it wouldn't have proposed itself" {
  changes = changes_of([
    ("f(a)", "f(ctx, a)"),
    ("f(b, c)", "f(ctx, b, c)"),
    ("f(ctx.user)", "f(ctx, ctx.user)"),
  ])

  expect members(condense(changes)) == [[0, 1, 2]]
}

test "changes that add or delete different things aren't the same change" {
  changes = changes_of([("f(a, b)", "f(a)"), ("f(a, c)", "f(a)"), ("", "x"), ("", "y")])
  expect condense(changes).leftovers == [0, 1, 2, 3]
}

test "equal changes are grouped, even with no effort" {
  changes = changes_of([("", "import os"), ("debug()", ""), ("", "import os"), ("debug()", "")])
  expect members(condense(changes, effort: 0)) == [[0, 2], [1, 3]]
}

test "a part that's written twice has to be the same both times" {
  summary = condense(changes_of([
    ("n = n + 1", "n += 1"),
    ("if ok: self.total = self.total + price", "if ok: self.total += price"),
    ("a = b + 1", "a += 1"),
    ("hits[key] = hits[key] + 2", "hits[key] += 2"),
  ]))

  expect members(summary) == [[0, 1, 3]] and summary.leftovers == [2]
}

test "changes that make a substitution twice are a group of their own" {
  summary = condense(changes_of([
    ("old(a)", "new(a)"),
    ("f(old(a), old(b))", "f(new(a), new(b))"),
    ("old(old(c))", "new(new(c))"),
    ("old(b)", "new(b)"),
    ("g(old(x)) + h[old(y)]", "g(new(x)) + h[new(y)]"),
  ]))

  expect members(summary) == [[1, 2, 4], [0, 3]]
}
