// The examples that README.md gives for the limits that the owner has settled on.
import samechange { Source }
import ./outcome { groups, missed_sources }

test "the argument rule doesn't reach an argument that's written out" {
  expect groups([
    ("assertEqual(total, 5)", "assert total == 5"),
    ("assertEqual(f(a), 5)", "assert f(a) == 5"),
    ("assertEqual(paid, 9, 5)", "assert paid, 9 == 5"),
  ]) == [[0, 1, 2]]
}

test "the operand rule doesn't reach beyond a dot" {
  expect groups([
    ("a = a + 1", "a += 1"),
    ("if x: b = b + 2", "if x: b += 2"),
    ("self.n = n + 1", "self.n += 1"),
  ]) == [[0, 1, 2]]
}

test "a pattern writes out what all its changes share, so it can be narrow" {
  pairs: List<(Text, Text)> = [("load(a.id)", "load(a.id, db)"), ("load(b.id)", "load(b.id, db)")]
  expect missed_sources(pairs, ["load(c.id)", "load(n)"], :kept) == [Source.unchanged(0)]
}

test "a pattern has at most three repeated holes" {
  count = each(3, 4)
  pairs = ["a", "b"].map(name => {
    passed = List.filled_by(count, nth => "{name}{nth}")
    ("P({passed.join(", ")})", "P({passed.map(each => "{each}={each}").join(", ")})")
  })

  expect groups(pairs).size == Int(count == 3)
}
