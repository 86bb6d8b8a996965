import ./helpers { change, pattern_of, words }

fn renames() -> List<Change> {
  [change("old a", "new a"), change("x", "y"), change("old b", "new b")]
}

fn placed(filling: Str) -> Placement? { Placement { pattern: 0, fillings: [words(filling)] } }

fn group_of(pattern: Pattern, fillings: [(Size, Str)]) -> Group {
  occurrences = fillings.map(((change, text)) => Occurrence { change, fillings: [words(text)] })
  Group { pattern, occurrences }
}

test "a change is listed under its pattern, or else left over" {
  rename = pattern_of("old $0", "new $0")
  summary = summarize(renames(), [rename], [placed("a"), none, placed("b")])
  expect summary.groups == [group_of(rename, [(0, "a"), (2, "b")])]
  expect summary.leftovers == [1]
  claim is_faithful(summary.groups[0], renames())
}

test "the claim refuses a lone occurrence, and one that isn't reproduced" {
  rename = pattern_of("old $0", "new $0")
  claim not is_faithful(group_of(rename, [(0, "a")]), renames())
  claim not is_faithful(group_of(rename, [(0, "a"), (2, "a")]), renames())
}

test "the claim refuses a hole that would add or delete unseen tokens" {
  additions = [change("f", "f a"), change("f", "f b")]
  claim not is_faithful(group_of(pattern_of("f", "f $0"), [(0, "a"), (1, "b")]), additions)

  deletions = [change("f a", "f"), change("f b", "f")]
  claim not is_faithful(group_of(pattern_of("f $0", "f"), [(0, "a"), (1, "b")]), deletions)
}
