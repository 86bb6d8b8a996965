import ../helpers { change }

fn learned_from(pairs: [(Str, Str)]) -> List<Text> {
  changes = pairs.map(((before, after)) => change(before, after))
  learn(changes, Samples.of(changes, 2_000), 2_000).map(each => each.wide.pattern.text())
}

test "a mixture of patterns isn't learned, though it's the commonest change" {
  expect learned_from([
    ("len ( self . a )", "this . a . size ( )"),
    ("len ( self . b )", "this . b . size ( )"),
    ("len ( self . c )", "this . c . size ( )"),
    ("len ( a )", "a . size ( )"),
    ("len ( b )", "b . size ( )"),
    ("self . a", "this . a"),
    ("self . b", "this . b"),
  ]) == ["«0»self«1» → «0»this«1»", "«0»len(«1»)«2» → «0»«1».size()«2»"]
}

test "edits that go together stay one pattern" {
  expect learned_from([
    ("old ( a )", "new ( a , ctx )"),
    ("old ( b )", "new ( b , ctx )"),
    ("old ( c )", "new ( c )"),
  ]) == ["«0»old(«1»)«2» → «0»new(«1»,ctx)«2»"]
}
