import ./helpers { change, pattern_of }
import ./drawn { Token, texts }

fn proposed(before: Str, after: Str) -> List<Pattern> {
  proposals([change(before, after)], 0).map(draft => draft.pattern)
}

test "only the edit is written out" {
  expect proposed("x = f ( old ( a ) ) ;", "x = f ( new ( a ) ) ;")
    == [pattern_of("$0 old $1", "$0 new $1")]
  expect proposed("", "import x") == [pattern_of("$0 $1", "$0 import x $1")]
}

test "what moves goes in a hole, and a bracket stays with its partner" {
  expect proposed("same ( 1 , a . b ) ;", "that ( a . b ) . is ( 1 ) ;")
    .has(pattern_of("$0 same ( $1 , $2 ) $3", "$0 that ( $2 ) . is ( $1 ) $3"))
  expect proposed("f ( g ( x ) ) ;", "f ( wrap ( g ( x ) ) ) ;")
    .has(pattern_of("$0 $1 $2", "$0 wrap ( $1 ) $2"))
}

test "what's copied, or was there twice, goes in one hole" {
  expect proposed("m = max ( a . x , b ) ;", "m = a . x > b ? a . x : b ;")
    .has(pattern_of("$0 max ( $1 , $2 ) $3", "$0 $1 > $2 ? $1 : $2 $3"))
  expect proposed("if c : n = n + 1", "if c : n += 1")
    .has(pattern_of("$0 $1 = $1 + $2", "$0 $1 += $2"))
}

test "a change that edits nothing, or only shuffles, proposes nothing" {
  expect proposed("a b", each("a b", "b a")).is_empty()
}

test "every proposal reproduces its change" (before: List<Token>, after: List<Token>) {
  changes = [Change { before: texts(before), after: texts(after) }]
  for draft in proposals(changes, 0) {
    expect draft.pattern.fill(draft.fits[0].fillings(changes)) == changes[0]
  }
}
