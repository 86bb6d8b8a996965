import random
import ./drawn { alphabet, any_pattern, texts, up_to }
import ./helpers { pattern_of, words }
import ./model

fn accepts(pattern: Pattern, hole: Size, filling: Str) -> Bool {
  rules_of(pattern)[hole].allows(words(filling))
}

test "the context holds anything, or nothing" {
  expect accepts(pattern_of("$0 $1 $2", "$0 wrap ( $1 ) $2"), each(0, 2), each("", "if (", ") ;"))
}

test "a hole between a pair of brackets holds whole pairs, on whichever side they are" {
  expect accepts(pattern_of("f ( $0 )", "f ( $0 , x )"), 0, each("", "a", "g ( a ) [ 0 ]"))
  expect not accepts(pattern_of("f ( $0 )", "f ( $0 , x )"), 0, each("g ( a", "a ) . g ( b"))
  expect not accepts(pattern_of("f $0 ;", "f ( $0 ) ;"), 0, "g ( a")
}

test "a bracket with no partner asks nothing of a hole" {
  expect accepts(pattern_of("old ( $0 old", "new ( $0 new"), 0, "a ) + g (")
}

test "a hole that touches another can't be empty, or cut a pair of brackets" {
  expect accepts(pattern_of("$0 $1 old ( $2", "$0 new ( $1 $2"), 1, "not")
  expect not accepts(pattern_of("$0 $1 old ( $2", "$0 new ( $1 $2"), 1, each("", "f ("))
}

test "a repeated hole holds one expression" {
  expect accepts(pattern_of("$0 = $0 + 1", "$0 += 1"), 0, "a [ i ]")
  expect not accepts(pattern_of("$0 = $0 + 1", "$0 += 1"), 0, each("", "a ; b", "a , b", "( a"))
}

test "holes with a comma between them hold one argument each, unless one is the context" {
  swapped = pattern_of("f ( $0 , $1 )", "f ( $1 , $0 )")
  expect accepts(swapped, each(0, 1), "g ( a , b ) + c")
  expect not accepts(swapped, each(0, 1), "a , b")

  wrapped = pattern_of("$0 , $1 )", "$0 , g ( $1 ) )")
  expect accepts(wrapped, 0, "a , b") and not accepts(wrapped, 1, "a , b")
}

expect rules_of(pattern_of("", "$0 $1")).size == 2

test "each hole of any pattern holds just what the model lets it" (seed: u32) {
  var rng = random.new(seed)
  for _ in 0..100 {
    pattern = any_pattern(alphabet(edit rng), edit rng)
    for hole, rule in rules_of(pattern) {
      held = texts(up_to(5, alphabet(edit rng), edit rng))
      expect rule.allows(held) == model.may_hold(pattern, hole, held)
    }
  }
}
