import random
import ./drawn { alphabet, any_pattern }
import ./helpers { pattern_of, words }
import ./model

fn last_operand(text: Str) -> Text {
  tokens = words(text)
  tokens[operand_start(tokens, tokens.size)..].join("")
}

test last_operand {
  "1 + self . rows [ i ] . get ( a + b )" => "self.rows[i].get(a+b)"
  "return items"                          => "items"
  "p -> items"                            => "items"
  "f ( ( a + b )"                         => "(a+b)"
  "a ) . b"                               => ".b"
  "a +"                                   => ""
}

fn held_to_rule(before: Str, after: Str) -> List<Size> { operand_holes(pattern_of(before, after)) }

test "a part that's moved, wrapped or unwrapped ahead of a dot is an operand" {
  (before, after) = each(
    ("$0 $1 . size ( ) $2", "$0 len ( $1 ) $2"),
    ("$0 $1 . size ( ) $2", "$0 int ( $1 . size ( ) ) $2"),
    ("$0 $1 . empty $2", "$0 ! $1 $2"),
    ("$0 check ( $1 . empty )", "$0 check_empty ( $1 )"),
    ("$0 $1 . n = $1 . n + 1", "$0 $1 . n ++"),
  )

  expect held_to_rule(before, after) == [1] and held_to_rule(after, before) == [1]
}

expect held_to_rule("$0 . has ( $1 )", "$1 in $0") == [0]
expect held_to_rule("$0 . x == $1", "$1 == $0 . y") == [0]

test "a part that stays where it is needn't be one" {
  (before, after) = each(
    ("$0 . old ( )", "$0 . new ( )"),
    ("$0 . old $1 . old $2", "$0 . new $1 . new $2"),
    ("$0 $1 $2", "$0 . x $1 . x $2"),
    ("f ( $0 )", "f ( $0 . id )"),
    ("f ( $0 . old )", "g ( $0 . new )"),
    ("Foo $0 ;", "Bar $0 . to_bar ( ) ;"),
  )

  expect held_to_rule(before, after).is_empty() and held_to_rule(after, before).is_empty()
}

test "it agrees with the model on which of any pattern's holes are operands" (seed: u32) {
  var rng = random.new(seed)
  for _ in 0..200 {
    pattern = any_pattern(alphabet(edit rng), edit rng)
    found = operand_holes(pattern)
    for hole in 0..3 {
      expect found.has(hole) == model.holds_operand(pattern, :hole(hole))
    }
  }
}
