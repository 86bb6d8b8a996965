import random
import ./drawn { Token, alphabet, any_pattern, texts, up_to }
import ./helpers { change, pattern_of }
import ./model

fn fillings(pattern: Pattern, edited: Change) -> List<Text>? {
  var budget = Budget { left: 100_000 }
  spans = try Matcher(pattern).fit(edited, edit budget)
  spans.map(span => span.of(edited.before).join(" "))
}

test "the after side decides between fillings" {
  rename = pattern_of("$0 old $1", "$0 new $1")
  expect fillings(rename, change("old + old", "new + old")) == ["", "+ old"]
  expect fillings(rename, change("old + old", "old + new")) == ["old +", ""]
}

test "an extra edit doesn't fit" {
  rename = pattern_of("$0 old $1", "$0 new $1")
  expect fillings(rename, change("old ( a , 1 )", each("new ( a , 2 )", "new ( 1 , a )"))) is none
}

test "an argument that went to the wrong call doesn't fit" {
  add = pattern_of("f ( $0 ) $1", "f ( $0 , x ) $1")
  expect fillings(add, change("f ( g ( a ) )", "f ( g ( a ) , x )")) == ["g ( a )", ""]
  expect fillings(add, change("f ( g ( a ) )", "f ( g ( a , x ) )")) is none
}

test "a search that would be exponential gives up" {
  shuffle = pattern_of("$0 $1 $2 $3 $4 $5 $6 $7 $8 $9 x", "$9 $8 $7 $6 $5 $4 $3 $2 $1 $0 y")
  expect fillings(shuffle, change("a ".repeat(60) + "x", "a ".repeat(60) + "z")) is none
}

const shapes: List<(Text, Text)> = [
  ("$0 a $1", "$0 b $1"),
  ("$0 $1 , $2", "$0 $2 , $1"),
  ("$0 a ( $1 ) $2", "$0 a ( $1 , b ) $2"),
  ("$0 $1 , $1 $2", "$0 c $1 $2"),
  ("a $0 b $1", "$1 ( $0 ) $0"),
  ("a ( $0 , $1 ) $2", "$0 b $1 $2"),
  ("a ( $0 , $1 $2", "a ( $1 , $0 $2"),
  ("( $0 $1 , $2 )", "( $0 $2 , $1 )"),
  ("$0 $1 . a $2", "$0 b ( $1 ) $2"),
  ("$0 b ( $1 ) $2", "$0 $1 . a $2"),
]

type Few = List<Token> where it.size <= 3

// The change is made from the pattern, with other fillings on the after side half of the time.
test "it agrees with trying every cut" (first: [Few; 3], second: [Few; 3], is_damaged: Bool) {
  for (before, after) in shapes {
    pattern = pattern_of(before, after)
    edited = Change {
      before: pattern.fill(first.map(few => texts(few))).before,
      after: pattern.fill((if is_damaged { second } else { first }).map(few => texts(few))).after,
    }

    expect_agreement(pattern, edited)
  }
}

test "it agrees with trying every cut, for any pattern" (seed: u32) {
  var rng = random.new(seed)
  for _ in 0..40 {
    tokens = alphabet(edit rng)
    pattern = any_pattern(tokens, edit rng)
    var edited = pattern.fill(List.filled_by(3, _ => texts(up_to(3, tokens, edit rng))))
    if rng.below(4) == 0 { rng.shuffle(edit edited.after) }
    expect_agreement(pattern, edited)
  }
}

fn expect_agreement(pattern: Pattern, edited: Change) {
  var budget = Budget { left: 1_000_000 }
  found = Matcher(pattern).fit(edited, edit budget)
  expect (found is not none) == model.fits(pattern, edited)
  if found is some(spans) {
    held = spans.map(span => copy span.of(edited.before))
    expect pattern.fill(held) == edited and model.is_allowed(pattern, model.way_of(held))
  }
}
