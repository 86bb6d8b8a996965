import ./drawn { Token, texts }
import ./helpers { pattern_of, words }
import ./holes { rules_of }
import ./model { is_allowed, ways_to_cut }

fn scanner(side: Str) -> Scanner {
  pattern = pattern_of(side, side)
  Scanner(pattern.before, rules_of(pattern))
}

fn found(side: Str, text: Str) -> List<Text> {
  tokens = words(text)
  scanner(side).places(tokens).map(place => place.span.of(tokens).join(" "))
}

expect found("f ( $0 )", "x = f ( f ( a ) , b ) + f ( c") == ["f ( f ( a ) , b )", "f ( a )"]
expect found("$0 = $0 +", "a = b + 1 ; n . x = n . x + 1") == ["n . x = n . x +"]
expect scanner("f ( $0 )").places(words("x f ( a b )"))[0].written == [1, 2, 5]

test "many holes that lead nowhere don't take exponential time" {
  expect found("a $0 a $1 a $2 a $3 a $4 a $5 a $6 b", "a ".repeat(2_000)).is_empty()
}

const sides: List<Text> = [
  "a", "a ( $0 )", "a $0 b $1 a", "$0 b $0", "a $0 b $1 c $0", "( $0 , $1 )", "a $0 , $1 b",
]

type Line = List<Token> where it.size <= 9

test "it agrees with trying every cut of every run" (line: Line) {
  tokens = texts(line)
  for side in sides {
    pattern = pattern_of(side, side)
    fits = List.filled_by(tokens.size, start => List.filled_by(tokens.size + 1, end => {
      start <= end
        and ways_to_cut(pattern.before, tokens[start..end]).any(way => is_allowed(pattern, way))
    }))

    places = scanner(side).places(tokens)
    expect places.all(place => fits[place.span.start][place.span.end])
    for start, ends in fits {
      expect ends.has(true) == places.any(place => place.span.start == start)
    }
  }
}
