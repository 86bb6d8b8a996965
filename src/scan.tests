import random
import ./drawn { Token, alphabet, any_pattern, texts, up_to }
import ./helpers { pattern_of, words }
import ./holes { rules_of }
import ./model { is_allowed, ways_to_cut }

fn scanner(side: Str) -> Scanner {
  pattern = pattern_of(side, side)
  Scanner(pattern.before, rules_of(pattern))
}

fn found(side: Str, text: Str) -> List<Text> {
  tokens = words(text)
  scanner(side).places(tokens).map(place => place.span.of(tokens).join(" "))
}

expect found("f ( $0 )", "x = f ( f ( a ) , b ) + f ( c") == ["f ( f ( a ) , b )", "f ( a )"]
expect found("$0 = $0 +", "a = b + 1 ; n . x = n . x + 1") == ["n . x = n . x +"]
expect scanner("f ( $0 )").places(words("x f ( a b )"))[0].written == [1, 2, 5]

test "many holes that lead nowhere don't take exponential time" {
  expect found("a $0 a $1 a $2 a $3 a $4 a $5 a $6 b", "a ".repeat(2_000)).is_empty()
}

test "a repeated hole doesn't take quadratic time on a line with an embedded image" {
  expect found("$0 = $0 +", "logo = ' " + "iVBOR + w0KGg / ".repeat(25_000) + "'").is_empty()
}

// Each use of a hole has a word of its own, so the first line never fits and the second does.
test "a long run of tokens takes little time, wherever it stands among the pattern's" {
  side = each("$0 = $0 +", "$0 > $1 ? $0 : $1 !", "f ( $0 , $1 , $0 )", "< $0 > $1 = < $0 >")
  pieces = pattern_of(side, side).before
  fitting = pieces.map(piece => if piece is :token(token) { token } else { "x" })
  var line = List.filled_by(pieces.size, at => {
    if pieces[at] is :token(token) { token } else { "v{at}" }
  })

  line.insert(each(0..=pieces.size), "a + b / ".repeat(10_000))
  expect found(side, "{line.join(" ")} ; {fitting.join(" ")}") == [fitting.join(" ")]
}

const sides: List<Text> = [
  "a", "a ( $0 )", "a $0 b $1 a", "$0 b $0", "a $0 b $1 c $0", "( $0 , $1 )", "a $0 , $1 b",
]

type Line = List<Token> where it.size <= 9

test "it agrees with trying every cut of every run" (line: Line) {
  tokens = texts(line)
  for side in sides {
    pattern = pattern_of(side, side)
    fits = List.filled_by(tokens.size, start => List.filled_by(tokens.size + 1, end => {
      start <= end
        and ways_to_cut(pattern.before, tokens[start..end]).any(way => is_allowed(pattern, way))
    }))

    places = scanner(side).places(tokens)
    expect places.all(place => fits[place.span.start][place.span.end])
    for start, ends in fits {
      expect ends.has(true) == places.any(place => place.span.start == start)
    }
  }
}

test "it finds the same starts as the model, for any pattern" (seed: u32) {
  var rng = random.new(seed)
  for _ in 0..10 {
    tokens = alphabet(edit rng)
    pattern = any_pattern(tokens, edit rng)
    made = pattern.fill(List.filled_by(3, _ => texts(up_to(2, tokens, edit rng))))
    line = texts(up_to(2, tokens, edit rng)) + made.before
    places = Scanner(pattern.before, rules_of(pattern)).places(line)
    for start in 0..line.size {
      ends = List.filled_by(line.size + 1 - start, size => start + size).filter(end => {
        ways_to_cut(pattern.before, line[start..end]).any(way => {
          way.all((hole, held) => model.may_hold(pattern, hole, held))
            and model.has_whole_operands(pattern, pattern.before, way, line[..start])
        })
      })

      here = places.filter(place => place.span.start == start)
      expect here.size == min(ends.size, 1) and here.all(place => ends.has(place.span.end))
    }
  }
}
