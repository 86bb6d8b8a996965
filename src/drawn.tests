// Draws tokens and patterns for tests.
import random
import ./pattern { Pattern, Piece }

// There's a token of each kind that a rule speaks of.
pub table Token | written: Text {
  a             | "a"
  b             | "b"
  c             | "c"
  comma         | ","
  open          | "("
  close         | ")"
  dot           | "."
  blank         | " "
  wide_blank    | "\u{3000}"
  semicolon     | ";"
  line_break    | "\n"
  equals        | "="
  plus          | "+"
  open_square   | "["
  close_curly   | `}`
}

pub fn texts(tokens: [Token]) -> List<Text> { tokens.map(token => token.written) }

// With only a few tokens, drawn changes often have something in common. So this returns either the
// tokens of a plain call, or a word and a few of any kind.
pub fn alphabet(edit rng: random.Rng) -> List<Token> {
  if rng.below(3) == 0 { return [:a, :b, :c, :comma, :open, :close, :dot] }
  List.filled_by(2 + rng.below(6), _ => one_of(Token.all, edit rng)) + [Token.a]
}

pub fn one_of<T: Copy>(items: [T], edit rng: random.Rng) -> T { items[rng.below(items.size)] }

pub fn up_to<T: Copy>(most: Size, items: [T], edit rng: random.Rng) -> List<T> {
  List.filled_by(rng.below(most + 1), _ => one_of(items, edit rng))
}

// Returns a pattern whose holes are each on both sides, and are numbered in order on the first.
pub fn any_pattern(tokens: [Token], edit rng: random.Rng) -> Pattern {
  var holes = List.filled_by(1 + rng.below(3), hole => Piece.hole(hole))
  before = any_side(holes, tokens, edit rng)
  if rng.below(3) == 0 { rng.shuffle(edit holes) }
  Pattern { before, after: any_side(holes, tokens, edit rng) }
}

fn any_side(holes: [Piece], tokens: [Token], edit rng: random.Rng) -> List<Piece> {
  var side = copy holes
  if rng.below(6) == 0 { side.push(one_of(holes, edit rng)) }
  for token in texts(up_to(5, tokens + [Token.dot, Token.comma], edit rng)) {
    side.insert(rng.below(side.size + 1), :token(token))
  }

  side
}
