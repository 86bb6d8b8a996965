// A slow, plain account of what it means to fit a pattern, which tries every way to cut the tokens.
// It shares only the holes' rules with the real search.
import ./holes { rules_of }
import ./pattern { Change, Pattern, Piece }

// With so few tokens, generated changes often have something in common.
pub type Token = a | b | c | comma | open | close

pub fn texts(tokens: [Token]) -> List<Text> {
  tokens.map(token => match token {
    :comma => ","
    :open => "("
    :close => ")"
    else => "{token.name}"
  })
}

// Returns each way to fill the holes in `pieces` that gives `tokens`.
pub fn ways_to_cut(pieces: [Piece], tokens: [Text]) -> List<Map<Size, List<Text>>> {
  first = pieces.first() else return if tokens.is_empty() { [Map()] } else { [] }
  var ways = List<Map<Size, List<Text>>>()
  for size in 0..=tokens.size {
    held = copy tokens[..size]
    if first is :token(token) and held != [token] { continue }
    for way in ways_to_cut(pieces[1..], tokens[size..]) {
      var extended = copy way
      if first is :hole(hole) and extended.get_or_insert(hole, held) != held { continue }
      ways.push(extended)
    }
  }

  ways
}

pub fn is_allowed(pattern: Pattern, way: Map<Size, List<Text>>) -> Bool {
  rules = rules_of(pattern)
  way.all((hole, held) => rules[hole].allows(held))
}

pub fn fits(pattern: Pattern, change: Change) -> Bool {
  for_after = ways_to_cut(pattern.after, change.after)
  ways_to_cut(pattern.before, change.before)
    .any(way => for_after.has(way) and is_allowed(pattern, way))
}
