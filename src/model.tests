// A slow, plain account of what it means to fit a pattern, which tries every way to cut the tokens.
// It shares only the shape rules with the real search, and which holes a pattern moves.
import ./holes { shape_rules_of }
import ./operands { operand_holes }
import ./pattern { Change, Pattern, Piece }

// With so few tokens, generated changes often have something in common.
pub type Token = a | b | c | comma | open | close | dot

pub fn texts(tokens: [Token]) -> List<Text> {
  tokens.map(token => match token {
    :comma => ","
    :open => "("
    :close => ")"
    :dot => "."
    else => "{token.name}"
  })
}

// Returns each way to fill the holes in `pieces` that gives `tokens`.
pub fn ways_to_cut(pieces: [Piece], tokens: [Text]) -> List<Map<Size, List<Text>>> {
  first = pieces.first() else return if tokens.is_empty() { [Map()] } else { [] }
  var ways = List<Map<Size, List<Text>>>()
  for size in 0..=tokens.size {
    held = copy tokens[..size]
    if first is :token(token) and held != [token] { continue }
    for way in ways_to_cut(pieces[1..], tokens[size..]) {
      var extended = copy way
      if first is :hole(hole) and extended.get_or_insert(hole, held) != held { continue }
      ways.push(extended)
    }
  }

  ways
}

pub fn is_allowed(pattern: Pattern, way: Map<Size, List<Text>>) -> Bool {
  keeps_rules(pattern, List.filled_by(way.size, hole => way[hole]))
}

pub fn keeps_rules(pattern: Pattern, fillings: [List<Text>]) -> Bool {
  for hole, rule in shape_rules_of(pattern) {
    if not rule.allows(fillings[hole]) { return false }
  }

  keeps_operand_rule(pattern, fillings) and keeps_argument_rule(pattern, fillings)
}

// These tokens have no blanks among them.
fn keeps_argument_rule(pattern: Pattern, fillings: [List<Text>]) -> Bool {
  for at in 2..pattern.before.size {
    [:hole(left), :token(","), :hole(right)] = pattern.before[at - 2..at + 1] else continue
    for hole in [left, right] {
      if not surrounds_edit(pattern, :hole(hole)) and has_outer_comma(fillings[hole]) {
        return false
      }
    }
  }

  true
}

fn surrounds_edit(pattern: Pattern, hole: Piece) -> Bool {
  (pattern.before.first() == hole and pattern.after.first() == hole)
    or (pattern.before.last() == hole and pattern.after.last() == hole)
}

fn has_outer_comma(tokens: [Text]) -> Bool {
  var open = 0
  for token in tokens {
    if token == "(" { open += 1 }
    if token == ")" and open > 0 { open -= 1 }
    if token == "," and open == 0 { return true }
  }

  false
}

// The filling is the longest operand that ends at its dot.
fn keeps_operand_rule(pattern: Pattern, fillings: [List<Text>]) -> Bool {
  moved = operand_holes(pattern)
  for side in [pattern.before, pattern.after] {
    for at in 1..side.size {
      :hole(hole) = side[at - 1] else continue
      if side[at] != :token(".") or not moved.has(hole) { continue }

      ahead = Pattern { before: side[..at], after: [] }.fill(fillings).before
      sizes = List.filled_by(ahead.size, n => n + 1)
      longest = sizes.filter(size => is_operand(ahead.last_items(size))).max()
      if longest != fillings[hole].size { return false }
    }
  }

  true
}

fn is_operand(tokens: [Text]) -> Bool {
  var depth = 0, follows_word = false
  for token in tokens {
    is_word = token[0].is_letter()
    if depth == 0 and not (token == "." or token == "(" or (is_word and not follows_word)) {
      return false
    }

    depth += Int(token == "(") - Int(token == ")")
    follows_word = is_word
  }

  depth == 0
}

pub fn fits(pattern: Pattern, change: Change) -> Bool {
  for_after = ways_to_cut(pattern.after, change.after)
  ways_to_cut(pattern.before, change.before)
    .any(way => for_after.has(way) and is_allowed(pattern, way))
}
