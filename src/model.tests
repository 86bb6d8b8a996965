// A slow, plain account of what it means to fit a pattern, which tries every way to cut the tokens.
// It's written from README.md and NOTES.md, and takes nothing but types from the code it checks.
import ./pattern { Change, Pattern, Piece }

// What each hole holds, by its number.
pub type Way = Map<Size, List<Text>>

// A missed place needn't have one operand in a hole that's between the before side's brackets.
pub type Purpose = grouping | missing

pub fn fits(pattern: Pattern, change: Change) -> Bool {
  ways_to_cut(pattern.before, change.before)
    .any(way => spelled(pattern.after, way) == change.after and is_allowed(pattern, way))
}

// Returns each way to fill the holes in `pieces` that gives `tokens`.
pub fn ways_to_cut(pieces: [Piece], tokens: [Text]) -> List<Way> {
  first = pieces.first() else return if tokens.is_empty() { [Map()] } else { [] }
  var ways = List<Way>()
  for size in 0..=tokens.size {
    held = copy tokens[..size]
    if first is :token(token) and held != [token] { continue }
    for way in ways_to_cut(pieces[1..], tokens[size..]) {
      var extended = copy way
      if first is :hole(hole) and extended.get_or_insert(hole, held) != held { continue }
      ways.push(extended)
    }
  }

  ways
}

pub fn spelled(pieces: [Piece], way: Way) -> List<Text> {
  pieces.flat_map(piece => match piece {
    :token(token) => List.filled(1, token)
    :hole(hole) => way[hole]
  })
}

pub fn way_of(fillings: [List<Text>]) -> Way {
  var way = Way()
  for hole, held in fillings { way[hole] = held }
  way
}

pub fn is_allowed(pattern: Pattern, way: Way) -> Bool {
  way.all((hole, held) => may_hold(pattern, hole, held))
    and has_whole_operands(pattern, pattern.before, way)
    and has_whole_operands(pattern, pattern.after, way)
    and has_whole_arguments(pattern, way)
}

// The rules that look at a filling alone, and not at what's ahead of it.
pub fn may_hold(
  pattern: Pattern,
  number: Size,
  held: [Text],
  purpose: Purpose = :grouping,
) -> Bool {
  hole = Piece.hole(number)
  if surrounds_edit(pattern, hole) { return true }

  marked = Change { before: pattern.before.map(mark), after: pattern.after.map(mark) }
  adds_hole = gained(marked.before, marked.after).any(is_hole_mark)
  call = if adds_hole { none } else { call_in(marked) }
  if call is some((point, name)) and point < name and not held.is_empty() {
    is_receiver = outside_brackets(marked.before[point..name]).has(mark(hole))
    if is_receiver and not is_operand(held) { return false }
  }

  is_behind_keyword = follows_keyword(pattern, hole)
  if is_behind_keyword {
    rest = held[Int(held.first() is some(first) and is_space(first))..]
    if not (rest.is_empty() or is_operand(rest)) { return false }
  }

  may_be_empty = is_behind_keyword or (call is not none and not is_repeated(pattern, hole))
  for side in [pattern.before, pattern.after] {
    for at, piece in side {
      if piece != hole { continue }
      is_unmarked = [at - 1, at + 1].any(next => side.get(next) is none | some(:hole(_)))
      if is_unmarked and held.is_empty() and not may_be_empty { return false }
      if (is_unmarked or is_between_pair(side, at)) and not has_whole_pairs(held) { return false }
    }
  }

  if is_repeated(pattern, hole) and not is_one_expression(held) { return false }
  if holds_argument(pattern, hole) and outside_brackets(held).has(",") { return false }
  not holds_operand(pattern, hole, purpose) or is_operand(held)
}

// Both sides begin alike as far as the hole, and the before side goes on. It's their first hole but
// for the surroundings, no bracket is open at it, and a word comes last ahead of it.
fn follows_keyword(pattern: Pattern, hole: Piece) -> Bool {
  [ahead, behind] = pattern.before.split_where(piece => piece == hole) else return false
  tokens = written_out(ahead)
  holes = ahead.filter(piece => piece is :hole(_))
  pattern.after.split_where(piece => piece == hole) is [also_ahead, _]
    and also_ahead == ahead
    and not behind.is_empty()
    and holes.all(piece => piece == ahead[0] and surrounds_edit(pattern, piece))
    and positions(tokens.size).all(at => not opens(tokens[at]) or is_closed(tokens[at..]))
    and last_word(tokens) is not none
}

// A token to stand for a piece. That of a hole may be part of an operand, but isn't a word.
fn mark(piece: Piece) -> Text {
  match piece {
    :token(token) => token
    :hole(hole) => "${hole}"
  }
}

fn is_hole_mark(token: Str) -> Bool { token.starts_with("$") }

pub fn surrounds_edit(pattern: Pattern, hole: Piece) -> Bool {
  begins_both = pattern.before.first() == hole and pattern.after.first() == hole
  ends_both = pattern.before.last() == hole and pattern.after.last() == hole
  hole is :hole(_) and (begins_both or ends_both) and not is_repeated(pattern, hole)
}

pub fn is_repeated(pattern: Pattern, hole: Piece) -> Bool {
  [pattern.before, pattern.after].any(side => side.count(piece => piece == hole) > 1)
}

// Some bracket ahead of the piece is still open, and some bracket behind it closes one.
pub fn is_between_pair(side: [Piece], at: Size) -> Bool {
  List.filled_by(at, from => depth(side[from..at])).has(1)
    and List.filled_by(side.size - at, size => depth(side[at..at + size + 1])).has(-1)
}

fn is_one_expression(tokens: [Text]) -> Bool {
  has_whole_pairs(tokens) and not outside_brackets(tokens).any(token => token is "," | ";" | "\n")
}

// The hole has only a comma and blanks between it and another, on the before side.
fn holds_argument(pattern: Pattern, hole: Piece) -> Bool {
  visible = pattern.before.filter(piece => not (piece is :token(token) and token.is_blank()))
  for at in 2..visible.size {
    row = visible[at - 2..at + 1]
    if row is [:hole(_), :token(","), :hole(_)] and row.has(hole) { return true }
  }

  false
}

// Inside brackets, what a hole beside a comma leaves out of its argument begins with a token that's
// written out, blanks aside. The before side stands between `lead` and `trail`.
pub fn has_whole_arguments(
  pattern: Pattern,
  way: Way,
  lead: [Text] = [],
  trail: [Text] = [],
) -> Bool {
  side = pattern.before
  tokens = lead + spelled(side, way) + trail
  starts = positions(side.size + 1).map(at => lead.size + spelled(side[..at], way).size)
  written = positions(side.size).filter(at => side[at] is :token(_)).map(at => starts[at])
  visible = positions(side.size).filter(at => not mark(side[at]).is_blank())
  for nth in 2..visible.size {
    row = visible[nth - 2..nth + 1]
    if row.map(at => side[at]) is not [:hole(_), :token(","), :hole(_)] { continue }

    comma = starts[row[1]]
    if positions(comma).all(at => not opens(tokens[at]) or is_closed(tokens[at..comma])) {
      continue
    }

    for (hole, step) in [(row[0], -1), (row[2], 1)] {
      left_out = argument_beside(tokens, comma, step)
        .filter(at => not (starts[hole] <= at < starts[hole + 1] or tokens[at].is_blank()))
      next = left_out.first() else continue
      if not (written.has(next) or surrounds_edit(pattern, side[hole])) { return false }
    }
  }

  true
}

// Returns the positions in the argument behind a comma, or ahead of it if `step` is -1, with the
// nearest first.
fn argument_beside(tokens: [Text], comma: Int, step: Int) -> List<Int> {
  all = positions(tokens.size)
  onward = if step > 0 { copy all[comma + 1..] } else { all[..comma].reversed() }
  size = positions(onward.size).find_where(n => {
    open = step * depth(onward[..n + 1].map(at => Piece.token(tokens[at])))
    open < 0 or (open == 0 and tokens[onward[n]] == ",")
  })

  onward[..size else onward.size]
}

fn positions(count: Int) -> List<Int> { List.filled_by(count, at => at) }

pub fn holds_operand(pattern: Pattern, hole: Piece, purpose: Purpose = :grouping) -> Bool {
  for at, piece in pattern.before {
    if purpose == :missing and piece == hole and is_between_pair(pattern.before, at) {
      return false
    }
  }

  [pattern.before, pattern.after].any(side => has_dot_after(side, hole)) and is_moved(pattern, hole)
}

fn has_dot_after(side: [Piece], hole: Piece) -> Bool {
  for at in 1..side.size {
    if side[at - 1] == hole and side[at] == :token(".") { return true }
  }

  false
}

// Whether the pattern moves, wraps or unwraps the hole.
fn is_moved(pattern: Pattern, hole: Piece) -> Bool {
  [ahead_was, behind_was] = pattern.before.split_where(piece => piece == hole) else return true
  [ahead_now, behind_now] = pattern.after.split_where(piece => piece == hole) else return true
  changes_places =
    pattern.before.any(other => other is :hole(_) and ahead_was.has(other) != ahead_now.has(other))
  if changes_places or depth(ahead_was) != depth(ahead_now) { return true }

  first = Change { before: last_tokens(ahead_was), after: last_tokens(ahead_now) }
  second = Change { before: first_tokens(behind_was), after: first_tokens(behind_now) }
  effects = [effect(first), effect(second)]
  if effects.any(tokens => tokens.is_empty()) or effects[0] == effects[1] { return false }

  first.after.first_items(first.before.size) == first.before
    or first.before.first_items(first.after.size) == first.after
    or (depth(ahead_was) > 0
      and has_dot_after(pattern.before, hole) != has_dot_after(pattern.after, hole))
}

// Returns "+x" for each token x that an edit gains, and "-x" for each that it loses.
fn effect(change: Change) -> Set<Text> {
  Set.of(
    gained(change.before, change.after).map(token => "+{token}")
      + gained(change.after, change.before).map(token => "-{token}")
  )
}

// Returns what's left of `after` when each token of `before` has been struck out of it once.
pub fn gained(before: [Text], after: [Text]) -> List<Text> {
  var left = copy after
  for token in before {
    if left.find(token) is some(at) { left.remove(at) }
  }

  left
}

// Returns the tokens ahead of the first hole.
fn first_tokens(pieces: [Piece]) -> List<Text> {
  written_out(pieces[..pieces.find_where(piece => piece is :hole(_)) else pieces.size])
}

fn last_tokens(pieces: [Piece]) -> List<Text> { first_tokens(pieces.reversed()).reversed() }

pub fn written_out(pieces: [Piece]) -> List<Text> {
  pieces.filter_map(piece => if piece is :token(token) { some(token) } else { none })
}

// Each filling that has to be an operand is the longest one that ends at its dot. `side` may be
// just a part of the pattern's, which comes after the tokens in `lead`.
pub fn has_whole_operands(
  pattern: Pattern,
  side: [Piece],
  way: Way,
  lead: [Text] = [],
  purpose: Purpose = :grouping,
) -> Bool {
  for at in 1..side.size {
    :hole(hole) = side[at - 1] else continue
    if side[at] != :token(".") or not holds_operand(pattern, side[at - 1], purpose) { continue }

    ahead = lead + spelled(side[..at], way)
    sizes = List.filled_by(ahead.size, n => n + 1)
    longest = sizes.filter(size => is_operand(ahead.last_items(size))).max()
    if longest != way[hole].size { return false }
  }

  true
}

fn is_operand(tokens: [Text]) -> Bool {
  links = outside_brackets(tokens)
  for at, link in links {
    is_lone_word = is_word(link) and not (at > 0 and is_word(links[at - 1]))
    if not (link == "." or is_hole_mark(link) or opens(link) or is_lone_word) { return false }
  }

  has_whole_pairs(tokens) and not tokens.is_empty()
}

// Returns the word ahead of the operand that the token at `at` is in or directly follows.
pub fn keyword(tokens: [Text], at: Size) -> Text? {
  start = positions(at).first_where(from => is_operand(tokens[from..at]))
  if start is none and tokens[at] != "." and not opens(tokens[at]) { return none }
  last_word(tokens[..start else at])
}

fn last_word(tokens: [Text]) -> Text? {
  match tokens.last_items(2).reversed() {
    [word, ..] if is_word(word) => word
    [gap, word] if is_space(gap) and is_word(word) => word
    else => none
  }
}

fn is_space(token: Str) -> Bool { token.is_blank() and token != "\n" }

// Returns the name that the calls of more than half of the changes have, and at least two.
pub fn most_called(changes: [Change]) -> Text? {
  names = changes.filter_map(call_name)
  names.first_where(name => {
    count = names.count(other => other == name)
    count >= 2 and 2 * count > changes.size
  })
}

pub fn call_name(change: Change) -> Text? { change.before[(try call_in(change)).1] }

// For a change that only adds tokens at one point, returns that point and where its call's name is.
// Where several points give the same change, it's the last of those that are in the fewest
// brackets.
fn call_in(change: Change) -> (Int, Int)? {
  Change { before, after } = change
  size = after.size - before.size
  if size <= 0 { return none }

  points = List
    .filled_by(before.size + 1, at => at)
    .filter(at => after[..at] + after[at + size..] == before)
  point = try points.min_by(at => (depth(before[..at].map(token => Piece.token(token))), -at))

  rounds = List.filled_by(before.size, at => at).filter(at => before[at] == "(")
  ahead = rounds.filter(at => at == point or (at > point and is_operand(before[point..at])))
  around = rounds.filter(at => at < point and not is_closed(before[at..point]))
  has_comma = after[point..point + size].has(",")
  bracket = try if has_comma or ahead.is_empty() { around.last() } else { ahead.first() }
  if is_word(try before.get(bracket - 1)) { (point, bracket - 1) } else { none }
}

// Whether the bracket that the tokens begin with is closed among them.
fn is_closed(tokens: [Text]) -> Bool {
  List.filled_by(tokens.size, end => has_whole_pairs(tokens[..end + 1])).has(true)
}

// Returns the tokens that no bracket is open at. A pair leaves just its opening bracket.
fn outside_brackets(tokens: [Text]) -> List<Text> {
  var outside = List<Text>(), open = 0
  for token in tokens {
    if open == 0 { outside.push(token) }
    if opens(token) { open += 1 }
    if closes(token) and open > 0 { open -= 1 }
  }

  outside
}

pub fn has_whole_pairs(tokens: [Text]) -> Bool {
  tokens.count(token => opens(token)) == tokens.count(token => closes(token))
    and not outside_brackets(tokens).any(token => closes(token))
}

fn depth(pieces: [Piece]) -> Int {
  written_out(pieces).sum(token => Int(opens(token)) - Int(closes(token)))
}

pub fn opens(token: Str) -> Bool { token is "(" | "[" | `{` }
pub fn closes(token: Str) -> Bool { token is ")" | "]" | `}` }
pub fn is_word(token: Str) -> Bool { token[0].is_letter() }
