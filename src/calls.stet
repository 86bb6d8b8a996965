// The call rule: which call a change is about, if it only adds tokens at one point.

import ./holes { Span, piece_nesting }
import ./operands { continues_operand }
import ./pattern { Change, Pattern, Piece }
import ./runs { common_prefix, common_suffix }
import ./tokens { innermost_open_bracket, is_word, nesting }

// Positions on the before side: where the tokens are added, and the call's name. Its opening
// bracket comes right after the name.
pub data Call { point: Size, name: Size }

pub spec fn Call.is_in(self, tokens: [Text]) -> Bool {
  @point <= tokens.size and tokens.get(@name + 1) == "("
}

// Returns none unless the change only adds tokens at one point, and its call has a name.
pub fn call_of(change: Change) -> Call? {
  claim if result is some(call) { call.is_in(change.before) }

  point = try added_at(change.before, change.after, nesting)
  added = change.after[point..point + change.after.size - change.before.size]
  call_at(change.before, point, added.has(","))
}

pub fn call_name(change: Change) -> Text? { change.before[(try call_of(change)).name] }

// The same for the change that puts `edited` in place of a span of the tokens.
pub fn call_name_in(tokens: [Text], span: Span, edited: [Text]) -> Text? {
  proved require span.is_in(tokens)

  was = span.of(tokens)
  point = try added_at(was, edited, nesting)
  added = edited[point..point + edited.size - was.size]
  tokens[(try call_at(tokens, span.start + point, added.has(","))).name]
}

// The same for a pattern that writes out the name, with positions among its pieces.
pub fn written_call(pattern: Pattern) -> Call? {
  claim if result is some(call) {
    call.point <= pattern.before.size and call.name < pattern.before.size
  }

  point = try added_at(pattern.before, pattern.after, piece_nesting)
  added = pattern.after[point..point + pattern.after.size - pattern.before.size]
  if added.any(piece => piece is :hole(_)) { return none }

  // Like a dot, a hole links the parts of an operand and isn't a name.
  tokens: List<Text> = pattern.before.map(piece => if piece is :token(token) { token } else { "." })
  call_at(tokens, point, added.has(:token(",")))
}

// Several points may give the same result, as when `g(b), ` goes ahead of `g(a)`. This returns the
// last of those that are in the fewest brackets.
pub fn added_at<T: Equal>(before: [T], after: [T], nesting_of: pure fn(T) -> Int) -> Size? {
  claim if result is some(at) { at <= before.size < after.size }

  (first, last) = (before.size - common_suffix(before, after), common_prefix(before, after))
  if after.size <= before.size or first > last { return none }

  var point = first, depth = 0
  for at in first..last {
    depth = max(depth + nesting_of(before[at]), 0)
    if depth == 0 { point = at + 1 }
  }

  point
}

fn call_at(tokens: [Text], point: Size, adds_comma: Bool) -> Call? {
  proved require point <= tokens.size
  claim if result is some(call) { call.is_in(tokens) }

  following = if adds_comma { none } else { first_round_bracket(tokens, point) }
  bracket = try (following else round_bracket_around(tokens, point))
  if is_word(try tokens.get(bracket - 1)) { Call { point, name: bracket - 1 } } else { none }
}

// Returns the first round bracket in the chain of the operand that begins at `start`.
pub fn first_round_bracket(tokens: [Text], start: Size) -> Size? {
  claim if result is some(at) { tokens.get(at) == "(" }

  var depth = 0
  for at in start..tokens.size {
    if depth == 0 and tokens[at] == "(" { return at }
    if depth == 0 and not continues_operand(tokens, start, at) { return none }
    depth += nesting(tokens[at])
  }

  none
}

fn round_bracket_around(tokens: [Text], point: Size) -> Size? {
  proved require point <= tokens.size
  claim if result is some(at) { tokens.get(at) == "(" }

  var end = point
  while innermost_open_bracket(tokens[..end]) is some(opening) {
    decreases end

    if tokens[opening] == "(" { return opening }
    end = opening
  }

  none
}
