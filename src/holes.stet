// What each of a pattern's holes may hold. Without these rules, a pattern could reproduce a change
// exactly and still mislead its reader.

import ./calls { written_call }
import ./keywords { keyword_hole }
import ./operands { continues_operand, is_ahead_of_dot, link_ahead, operand_holes }
import ./pattern { Pattern, Piece, holes_in }
import ./tokens { innermost_open_bracket, is_space, nesting, partners }

pub data Rule {
  // If a hole that moves or is copied could be empty, the pattern of one change with an extra edit
  // would also fit all the changes without it, and so hide among them.
  may_be_empty: Bool,

  // Between a pair of the pattern's brackets, a hole holds only whole pairs. Otherwise
  // `f(«0», x)` would pass for `f(g(a, x))`, where x went to the wrong call. The same goes for a
  // hole that has no token to mark one of its ends.
  is_balanced: Bool,

  // A repeated hole holds one expression, and so ends at a comma, a semicolon or a line break.
  is_repeated: Bool,

  // The hole holds a whole operand. Otherwise `«0».size() → len(«0»)` would pass for `a + b.size()`
  // → `len(a + b)`, and for `a.b.size()` → `a.len(b)`.
  is_operand: Bool = false,

  // The hole has no comma outside its own brackets. Otherwise `eq(«0», «1») → «0» == «1»` would
  // pass for `eq(a, b, c)` → `a, b == c`.
  is_argument: Bool = false,

  // The hole holds what a call is made on, so it's part of one operand. Otherwise
  // `await «0»get(«1»)` would pass for `await pay(a) + get(b)`.
  is_receiver: Bool = false,

  // The hole is part of one operand too, but may begin with the blank after its keyword. Otherwise
  // `def «0»(«1»):` would reach from one line's `def` to another's `if ready(a):`.
  follows_keyword: Bool = false,
}

pub const loosest = Rule { may_be_empty: true, is_balanced: false, is_repeated: false }

// A run of tokens, from `start` up to but not including `end`.
pub data Span { start: Size, end: Size }

pub fn Span.size(self) -> Int { @end - @start }

pub fn Span.is_in(self, tokens: [Text]) -> Bool { @start <= @end <= tokens.size }

pub spec fn Span.is_apart_from(self, other: Span) -> Bool {
  @end <= other.start or other.end <= @start
}

pub fn Span.of(self, tokens: [Text]) -> [Text] {
  require @is_in(tokens)

  tokens[@start..@end]
}

// Returns the rule for each hole, by its number.
pub fn rules_of(pattern: Pattern) -> List<Rule> {
  claim never panics
  claim result.size == pattern.holes()

  rules_with(pattern, operand_holes(pattern))
}

// The rules for a missed place. Brackets show where a hole ends without the operand rule, and a
// forgotten `len(a + b)` needs editing even though `«0».size()` wouldn't do for it.
pub fn place_rules_of(pattern: Pattern) -> List<Rule> {
  claim never panics
  claim result.size == pattern.holes()

  enclosed = enclosed_holes(pattern.before)
  rules_with(pattern, operand_holes(pattern).filter(hole => not enclosed.has(hole)))
}

fn rules_with(pattern: Pattern, operands: [Size]) -> List<Rule> {
  proved require every hole in operands { hole < pattern.holes() }
  claim result.size == pattern.holes()

  var rules = shape_rules_of(pattern)
  for hole in argument_holes(pattern) { rules[hole].is_argument = true }
  for hole in operands {
    rules[hole] = Rule { ..rules[hole], may_be_empty: false, is_balanced: true, is_operand: true }
  }

  rules
}

// Leaves out the operand rule and the argument rule. A filling that breaks one of those shows a
// different edit, where one that breaks these was only cut badly.
pub fn shape_rules_of(pattern: Pattern) -> List<Rule> {
  claim never panics
  claim result.size == pattern.holes()

  var rules = List.filled(max(hole_count(pattern.before), hole_count(pattern.after)), loosest)
  restrict(edit rules, pattern.before)
  restrict(edit rules, pattern.after)
  fit_to_call(edit rules, pattern)
  if keyword_hole(pattern) is some(hole) {
    rules[hole] = Rule { ..loosest, is_balanced: true, is_receiver: true, follows_keyword: true }
  }

  for hole in [leading_context(pattern), trailing_context(pattern)] {
    if hole is some(context) { rules[context] = loosest }
  }

  rules
}

fn restrict(edit rules: List<Rule>, side: [Piece]) {
  proved require holes_in(side) <= rules.size
  claim rules.size == old rules.size

  enclosed = enclosed_holes(side)
  var seen = Set<Size>()
  for at, piece in side {
    :hole(hole) = piece else continue
    edit rule = rules[hole]
    if seen.has(hole) { rule.is_repeated = true }
    seen.add(hole)

    is_between_tokens = side.get(at - 1) is some(:token(_)) and side.get(at + 1) is some(:token(_))
    if not is_between_tokens { rule.may_be_empty = false }
    if enclosed.has(hole) or rule.is_repeated or not is_between_tokens { rule.is_balanced = true }
  }
}

// A pattern that only adds tokens at a call that it names moves nothing, so its holes may be empty.
// Then `await «0»get(«1»)` stands for both `await get(a)` and `await db.get(b)`.
fn fit_to_call(edit rules: List<Rule>, pattern: Pattern) {
  proved require holes_in(pattern.before) <= rules.size
  claim rules.size == old rules.size

  call = written_call(pattern) else return
  for edit rule in rules { rule.may_be_empty = not rule.is_repeated }
  if call.name <= call.point { return }

  receiver = pattern.before[call.point..call.name]
  enclosed = enclosed_holes(receiver)
  for piece in receiver {
    if piece is :hole(hole) and not enclosed.has(hole) {
      rules[hole] = Rule { ..rules[hole], is_balanced: true, is_receiver: true }
    }
  }
}

// A hole's position on the before side. Its comma is ahead of it if `outward` is 1, and behind it
// if that's -1.
pub data ArgumentUse { piece: Size, outward: Int } where outward is -1 | 1

// Returns the holes that have only a comma and blanks between them and another hole, on the before
// side, in order. A context hole isn't one of them, though its neighbor may be.
pub fn argument_uses(pattern: Pattern) -> List<ArgumentUse> {
  claim every use in result { use.piece < pattern.before.size }

  side = pattern.before
  var found = List<ArgumentUse>()
  for right, piece in side {
    if piece is :hole(_) and hole_before_comma(side[..right]) is some(left) {
      found.push(ArgumentUse { piece: left, outward: -1 })
      found.push(ArgumentUse { piece: right, outward: 1 })
    }
  }

  contexts = [leading_context(pattern), trailing_context(pattern)]
  found.filter(use => side[use.piece] is :hole(hole) and not contexts.has(hole))
}

// The same holes, by their numbers. One may be there several times.
pub fn argument_holes(pattern: Pattern) -> List<Size> {
  claim every hole in result { hole < pattern.holes() }

  argument_uses(pattern)
    .filter_map(use => if pattern.before[use.piece] is :hole(hole) { some(hole) } else { none })
}

// If the pieces end with a hole, a comma and any blanks, returns the position of that hole.
pub fn hole_before_comma(pieces: [Piece]) -> Size? {
  claim if result is some(at) { at < pieces.size }

  comma = try pieces.find_last_where(is_not_blank)
  if pieces[comma] is not :token(",") { return none }
  at = try pieces[..comma].find_last_where(is_not_blank)
  if pieces[at] is :hole(_) { at } else { none }
}

pub fn is_not_blank(piece: Piece) -> Bool { not (piece is :token(token) and token.is_blank()) }

// Returns the holes that stand between a pair of brackets.
pub fn enclosed_holes(side: [Piece]) -> Set<Size> {
  paired = partners(side, piece_nesting)
  var depth = 0, enclosed = Set<Size>()
  for at, piece in side {
    if paired[at] is not none { depth += piece_nesting(piece) }
    if depth > 0 and piece is :hole(hole) { enclosed.add(hole) }
  }

  enclosed
}

pub fn piece_nesting(piece: Piece) -> Int {
  if piece is :token(token) { nesting(token) } else { 0 }
}

fn hole_count(side: [Piece]) -> Int {
  claim result == holes_in(side)

  var count = 0
  for piece in side {
    if piece is :hole(hole) { count = max(count, hole + 1) }
  }

  count
}

// A context hole begins both sides or ends both sides, and isn't used elsewhere. It holds whatever
// surrounds the edit.
pub fn leading_context(pattern: Pattern) -> Size? {
  context(pattern, try pattern.before.first(), try pattern.after.first())
}

pub fn trailing_context(pattern: Pattern) -> Size? {
  context(pattern, try pattern.before.last(), try pattern.after.last())
}

fn context(pattern: Pattern, before: Piece, after: Piece) -> Size? {
  :hole(hole) = before else return none
  if after == before and is_used_once(pattern, before) { hole } else { none }
}

fn is_used_once(pattern: Pattern, hole: Piece) -> Bool {
  pattern.before.count(piece => piece == hole) == 1
    and pattern.after.count(piece => piece == hole) == 1
}

// Whether a piece is a hole that the side uses just once.
pub fn is_free(piece: Piece, side: [Piece]) -> Bool {
  piece is :hole(_) and side.count(other => other == piece) == 1
}

// Whether the hole at `side[piece]` may have a filling that begins at `start`. Just ahead of its
// dot, an operand can't begin partway along a chain.
pub fn Rule.may_start(self, side: [Piece], piece: Size, tokens: [Text], start: Size) -> Bool {
  not (@is_operand and is_ahead_of_dot(side, piece)) or link_ahead(tokens, start) is none
}

// Returns the first place where a filling that begins at `start` may end.
pub fn Rule.first_end(self, tokens: [Text], start: Size) -> Size? {
  require start <= tokens.size
  claim if result is some(end) { start <= end <= tokens.size }

  if @may_be_empty { start } else { @next_end(tokens, start, start) }
}

// Given a place where a filling that begins at `start` may end, returns the next one.
pub fn Rule.next_end(self, tokens: [Text], start: Size, end: Size) -> Size? {
  require start <= end
  claim if result is some(next) { end < next <= tokens.size }

  token = try tokens.get(end)
  if @is_argument and token == "," and innermost_open_bracket(tokens[start..end]) is none {
    return none
  }

  if not @is_balanced { return end + 1 }
  if @is_repeated and (token == "," or token == ";" or token.has('\n')) { return none }
  if @follows_keyword and end == start and is_space(token) { return end + 1 }
  if (@is_operand or @is_receiver) and not continues_operand(tokens, start, end) { return none }

  var depth = 0
  for at in end..tokens.size {
    depth += nesting(tokens[at])
    if depth < 0 { return none }
    if depth == 0 { return at + 1 }
  }

  none
}

pub fn Rule.allows(self, filling: [Text]) -> Bool {
  var end = @first_end(filling, 0) else return false
  while end < filling.size {
    decreases filling.size - end

    end = @next_end(filling, 0, end) else return false
  }

  true
}
