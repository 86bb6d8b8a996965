// Finds where a pattern's after side is there already, whole or cut short. Such a place may still
// fit the before side.

import ../ends { Sought }
import ../holes { Rule, hole_before_comma, is_free, piece_nesting, shape_rules_of }
import ../pattern { Pattern, Piece, holes_in, tokens_in }
import ../runs { common_prefix, common_suffix }
import ../scan { Scanner }
import ../tokens { is_separator, is_word, partners, with_brackets_closed, without_last_blanks }
import ./kept { Kept }

// The after side of a pattern that adds tokens.
pub type AfterSide {
  whole: Scanner,
  inside_brackets: Scanner?,
  without_separators: Scanner,

  // A wrap may be closed in a later stretch, unless its closing is all that's added.
  may_end_later: Bool,
}

pub fn AfterSide.new(pattern: Pattern, sought: Sought) -> AfterSide {
  proved require sought.is_of(pattern)
  claim never panics

  Sought { before, after, .. } = sought
  rules = loose_rules(pattern)

  // An edit that only adds separators between arguments would be lost along with their count.
  any_count = with_any_count(after)
  shows_edit = tokens_in(any_count).size > tokens_in(with_any_count(before)).size
  side = if shows_edit { any_count } else { copy after }
  AfterSide {
    whole: Scanner(side, rules),
    inside_brackets: if inside_brackets(before, side) is some(inside) {
      Scanner(inside, rules)
    } else {
      none
    },
    without_separators: Scanner(without_separators(side), rules),
    may_end_later: left_open(after) == left_open(before),
  }
}

// Returns the positions of the tokens that the side writes out, wherever it fits.
pub fn AfterSide.found_in(self, tokens: [Text]) -> Set<Size> {
  closed = if @may_end_later { with_brackets_closed(tokens) } else { copy tokens }
  var places = @whole.places(closed)
  if @inside_brackets is some(inside) { places.append(inside.places(closed)) }
  Set.of(places.flat_map(place => place.written))
}

pub fn AfterSide.made_in(self, tokens: [Text], kept: Kept) -> Set<Size> {
  proved require kept.size == tokens.size

  made_by_change(@without_separators, tokens, kept)
}

// An after side that's cut short once it has shown the edit, whether or not that adds tokens.
pub type BegunSide { up_to_edit: Scanner, without_separators: Scanner }

// Returns none if that can't happen at a place that fits the before side.
pub fn BegunSide.of(pattern: Pattern, sought: Sought) -> BegunSide? {
  proved require sought.is_of(pattern)
  claim never panics

  Sought { before, after, .. } = sought
  written = Pattern { before, after }.tokens()
  stays = Set.of(written.after)
  if written.before.any(token => is_word(token) and not stays.has(token)) { return none }

  rules = loose_rules(pattern)
  (was, now) = (with_any_count(before), with_any_count(after))
  BegunSide {
    up_to_edit: try up_to_edit(was, now, rules),
    without_separators: try up_to_edit(without_separators(was), without_separators(now), rules),
  }
}

// A line may be broken where the after side has a blank, as in `f(ctx, «0»)`.
pub fn BegunSide.found_in(self, tokens: [Text]) -> Set<Size> {
  Set.of(@up_to_edit.places(without_last_blanks(tokens)).flat_map(place => place.written))
}

pub fn BegunSide.made_in(self, tokens: [Text], kept: Kept) -> Set<Size> {
  proved require kept.size == tokens.size

  made_by_change(@without_separators, tokens, kept)
}

// Returns the positions of a side's tokens among a change's after tokens, where the change wrote
// some of them. Its separators don't matter, so `f() → f(ctx)` makes `f(«0», ctx)`. But an `f(ctx)`
// that was there already may need a second one.
fn made_by_change(side: Scanner, tokens: [Text], kept: Kept) -> Set<Size> {
  proved require kept.size == tokens.size
  claim never panics

  visible = List.filled_by(tokens.size, at => Size(at)).filter(at => not is_separator(tokens[at]))
  var made = Set<Size>()
  for place in side.places(visible.map(at => tokens[at])) {
    written = place.written.map(at => visible[at])
    if written.any(at => kept[at] is none) { made.extend(written) }
  }

  made
}

// A finished place may have nothing in a hole, as where its stretch ends at `return Ok(`.
fn loose_rules(pattern: Pattern) -> List<Rule> {
  claim result.size == pattern.holes()

  shape_rules_of(pattern).map(rule => Rule { ..rule, may_be_empty: not rule.is_repeated })
}

fn without_separators(side: [Piece]) -> List<Piece> {
  claim holes_in(result) <= holes_in(side)

  side.filter(piece => not (piece is :token(token) and is_separator(token)))
}

// Returns a scanner for the after side, which may be cut short once it has the last token that the
// edit writes. Blanks and closing brackets don't count.
fn up_to_edit(before: [Piece], after: [Piece], rules: [Rule]) -> Scanner? {
  proved require holes_in(after) <= rules.size

  marks = List.filled_by(after.size, at => Size(at)).filter(at => is_mark(after[at]))
  (was, now) = (before.filter(is_mark), marks.map(at => after[at]))
  head = common_prefix(was, now)
  end = now.size - common_suffix(was[head..], now[head..])
  if end == head { none } else { Scanner.cut_short(after, rules, marks[end - 1] + 1) }
}

fn is_mark(piece: Piece) -> Bool {
  piece is :token(token) and not token.is_blank() and piece_nesting(piece) >= 0
}

fn left_open(side: [Piece]) -> Int { side.sum(piece => piece_nesting(piece)) }

// Returns a side with one hole for each row of arguments. Otherwise the finished
// `f(a, ctx, b)` would be missed by the pattern for calls with three arguments.
fn with_any_count(side: [Piece]) -> List<Piece> {
  claim every piece in result { side.has(piece) }

  var pieces = List<Piece>()
  for piece in side {
    if piece is :hole(_)
        and hole_before_comma(pieces) is some(at)
        and is_free(pieces[at], side)
        and is_free(piece, side) {
      pieces.truncate(at + 1)
    } else {
      pieces.push(piece)
    }
  }

  pieces
}

// Returns what the after side has inside a pair of brackets that both sides begin with. Otherwise
// `(get(«0»)) → (str(get(«0»)))` would take the brackets of a finished `str(get(a))` for its own.
fn inside_brackets(before: [Piece], after: [Piece]) -> List<Piece>? {
  claim if result is some(found) { holes_in(found) <= holes_in(after) }

  some(some(closing)) = partners(after, piece_nesting).first() else return none
  if closing == 0 or before.first() != after.first() { return none }

  // A hole at the start would be tried from every token, and says nothing.
  first = try after[1..closing].find_where(piece => not is_free(piece, after))
  inside = after[1 + first..closing]

  // If the edit only doubles the brackets, what's inside them doesn't show that it was made.
  written = Pattern { before, after: inside }.tokens()
  if written.after.size > written.before.size { inside } else { none }
}
