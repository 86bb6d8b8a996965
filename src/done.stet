// Finds where the tokens that a pattern adds are there already. Such a place may still fit the
// pattern's before side, but it wasn't missed.

import ./holes { Rule, hole_before_comma, is_free, piece_nesting }
import ./pattern { Pattern, Piece, holes_in }
import ./scan { Scanner }
import ./tokens { is_separator, partners, with_brackets_closed }

pub type Done {
  whole: Scanner,
  inside_brackets: Scanner?,
  without_separators: Scanner,

  // A wrap may be closed in a later stretch, unless its closing is all that's added.
  may_end_later: Bool,
}

// `before` and `after` are the parts of the pattern's sides that are looked for.
pub fn Done.new(before: [Piece], after: [Piece], shape_rules: [Rule]) -> Done {
  proved require holes_in(after) <= shape_rules.size
  claim never panics

  // A finished place may have nothing in a hole, as where its stretch ends at `return Ok(`.
  rules = shape_rules.map(rule => Rule { ..rule, may_be_empty: not rule.is_repeated })
  side = with_any_count(after)
  visible = side.filter(piece => not (piece is :token(token) and is_separator(token)))
  Done {
    whole: Scanner(side, rules),
    inside_brackets: if inside_brackets(before, side) is some(inside) {
      Scanner(inside, rules)
    } else {
      none
    },
    without_separators: Scanner(visible, rules),
    may_end_later: left_open(after) == left_open(before),
  }
}

// Returns the positions of the tokens that the after side writes out, wherever it fits.
pub fn Done.found_in(self, tokens: [Text]) -> Set<Size> {
  closed = if @may_end_later { with_brackets_closed(tokens) } else { copy tokens }
  var places = @whole.places(closed)
  if @inside_brackets is some(inside) { places.append(inside.places(closed)) }
  Set.of(places.flat_map(place => place.written))
}

// The same for a change's after tokens, where `kept` is none for each that the change wrote. Its
// separators don't matter, so `f() → f(ctx)` makes `f(«0», ctx)`. But an `f(ctx)` that was there
// already may need a second one.
pub fn Done.made_in(self, tokens: [Text], kept: [Size?]) -> Set<Size> {
  proved require kept.size == tokens.size
  claim never panics

  visible = List.filled_by(tokens.size, at => Size(at)).filter(at => not is_separator(tokens[at]))
  var made = Set<Size>()
  for place in @without_separators.places(visible.map(at => tokens[at])) {
    written = place.written.map(at => visible[at])
    if written.any(at => kept[at] is none) { made.extend(written) }
  }

  made
}

fn left_open(side: [Piece]) -> Int { side.sum(piece => piece_nesting(piece)) }

// Returns a side with one hole for each row of arguments. Otherwise the finished
// `f(a, ctx, b)` would be missed by the pattern for calls with three arguments.
fn with_any_count(side: [Piece]) -> List<Piece> {
  claim every piece in result { side.has(piece) }

  var pieces = List<Piece>()
  for piece in side {
    if piece is :hole(_)
        and hole_before_comma(pieces) is some(at)
        and is_free(pieces[at], side)
        and is_free(piece, side) {
      pieces.truncate(at + 1)
    } else {
      pieces.push(piece)
    }
  }

  pieces
}

// Returns what the after side has inside a pair of brackets that both sides begin with. Otherwise
// `(get(«0»)) → (str(get(«0»)))` would take the brackets of a finished `str(get(a))` for its own.
fn inside_brackets(before: [Piece], after: [Piece]) -> List<Piece>? {
  claim if result is some(found) { holes_in(found) <= holes_in(after) }

  some(some(closing)) = partners(after, piece_nesting).first() else return none
  if closing == 0 or before.first() != after.first() { return none }

  // A hole at the start would be tried from every token, and says nothing.
  first = try after[1..closing].find_where(piece => not is_free(piece, after))
  inside = after[1 + first..closing]

  // If the edit only doubles the brackets, what's inside them doesn't show that it was made.
  written = Pattern { before, after: inside }.tokens()
  if written.after.size > written.before.size { inside } else { none }
}
