// Tells finished places from missed ones, for a pattern that only makes one insertion twice or
// more. `get(«0») → await get(await «0»)` fits `await get(m)`, which has one `await` and needs no
// other.

import ../ends { Sought }
import ../operands { operand_start }
import ../pattern { Pattern }
import ../scan { Place }
import ../summary { Group, can_be_filled }
import ../tokens { innermost_open_bracket, is_word, nesting, without_last_blanks }
import ./insertions { Insertion, insertions_in }

// Where to look for the name that an insertion goes with. It's `f` in each of `await a.f()`,
// `f().unwrap()` and `f(a, ctx)`. Where there's no name for each insertion, as in `f(&a, &b)`, the
// token ahead of it stands in for one.
type Anchor = following | preceding | enclosing | token_ahead

pub type InsertedOften {
  insertions: List<Insertion>,
  anchor: Anchor,
  names: Set<Text>,   // Those that the insertion goes with in the group's changes.
  first_piece: Size,  // Where on the before side a place's pieces start.
} where insertions.size >= 2

// Returns none if the group's pattern does anything else.
pub fn InsertedOften.of(group: Group, sought: Sought) -> InsertedOften? {
  proved require can_be_filled(group) and sought.is_of(group.pattern)

  Pattern { before, after } = group.pattern
  tail = sought.padding.tail
  var insertions = try insertions_in(before[..before.size - tail], after[..after.size - tail])

  // The end of a wrap belongs with its start.
  insertions.retain(insertion => insertion.added.sum(token => nesting(token)) >= 0)
  are_alike = insertions.size >= 2
    and insertions.all(insertion => insertion.added.sorted() == insertions[0].added.sorted())
    and group.pattern.tokens().tally().all(((_, count)) => count % insertions.size == 0)
  if not are_alike { return none }

  candidates = Anchor.all.filter_map(anchor => {
    names = try names_in(group, insertions, anchor)
    InsertedOften { insertions, anchor, names, first_piece: sought.start }
  })

  candidates.min_by(each => (each.anchor == :token_ahead, each.names.size))
}

// Whether a place has the insertion, and has it for each of the names there.
pub fn InsertedOften.is_finished(self, place: Place, tokens: [Text]) -> Bool {
  proved require place.is_in(tokens)

  var edits = 0
  for insertion in @insertions {
    at = position(place, insertion.piece - @first_piece, tokens) else continue

    // The tokens may have gone into the hole on either side.
    if [at - insertion.added.size, at].any(start => is_added_at(insertion, start, place, tokens)) {
      edits += 1
    } else if @anchor.name_at(tokens, at) is some(name) and @names.has(tokens[name]) {
      return false
    }
  }

  max(edits, times_added(@insertions[0], place, tokens)) >= max(@times_needed(place, tokens), 1)
}

// A mere comma or bracket calls for no insertion inside a filling's own brackets.
fn InsertedOften.times_needed(self, place: Place, tokens: [Text]) -> Int {
  proved require place.is_in(tokens)

  var count = 0, depth = 0
  for at in place.span.start..place.span.end {
    if place.written_in(at, at + 1) == 0 { depth += nesting(tokens[at]) }
    if @names.has(tokens[at]) and (@anchor != :token_ahead or depth <= 0) { count += 1 }
  }

  count
}

// Returns the token that a piece starts at, or none if that could be anywhere, as between two
// holes. A hole that was left off the front is taken to hold the operand there.
fn position(place: Place, piece: Int, tokens: [Text]) -> Size? {
  proved require place.is_in(tokens)
  claim if result is some(at) { at <= tokens.size }

  if piece == -1 { return operand_start(tokens, place.span.start) }
  if piece == place.pieces.size { return place.span.end }

  at = (try place.pieces.get(piece)).start
  if place.written_in(at - 1, at + 1) > 0 { at } else { none }
}

// Counts the insertions anywhere in a place, including those deep in its holes.
fn times_added(insertion: Insertion, place: Place, tokens: [Text]) -> Int {
  var count = 0
  for start in operand_start(tokens, place.span.start) - insertion.added.size..=place.span.end {
    count += Int(is_added_at(insertion, start, place, tokens))
  }

  count
}

// The tokens that the pattern's before side writes out weren't added.
fn is_added_at(insertion: Insertion, start: Int, place: Place, tokens: [Text]) -> Bool {
  require start <= 1 << 56

  // A line may be broken where they end in a blank, as in `get(ctx,`.
  is_broken = place.is_cut_short and start + insertion.added.size > without_last_blanks(tokens).size
  added = if is_broken { without_last_blanks(insertion.added) } else { insertion.added[..] }
  end = start + added.size
  0 <= start
    and end <= tokens.size
    and tokens[start..end] == added
    and place.written_in(start, end) < added.size
}

// Returns none unless every insertion has a name of its own. Names that vary at every insertion are
// only what happened to be there, unless they're all called.
fn names_in(group: Group, insertions: [Insertion], anchor: Anchor) -> Set<Text>? {
  proved require can_be_filled(group)
  proved require every insertion in insertions { insertion.piece <= group.pattern.before.size }

  var by_insertion = insertions.map(_ => Set<Text>()), are_called = true
  for each in group.occurrences {
    var tokens = List<Text>(), starts: List<Size> = [0]
    for piece in group.pattern.before {
      match piece {
        :token(token) => tokens.push(token)
        :hole(hole) => tokens.extend(each.fillings[hole])
      }

      starts.push(tokens.size)
    }

    var found = Set<Int>()
    for at, insertion in insertions {
      name = try anchor.name_at(tokens, starts[insertion.piece])
      if not found.add(name) { return none }
      by_insertion[at].add(tokens[name])
      if tokens.get(name + 1) != "(" { are_called = false }
    }
  }

  if not are_called and by_insertion.all(names => names.size > 1) { return none }
  Set.of(by_insertion.flat_map(names => names.keys()))
}

// Returns the position of the name that an insertion at `at` would go with.
fn Anchor.name_at(self, tokens: [Text], at: Size) -> Int? {
  require at <= tokens.size
  claim if result is some(name) { 0 <= name < tokens.size }

  found = match self {
    :following => {
      var last = at + try tokens[at..].find_where(token => not token.is_blank())
      while tokens.get(last + 1) == "." { last += 2 }
      last
    }
    :preceding => {
      last = try tokens[..at].find_last_where(token => token != "." and not token.is_blank())
      if nesting(tokens[last]) < 0 { try call_around(tokens, last) } else { last }
    }
    :enclosing => try call_around(tokens, at)
    :token_ahead => return tokens[..at].find_last_where(token => not token.is_blank())
  }

  if is_word(try tokens.get(found)) { found } else { none }
}

// Returns the position just ahead of the brackets that `at` is in.
fn call_around(tokens: [Text], at: Size) -> Int? {
  require at <= tokens.size

  (try innermost_open_bracket(tokens[..at])) - 1
}
