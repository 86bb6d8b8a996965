// Finds the runs of tokens that one side of a pattern fits. Unlike the search in fit.stet, this one
// never gives up, since a place that it skipped would go unseen.

import ./holes { Rule, Span, piece_nesting }
import ./pattern { Piece, holes_in }
import ./tokens { innermost_open_bracket, nesting, partners, without_last_breaks }

pub type Scanner {
  pub readonly pieces: List<Piece>,
  rules: List<Rule>,

  // For each piece that repeats a hole, the piece where that hole was first used.
  earlier_use: List<Size?>,

  // The first uses of the holes that are repeated.
  repeated: List<Size>,

  // How many pieces a place has at least. If that isn't all of them, the places are cut short, and
  // each ends ahead of a piece in `cuts`.
  pub readonly needed: Size,
  cuts: Set<Size> = Set(),
}
  claim @needed <= @pieces.size and every cut in @cuts { @needed <= cut < @pieces.size }
  claim holes_in(@pieces) <= @rules.size and @earlier_use.size == @pieces.size
  claim every at, earlier in @earlier_use {
    if earlier is some(first) { first < at }
  }

// Where a pattern fits, where each of its pieces is, and where the tokens that it writes out are.
// If it's cut short, the later pieces are left out, and its last hole may be unfinished.
pub data Place { span: Span, pieces: List<Span>, written: List<Size>, is_cut_short: Bool }

pub spec fn Place.is_in(self, tokens: [Text]) -> Bool {
  @span.is_in(tokens)
    and (every span in @pieces { span.is_in(tokens) })
    and every at in @written { at < tokens.size }
}

// Every token that the pieces write out is in the place.
pub spec fn Place.shows(self, pieces: [Piece], tokens: [Text]) -> Bool {
  @is_in(tokens) and every piece in pieces {
    if piece is :token(token) { tokens[@span.start..@span.end].has(token) }
  }
}

// The place has the pieces that are needed, and runs to the end if it's cut short.
pub spec fn Scanner.has_place(self, place: Place, tokens: [Text]) -> Bool {
  place.shows(@pieces[..@needed], tokens)
    and place.is_cut_short == (@needed < @pieces.size)
    and if place.is_cut_short { place.span.end == tokens.size }
}

// Returns how many of the tokens from `start` up to `end` the pattern writes out.
pub fn Place.written_in(self, start: Int, end: Int) -> Int {
  @written.partition_point(at => at < end) - @written.partition_point(at => at < start)
}

// All that the rest of a search depends on: a piece, where it ends, and what the repeated holes
// hold. A hole that depends on its start is listed with those.
type State = (Size, Size, List<Span>)

// For a hole's piece and a place where it may end, the first such place from there on that has the
// pattern's next tokens. Every start shares these, so no hole walks over a token twice.
type Stops = Map<(Size, Size), Size?>

spec fn are_ahead(stops: Stops, tokens: [Text]) -> Bool {
  every key, stop in stops {
    if stop is some(end) { key.1 <= end <= tokens.size }
  }
}

// `rules` has the rule for each hole, by its number.
pub fn Scanner.new(take pieces: List<Piece>, take rules: List<Rule>) -> Scanner {
  proved require holes_in(pieces) <= rules.size
  claim result.pieces == old pieces and result.needed == old pieces.size

  var first_uses = Map<Size, Size>(), earlier_use = List<Size?>(), repeated = List<Size>()
  for at, piece in pieces {
    first = if piece is :hole(hole) { first_uses.get_or_insert(hole, at) } else { at }
    earlier_use.push(if first < at { first } else { none })
    if first < at { repeated.push_unique(first) }
  }

  Scanner { needed: pieces.size, pieces, rules, earlier_use, repeated }
}

// Returns a scanner for the places that are cut short: the tokens end inside a pair of the pieces'
// brackets, after the first `needed` pieces, and could go on to fit. Returns none if there's no
// such pair.
pub fn Scanner.cut_short(pieces: [Piece], rules: [Rule], needed: Size) -> Scanner? {
  proved require holes_in(pieces) <= rules.size and needed <= pieces.size
  claim if result is some(scanner) {
    scanner.pieces == pieces and scanner.needed == needed < pieces.size
  }

  paired = partners(pieces, piece_nesting)
  var depth = 0, cuts = Set<Size>()
  for at, piece in pieces {
    if depth > 0 and at >= needed { cuts.add(at) }
    if paired[at] is not none { depth += piece_nesting(piece) }
  }

  if cuts.is_empty() { none } else { Scanner { ..Scanner(pieces, rules), needed, cuts } }
}

// Returns a place for each token that one starts at. Each hole there holds as little as it can.
pub fn Scanner.places(self, tokens: [Text]) -> List<Place> {
  claim never panics
  claim terminates
  claim every place in result { @has_place(place, tokens) }

  is_cut_short = @needed < @pieces.size
  if is_cut_short and innermost_open_bracket(tokens) is none { return [] }

  // A line may be broken anywhere, even where the pattern has a blank.
  searched = if is_cut_short { without_last_breaks(tokens) } else { tokens }
  var places = List<Place>(), tried = Set<State>(), stops = Stops()
  for start in 0..searched.size {
    spans = @spans_from(start, searched, edit tried, edit stops) else continue

    // What was tried is only known to lead nowhere if the search failed.
    tried = Set()
    if is_cut_short and spans.size == @pieces.size { continue }

    var written = List<Size>()
    for at, piece in @pieces[..spans.size] {
      invariant every position in written { position < tokens.size }

      if piece is :token(_) { written.push(spans[at].start) }
    }

    end = if is_cut_short { tokens.size } else { spans.last()?.end else start }
    places.push(Place { span: Span { start, end }, pieces: spans, written, is_cut_short })
  }

  places
}

// Returns the tokens that each piece covers.
fn Scanner.spans_from(
  self,
  start: Size,
  tokens: [Text],
  edit tried: Set<State>,
  edit stops: Stops,
) -> List<Span>? {
  proved require start <= tokens.size and are_ahead(stops, tokens)
  claim terminates
  claim are_ahead(stops, tokens)
  claim if result is some(found) {
    (found.size == @pieces.size or @may_cut(found, tokens)) and @has_found(found, start, tokens)
  }

  var spans = List<Span>()
  while spans.size < @pieces.size and not @may_cut(spans, tokens) {
    invariant @has_found(spans, start, tokens) and are_ahead(stops, tokens)
    decreases cuts_left(spans, @pieces.size)

    spec had = spans
    var next = @shortest(spans, spans.last()?.end else start, tokens, edit stops)
    while not (next is some(span) and @is_new(spans, span, edit tried)) {
      invariant spans.size <= had.size and spans == had[..spans.size] and are_ahead(stops, tokens)
      invariant if next is some(span) {
        @may_follow(spans, span, start, tokens)
          and (spans.size == had.size or span.end > had[spans.size].end)
      }

      last = try spans.pop()
      next = @longer(spans.size, last, tokens, edit stops)
    }

    spans.push(next else never)
    proof fewer_cuts_left(had, spans, @pieces.size)
  }

  spans
}

fn Scanner.may_cut(self, spans: [Span], tokens: [Text]) -> Bool {
  spans.last()?.end == tokens.size and @cuts.has(spans.size)
}

// The spans are those of the first few pieces.
spec fn Scanner.has_found(self, spans: [Span], start: Size, tokens: [Text]) -> Bool {
  spans.size <= @pieces.size and every at, span in spans {
    start <= span.start
      and covers(@pieces[at], span, tokens)
      and every earlier in 0..at { spans[earlier].end <= span.start }
  }
}

spec fn Scanner.may_follow(self, spans: [Span], span: Span, start: Size, tokens: [Text]) -> Bool {
  spans.size < @pieces.size
    and start <= span.start
    and covers(@pieces[spans.size], span, tokens)
    and every earlier in spans { earlier.end <= span.start }
}

spec fn covers(piece: Piece, span: Span, tokens: [Text]) -> Bool {
  span.is_in(tokens)
    and if piece is :token(token) { span.start < span.end and tokens[span.start] == token }
}

// A number with a digit for each piece, which is lower the further on that its span ends, and
// highest if it has no span yet. So it falls as the search goes on.
spec fn cuts_left(spans: [Span], pieces: Int) -> Int {
  claim result >= 0

  if pieces <= 0 { return 0 }
  digit = if pieces <= spans.size { (1 << 56) - spans[pieces - 1].end } else { 1 << 57 }
  cuts_left(spans, pieces - 1) * (1 << 58) + digit
}

proof fn fewer_cuts_left(had: [Span], spans: [Span], pieces: Int) {
  require 1 <= spans.size <= had.size + 1, every at in 0..spans.size - 1 { spans[at] == had[at] }
  require spans.size > had.size or spans[spans.size - 1].end > had[spans.size - 1].end
  claim if pieces < spans.size {
    cuts_left(spans, pieces) == cuts_left(had, pieces)
  } else {
    cuts_left(spans, pieces) < cuts_left(had, pieces)
  }

  if pieces > 0 { fewer_cuts_left(had, spans, pieces - 1) }
}

// Returns the shortest span at `start` for the piece that follows those in `spans`.
fn Scanner.shortest(self, spans: [Span], start: Size, tokens: [Text], edit stops: Stops) -> Span? {
  proved require spans.size < @pieces.size and start <= tokens.size and are_ahead(stops, tokens)
  proved require every span in spans { span.is_in(tokens) }
  claim are_ahead(stops, tokens)
  claim if result is some(span) {
    span.start == start and covers(@pieces[spans.size], span, tokens)
  }

  end = match @pieces[spans.size] {
    :token(token) => if tokens.get(start) == token { start + 1 } else { return none }
    :hole(hole) if not @rules[hole].may_start(@pieces, spans.size, tokens, start) => return none
    :hole(hole) => if @earlier_use[spans.size] is some(earlier) {
      held = spans[earlier].of(tokens)
      found = tokens[start..].first_items(held.size)
      may_go_on = @cuts.has(spans.size + 1) and held[..found.size] == found
      if found == held or may_go_on { start + found.size } else { return none }
    } else {
      first_end = @rules[hole].first_end(tokens, start) else @cut_end(spans.size, tokens, start)
      first = Span { start, end: try first_end }
      try @next_stop(spans.size, @rules[hole], first, tokens, edit stops)
    }
  }

  Span { start, end }
}

fn Scanner.longer(self, piece: Size, span: Span, tokens: [Text], edit stops: Stops) -> Span? {
  proved require piece < @pieces.size and span.is_in(tokens) and are_ahead(stops, tokens)
  claim are_ahead(stops, tokens)
  claim if result is some(next) {
    next.start == span.start and next.end > span.end and covers(@pieces[piece], next, tokens)
  }

  :hole(hole) = @pieces[piece] else return none
  if @earlier_use[piece] is not none { return none }
  end = @rules[hole].next_end(tokens, span.start, span.end) else @cut_end(piece, tokens, span.end)
  next = Span { start: span.start, end: try end }
  Span { start: span.start, end: try @next_stop(piece, @rules[hole], next, tokens, edit stops) }
}

// A hole's rule only stops it at an opening bracket if that's never closed. Then the hole takes the
// rest of the tokens, if its place may be cut short there.
fn Scanner.cut_end(self, piece: Size, tokens: [Text], stop: Size) -> Size? {
  proved require piece < @pieces.size
  claim if result is some(end) { stop < end == tokens.size }

  if nesting(try tokens.get(stop)) > 0 and @cuts.has(piece + 1) { tokens.size } else { none }
}

// Given a span that a hole may cover, returns its first end from there on that's worth trying.
fn Scanner.next_stop(
  self,
  piece: Size,
  rule: Rule,
  span: Span,
  tokens: [Text],
  edit stops: Stops,
) -> Size? {
  proved require piece < @pieces.size and span.is_in(tokens) and are_ahead(stops, tokens)
  claim are_ahead(stops, tokens)
  claim if result is some(end) { span.end <= end <= tokens.size }

  if depends_on_start(rule) { return span.end }

  var passed = List<Size>(), next: Size? = span.end
  while next is some(end) and not starts_alike(@pieces[piece + 1..], tokens[end..]) {
    invariant if next is some(stop) {
      span.end <= stop <= tokens.size and every each in passed { each <= stop }
    }

    decreases if next is some(stop) { tokens.size + 1 - stop } else { 0 }

    // An operand may begin at a word that it couldn't go on with, so an empty one is on its own.
    is_shared = end > span.start or not rule.is_receiver
    if is_shared and stops.get((piece, end)) is some(known) {
      next = known
      break
    }

    if is_shared { passed.push(end) }
    next = rule.next_end(tokens, span.start, end) else @cut_end(piece, tokens, end)
  }

  for end in passed { stops[(piece, end)] = next }

  next
}

// Whether the tokens, as far as they go, are those that the pieces have ahead of their first hole.
fn starts_alike(pieces: [Piece], tokens: [Text]) -> Bool {
  for at, piece in pieces.first_items(tokens.size) {
    :token(token) = piece else break
    if tokens[at] != token { return false }
  }

  true
}

// Where an argument that may leave a bracket open started decides which commas it can pass.
fn depends_on_start(rule: Rule) -> Bool { rule.is_argument and not rule.is_balanced }

// Whether the search hasn't yet tried `span` for the piece that follows those in `spans`.
fn Scanner.is_new(self, spans: [Span], span: Span, edit tried: Set<State>) -> Bool {
  proved require spans.size < @pieces.size

  piece = spans.size
  :hole(hole) = @pieces[piece] else return true
  if @repeated.has(piece) { return true }

  var held = @repeated.filter_map(first => spans.get(first))
  if depends_on_start(@rules[hole]) { held.push(span) }
  tried.add((piece, span.end, held))
}
