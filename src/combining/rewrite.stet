// Applies a pattern as a step, at any place that it fits, unless that would be a slip.

import ../budget { Budget }
import ../calls { call_name_in }
import ../edges { Edges, Stage, are_allowed }
import ../holes { Rule, Span, leading_context, rules_of, trailing_context }
import ../pattern { Pattern, Piece, Tally }
import ../runs { common_prefix }
import ../tokens { is_word, nesting }
import ./lines { surroundings }
import ./marks { Effect, Marked, Site }

// The names of the calls that a pattern may add tokens at.
pub type Calls = only(Text) | all_but(Set<Text>)

pub type Rewrite {
  pub readonly effect: Effect,
  pub readonly tally: Tally,
  pub readonly words: List<Text>,
  rules: List<Rule>,
  edges: Edges,
  contexts: List<Size?>,  // A step leaves these holes empty.
  calls: Calls,
}
  claim @rules.size == @effect.pattern.holes()
  claim @edges.is_written.size == @effect.pattern.before.size

pub fn Rewrite.new(
  id: Size,
  take pattern: Pattern,
  take calls: Calls = :all_but(Set()),
  stage: Stage = :worded,
) -> Rewrite {
  written = pattern.tokens()
  Rewrite {
    tally: written.tally(),
    words: (written.before + written.after).filter(token => is_word(token)),
    rules: rules_of(pattern),
    edges: Edges.of(pattern, stage),
    contexts: [leading_context(pattern), trailing_context(pattern)],
    calls,
    effect: Effect(id, pattern),
  }
}

pub fn Rewrite.id(self) -> Size { @effect.id }

pub fn Rewrite.pattern(self) -> read Pattern { @effect.pattern }

// How many more times the after side writes out a token than the before side does.
pub fn Rewrite.gain_of(self, token: Str) -> Int {
  @tally.first_where(((each, _)) => each == token)?.1 else 0
}

// Returns every way that the before side fits from `start` on, or none of them if the budget runs
// out.
pub fn Rewrite.sites(self, tokens: [Text], start: Size, edit budget: Budget) -> List<Site> {
  proved require start <= tokens.size
  claim budget.left <= old budget.left
  claim every site in result { site.is_for(@effect.pattern.before, tokens) }

  side = @effect.pattern.before
  first = side.get(Int(@contexts.first() is some(some(_))))
  if first is some(:token(token)) and tokens.get(start) != token { return [] }

  // Most fits fail partway, so they share one list, which has the pieces that fit so far. `tried`
  // is where the piece behind those was, if the search has just come back from it.
  var sites = List<Site>(), pieces = List<Span>(), tried: Span? = none
  pieces.reserve(side.size)
  while budget.left > 0 {
    invariant pieces.size <= side.size
      and every span in pieces { start <= span.start <= span.end <= tokens.size }
    invariant if tried is some(span) {
      pieces.size < side.size and start <= span.start <= span.end <= tokens.size
    }

    decreases (budget.left, pieces.size)

    reached = pieces.last()?.end else start
    next: Span? = if tried is some(span) {
      @longer_span(pieces.size, span, tokens, edit budget)
    } else if pieces.size < side.size {
      @first_span(pieces, reached, tokens, edit budget)
    } else {
      sites.push(Site { span: Span { start, end: reached }, pieces })
      none
    }

    if next is some(span) {
      pieces.push(span)
      budget.spend(pieces.size)
      tried = none
    } else {
      tried = pieces.pop() else break
    }
  }

  if budget.left > 0 { sites } else { [] }
}

// Given the first few pieces of the before side, returns the shortest fit for the one behind them.
fn Rewrite.first_span(
  self,
  pieces: [Span],
  start: Size,
  tokens: [Text],
  edit budget: Budget,
) -> Span? {
  proved require pieces.size < @effect.pattern.before.size and start <= tokens.size
  proved require every span in pieces { span.is_in(tokens) }
  claim budget.left <= old budget.left
  claim if result is some(span) { span.start == start and span.is_in(tokens) }

  (side, at) = (@effect.pattern.before, pieces.size)
  hole = match side[at] {
    :token(token) => return if tokens.get(start) == token {
      Span { start, end: start + 1 }
    } else {
      none
    }
    :hole(number) => number
  }

  empty = Span { start, end: start }
  if @contexts.has(hole) { return empty }
  if not @rules[hole].may_start(side, at, tokens, start) { return none }
  if @earlier_use(at) is some(earlier) {
    held = pieces[earlier].of(tokens)
    is_same = tokens[start..].first_items(held.size) == held
    return if is_same { Span { start, end: start + held.size } } else { none }
  }

  if @rules[hole].may_be_empty and @may_end(at, tokens, start) { return empty }
  @longer_span(at, empty, tokens, edit budget)
}

// Returns the next fit for a piece that has the same start. Only a hole's first use can have one.
fn Rewrite.longer_span(self, at: Size, span: Span, tokens: [Text], edit budget: Budget) -> Span? {
  proved require at < @effect.pattern.before.size and span.is_in(tokens)
  claim budget.left <= old budget.left
  claim if result is some(longer) { longer.start == span.start and longer.is_in(tokens) }

  :hole(hole) = @effect.pattern.before[at] else return none
  if @contexts.has(hole) or @earlier_use(at) is not none { return none }

  var reached = span.end
  while @rules[hole].next_end(tokens, span.start, reached) is some(end) {
    decreases tokens.size - reached

    reached = end
    if @may_end(at, tokens, end) {
      budget.spend(end - span.end)
      return Span { start: span.start, end }
    }
  }

  // To stop at an opening bracket, the rule had to look for its partner all the way.
  if tokens.get(reached) is some(stop) and nesting(stop) > 0 { reached = tokens.size }
  budget.spend(reached - span.end)
  none
}

// If a piece of the before side is a hole that has come up already, returns where.
fn Rewrite.earlier_use(self, at: Size) -> Size? {
  proved require at < @effect.pattern.before.size
  claim if result is some(earlier) { earlier < at }

  side = @effect.pattern.before
  if side[at] is :hole(hole) and @rules[hole].is_repeated {
    side[..at].find(side[at])
  } else {
    none
  }
}

// A hole can only end where the token that's written behind it is.
fn Rewrite.may_end(self, at: Size, tokens: [Text], end: Size) -> Bool {
  not (@effect.pattern.before.get(at + 1) is some(:token(token)) and tokens.get(end) != token)
}

// Returns the tokens that a step would put in place of a site's. Most steps are never made, so
// they're only borrowed.
pub fn Rewrite.made_at(self, site: Site, tokens: [Text]) -> List<Str> {
  proved require site.is_for(@effect.pattern.before, tokens)

  var made = List<Str>()
  made.reserve(site.span.size() + @effect.pattern.after.size)
  for piece in @effect.pattern.after {
    if piece is :token(token) {
      made.push(token)
    } else if @effect.pattern.before.find(piece) is some(at) {
      for token in site.pieces[at].of(tokens) { made.push(token) }
    }
  }

  made
}

// Makes the step, and returns where it left the after side. If it would be a slip, this returns
// none and leaves the text alone. `later` is the rest of the change, behind the text.
pub fn Rewrite.step(self, site: Site, edit text: Marked, later: [Text]) -> Span? {
  proved require site.is_for(@effect.pattern.before, text.tokens)
  claim if result is some(span) {
    span.is_in(text.tokens)
      and span.start == site.span.start
      and text.tokens.size - span.end == old text.tokens.size - site.span.end
  } else {
    text.tokens.size == old text.tokens.size
  }

  if @removes_new_word(site, text) or @was_applied_at(site, text) { return none }
  if @moves_again(site, text) or not @is_at_its_call(site, text.tokens) { return none }
  if not are_allowed(@edges.stops(site.pieces, text.tokens, later)) { return none }

  was = text.part(site.span)
  made = @effect.apply(site, edit text)
  if @has_whole_operands(made, text.tokens) and not @doubles_insertion(made, text) {
    return made.span
  }

  text.replace(made.span, was)
  none
}

// Otherwise `red → green` and `green → blue` would pass `red` → `blue`.
fn Rewrite.removes_new_word(self, site: Site, text: Marked) -> Bool {
  proved require site.is_for(@effect.pattern.before, text.tokens)

  for piece, span in site.pieces {
    if @effect.is_kept[piece] { continue }
    for at in span.start..span.end {
      if text.marks[at].is_new and is_word(text.tokens[at]) { return true }
    }
  }

  false
}

// Otherwise a chain of swaps would take a column any distance, and nothing would show where it
// went. A part that has been moved no more than the rest of the site only came along inside a
// larger one.
fn Rewrite.moves_again(self, site: Site, text: Marked) -> Bool {
  proved require site.is_for(@effect.pattern.before, text.tokens)

  if @effect.moved.is_empty() { return false }

  together = text.moves_of(site.span).size
  for piece, span in site.pieces {
    if @effect.moved.has(piece) and text.moves_of(span).size > together { return true }
  }

  false
}

// The tokens that a pattern keeps show where it has been. But one whose edit is between two holes
// after its name, as in `f(«0»&«1»)`, has several places in one call.
fn Rewrite.was_applied_at(self, site: Site, text: Marked) -> Bool {
  proved require site.is_for(@effect.pattern.before, text.tokens)

  Pattern { before, after } = @effect.pattern
  var first_kept: Size? = none
  for piece, span in site.pieces {
    if before[piece] is :hole(_) or not @effect.is_kept[piece] { continue }
    if not text.part(span).marks.all(mark => mark.written_by.has(@id())) { return false }
    first_kept = first_kept else piece
  }

  name = first_kept else return false
  point = common_prefix(before, after)
  not (name < point < before.size and before[point - 1..point + 1] is [:hole(_), :hole(_)])
}

// Whether a step that only added tokens put them right beside the same ones from an earlier step,
// as in `Ok(Ok(a))`. That may have been another pattern's.
fn Rewrite.doubles_insertion(self, made: Site, text: Marked) -> Bool {
  proved require made.is_for(@effect.pattern.after, text.tokens)

  if @effect.is_kept.has(false) { return false }

  var is_doubled = false
  pieces = List.filled_by(made.pieces.size, piece => (made.pieces[piece], @effect.origins[piece]))
  for run in pieces.chunks_by(((_, origin)) => origin is none) {
    (some((first, none)), some((last, _))) = (run.first(), run.last()) else continue
    size = last.end - first.start
    for at in first.start..last.end {
      added = text.new_token(at) else continue
      if text.new_token(at - size) != added and text.new_token(at + size) != added { return false }
      is_doubled = true
    }
  }

  is_doubled
}

// A hole may only come to stand ahead of a dot on the after side.
fn Rewrite.has_whole_operands(self, made: Site, tokens: [Text]) -> Bool {
  proved require made.is_for(@effect.pattern.after, tokens)

  side = @effect.pattern.after
  for at, span in made.pieces {
    :hole(hole) = side[at] else continue
    if not @rules[hole].may_start(side, at, tokens, span.start) { return false }
  }

  true
}

fn Rewrite.is_at_its_call(self, site: Site, tokens: [Text]) -> Bool {
  proved require site.is_for(@effect.pattern.before, tokens)

  if @calls is :all_but(names) and names.is_empty() { return true }

  line = surroundings(tokens, site.span)
  made = @made_at(site, tokens).map(token => "{token}")
  edited = tokens[line.start..site.span.start] + made + tokens[site.span.end..line.end]
  @may_add_at(call_name_in(tokens, line, edited))
}

// Whether the call rule lets the pattern stand for a change whose call has this name.
pub fn Rewrite.may_add_at(self, called: Text?) -> Bool {
  match @calls {
    :only(name) => called == name
    :all_but(names) => not (called is some(name) and names.has(name))
  }
}
