// Finds the runs of tokens that one side of a pattern fits. Unlike the search in fit.stet, this one
// never gives up, since a place that it skipped would go unseen.
import ./holes { Rule, Span }
import ./pattern { Piece }

pub type Scanner {
  pieces: List<Piece>,
  rules: List<Rule>,

  // For each piece that repeats a hole, the piece where that hole was first used.
  earlier_use: List<Size?>,

  // The first uses of the holes that are repeated.
  repeated: List<Size>,
}

// Where a pattern fits, where each of its pieces is, and where the tokens that it writes out are.
pub data Place { span: Span, pieces: List<Span>, written: List<Size> }

// Returns how many of the tokens from `start` up to `end` the pattern writes out.
pub fn Place.written_in(self, start: Int, end: Int) -> Int {
  @written.partition_point(at => at < end) - @written.partition_point(at => at < start)
}

// All that the rest of a search depends on: a piece, where it ends, and what the repeated holes
// hold. An argument that may leave a bracket open is listed with those, since where it started
// decides which commas it can pass.
type State = (Size, Size, List<Span>)

// `rules` has the rule for each hole, by its number.
pub fn Scanner.new(take pieces: List<Piece>, take rules: List<Rule>) -> Scanner {
  var first_uses = Map<Size, Size>(), earlier_use = List<Size?>(), repeated = List<Size>()
  for at, piece in pieces {
    first = if piece is :hole(hole) { first_uses.get_or_insert(hole, at) } else { at }
    earlier_use.push(if first < at { first } else { none })
    if first < at { repeated.push_unique(first) }
  }

  Scanner { pieces, rules, earlier_use, repeated }
}

// Returns a place for each token that one starts at. Each hole there holds as little as it can.
pub fn Scanner.places(self, tokens: [Text]) -> List<Place> {
  var places = List<Place>(), tried = Set<State>()
  for start in 0..tokens.size {
    spans = @spans_from(start, tokens, edit tried) else continue
    var written = List<Size>()
    for at, piece in @pieces {
      if piece is :token(_) { written.push(spans[at].start) }
    }

    span = Span { start, end: spans.last()?.end else start }
    places.push(Place { span, pieces: spans, written })

    // What was tried is only known to lead nowhere if the search failed.
    tried = Set()
  }

  places
}

// Returns the tokens that each piece covers.
fn Scanner.spans_from(self, start: Size, tokens: [Text], edit tried: Set<State>) -> List<Span>? {
  var spans = List<Span>()
  while spans.size < @pieces.size {
    var next = @shortest(spans, spans.last()?.end else start, tokens)
    while not (next is some(span) and @is_new(spans, span, edit tried)) {
      last = try spans.pop()
      next = @longer(spans.size, last, tokens)
    }

    spans.push(next else panic("the loop ends with a span"))
  }

  spans
}

// Returns the shortest span at `start` for the piece that follows those in `spans`.
fn Scanner.shortest(self, spans: [Span], start: Size, tokens: [Text]) -> Span? {
  end = match @pieces[spans.size] {
    :token(token) => if tokens.get(start) == token { start + 1 } else { return none }
    :hole(hole) if not @rules[hole].may_start(@pieces, spans.size, tokens, start) => return none
    :hole(hole) => if @earlier_use[spans.size] is some(earlier) {
      held = spans[earlier].of(tokens)
      if tokens[start..].first_items(held.size) == held { start + held.size } else { return none }
    } else {
      try @rules[hole].first_end(tokens, start)
    }
  }

  Span { start, end }
}

fn Scanner.longer(self, piece: Size, span: Span, tokens: [Text]) -> Span? {
  :hole(hole) = @pieces[piece] else return none
  if @earlier_use[piece] is not none { return none }
  Span { start: span.start, end: try @rules[hole].next_end(tokens, span.start, span.end) }
}

// Whether the search hasn't yet tried `span` for the piece that follows those in `spans`.
fn Scanner.is_new(self, spans: [Span], span: Span, edit tried: Set<State>) -> Bool {
  piece = spans.size
  :hole(hole) = @pieces[piece] else return true
  if @repeated.has(piece) { return true }

  var held = @repeated.filter_map(first => spans.get(first))
  if @rules[hole].is_argument and not @rules[hole].is_balanced { held.push(span) }
  tried.add((piece, span.end, held))
}
