// Decides whether a change is an occurrence of a pattern, by searching for fillings that give both
// of its sides.
import ./holes { Rule, Span, rules_of }
import ./pattern { Change, Pattern, Piece }
import ./runs { common_prefix }

pub type Matcher { pattern: Pattern, rules: List<Rule> }

// How far the search has come along one side, in the pattern and in the change.
data Cursor { piece: Size = 0, token: Size = 0 }

// A hole that the search has come to, and the places where its filling may yet end.
data Choice { hole: Size, before: Cursor, after: Cursor, ends: List<Size> }

pub fn Matcher.new(take pattern: Pattern) -> Matcher {
  Matcher { rules: rules_of(pattern), pattern }
}

// Returns where each hole's filling is among the before tokens. With holes that move or repeat, the
// search can take exponential time, so it counts `steps` down and gives up when they run out.
pub fn Matcher.fit(self, change: Change, edit steps: Int) -> List<Span>? {
  // Holes are numbered in the order that they appear, so these are the spans of the first few.
  var spans = List<Span>(), choices = List<Choice>(), before = Cursor {}, after = Cursor {}
  while steps > 0 {
    agrees = @advance(edit before, @pattern.before, change.before, spans, change.before, edit steps)
      and @advance(edit after, @pattern.after, change.after, spans, change.before, edit steps)

    if agrees and before.piece < @pattern.before.size {
      ends = @ends_for(spans.size, before, after, change, edit steps)
      choices.push(Choice { hole: spans.size, before, after, ends })
    } else if agrees and before.token == change.before.size and after.token == change.after.size {
      return spans
    }

    while choices.last() is some(choice) and choice.ends.is_empty() { _ = choices.pop() }
    if choices.is_empty() { return none }

    // The longest filling is tried first, since the context usually runs right up to the edit.
    edit choice = choices[choices.size - 1]
    end = choice.ends.pop() else panic("a choice with no ends was dropped")
    spans.truncate(choice.hole)
    spans.push(Span { start: choice.before.token, end })
    before = choice.before
    after = choice.after
    steps -= 1
  }

  none
}

// Moves past tokens and filled holes, up to the first hole that isn't filled yet. Returns false if
// the pattern and the tokens disagree.
fn Matcher.advance(
  self,
  edit cursor: Cursor,
  pieces: [Piece],
  tokens: [Text],
  spans: [Span],
  source: [Text],
  edit steps: Int,
) -> Bool {
  while cursor.piece < pieces.size {
    rest = tokens[cursor.token..]
    size = match pieces[cursor.piece] {
      :token(token) => if rest.first() == token { 1 } else { return false }
      :hole(hole) => {
        if not @rules[hole].may_start(pieces, cursor.piece, tokens, cursor.token) { return false }
        filling = (spans.get(hole) else return true).of(source)
        agreed = common_prefix(filling, rest)
        steps -= agreed
        if agreed < filling.size { return false }
        agreed
      }
    }

    cursor = Cursor { piece: cursor.piece + 1, token: cursor.token + size }
    steps -= 1
  }

  true
}

// Returns the places where a hole's filling could end, in order.
fn Matcher.ends_for(
  self,
  hole: Size,
  before: Cursor,
  after: Cursor,
  change: Change,
  edit steps: Int,
) -> List<Size> {
  // If both sides have come to this hole, it can only hold what they agree on.
  limit = if @pattern.after[after.piece] == :hole(hole) {
    before.token + common_prefix(change.before[before.token..], change.after[after.token..])
  } else {
    change.before.size
  }

  steps -= limit - before.token
  tokens = change.before[..limit]
  var ends = List<Size>(), next = @rules[hole].first_end(tokens, before.token)
  while next is some(end) {
    ends.push(end)
    next = @rules[hole].next_end(tokens, before.token, end)
  }

  ends
}
