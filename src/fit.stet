// Decides whether a change is an occurrence of a pattern, by searching for fillings that give both
// of its sides.

import ./budget { Budget }
import ./draft { Fit, renumbered }
import ./edges { Edges, Stage, are_allowed }
import ./filling { held, is_numbered, other_spans_are_ignored, reproduces }
import ./holes { Rule, Span, rules_of }
import ./pattern { Change, Pattern, Piece, filled, holes_in }
import ./runs { common_prefix }
import ./summary { carries_every_hole }

pub type Matcher { pub readonly pattern: Pattern, rules: List<Rule>, pub readonly edges: Edges }
  claim is_numbered(@pattern.before) and carries_every_hole(@pattern)
  claim @rules.size == @pattern.holes() and @edges.is_written.size == @pattern.before.size

// How far the search has come along one side, in the pattern and in the change.
data Cursor { piece: Size = 0, token: Size = 0 }

// The pieces ahead of the cursor give the tokens ahead of it.
spec fn Cursor.has_matched(
  self,
  pieces: [Piece],
  tokens: [Text],
  spans: [Span],
  source: [Text],
) -> Bool {
  @piece <= pieces.size
    and @token <= tokens.size
    and holes_in(pieces[..@piece]) <= spans.size
    and filled(pieces[..@piece], held(spans, source)) == tokens[..@token]
}

// A hole that the search has come to, and the places where its filling may yet end.
data Choice { hole: Size, before: Cursor, after: Cursor, ends: List<Size> }

// The search can go on from the choice, where `spans` are those of the holes ahead of it.
spec fn Choice.can_resume(self, pattern: Pattern, change: Change, spans: [Span]) -> Bool {
  @hole == spans.size
    and @hole < pattern.holes()
    and @before.has_matched(pattern.before, change.before, spans, change.before)
    and @after.has_matched(pattern.after, change.after, spans, change.before)
    and every end in @ends { @before.token <= end <= change.before.size }
}

pub fn Matcher.new(take pattern: Pattern, stage: Stage = :worded) -> Matcher {
  proved require is_numbered(pattern.before) and carries_every_hole(pattern)
  claim result.pattern == old pattern

  Matcher { rules: rules_of(pattern), edges: Edges.of(pattern, stage), pattern }
}

// Takes any pattern, and numbers its holes in order. Returns none if one is on just one side.
pub fn Matcher.of(take any_pattern: Pattern) -> Matcher? {
  pattern = renumbered(any_pattern)
  is_whole =
    has_holes_of(pattern.before, pattern.after) and has_holes_of(pattern.after, pattern.before)
  if is_whole { Matcher(pattern) } else { none }
}

fn has_holes_of(side: [Piece], other: [Piece]) -> Bool {
  claim result == every piece in other { piece is :token(_) or side.has(piece) }

  pieces = Set.of(side)
  other.all(piece => piece is :token(_) or pieces.has(piece))
}

// Returns where each hole's filling is among the before tokens. With holes that move or repeat, the
// search can take exponential time, so it gives up when the budget runs out.
pub fn Matcher.fit(self, change: Change, edit budget: Budget) -> List<Span>? {
  claim never panics
  claim terminates
  claim budget.left <= old budget.left
  claim if result is some(found) {
    found.size == @pattern.holes() and reproduces(@pattern, found, change)
  }

  // Holes are numbered in the order that they appear, so these are the spans of the first few.
  var spans = List<Span>(), choices = List<Choice>(), before = Cursor {}, after = Cursor {}
  while budget.left > 0 {
    invariant spans.size == choices.size and spans.size <= @pattern.holes()

    // The before side has matched as far as its cursor.
    invariant before.has_matched(@pattern.before, change.before, spans, change.before)

    // So has the other side, and both have at each choice that the search may go back to.
    invariant after.has_matched(@pattern.after, change.after, spans, change.before)
      and every at, each in choices { each.can_resume(@pattern, change, spans[..at]) }
    decreases budget.left

    // This is the search's inner loop, so each turn's work is added up and spent once.
    var work = 0
    agrees = @advance(edit before, @pattern.before, change.before, spans, change.before, edit work)
      and @advance(edit after, @pattern.after, change.after, spans, change.before, edit work)

    if agrees and before.piece < @pattern.before.size {
      ends = @ends_for(spans.size, before, after, change, edit work)
      choices.push(Choice { hole: spans.size, before, after, ends })
    } else if agrees and before.token == change.before.size and after.token == change.after.size {
      whole = Fit { change: 0, spans: copy spans }
      if are_allowed(whole.stops(@edges, @pattern, change)) {
        budget.spend(work)
        return spans
      }
    }

    while choices.last() is some(choice) and choice.ends.is_empty() {
      invariant choices.size <= spans.size + 1
      invariant every at, each in choices { each.can_resume(@pattern, change, spans[..at]) }

      _ = choices.pop()
    }

    if choices.is_empty() {
      budget.spend(work)
      return none
    }

    // The longest filling is tried first, since the context usually runs right up to the edit.
    edit choice = choices[choices.size - 1]
    end = choice.ends.pop() else never
    spans.truncate(choice.hole)
    spec ahead = spans
    spans.push(Span { start: choice.before.token, end })
    before = choice.before
    after = choice.after
    proof other_spans_are_ignored(@pattern.before[..before.piece], ahead, spans, change.before)
    proof other_spans_are_ignored(@pattern.after[..after.piece], ahead, spans, change.before)
    budget.spend(work + 1)
  }

  none
}

// Moves past tokens and filled holes, up to the first hole that isn't filled yet. Returns false if
// the pattern and the tokens disagree.
fn Matcher.advance(
  self,
  edit cursor: Cursor,
  pieces: [Piece],
  tokens: [Text],
  spans: [Span],
  source: [Text],
  edit work: Int,
) -> Bool {
  proved require holes_in(pieces) <= @rules.size and every span in spans { span.is_in(source) }
  proved require cursor.has_matched(pieces, tokens, spans, source) and work <= 1 << 60
  claim old work <= work <= old work + pieces.size + tokens.size
  claim cursor.has_matched(pieces, tokens, spans, source)
  claim if result and cursor.piece < pieces.size {
    pieces[cursor.piece] is :hole(hole) and hole >= spans.size
  }

  while cursor.piece < pieces.size {
    invariant old work <= work <= old work + cursor.piece + cursor.token

    rest = tokens[cursor.token..]
    size = match pieces[cursor.piece] {
      :token(token) => if rest.first() == token { 1 } else { return false }
      :hole(hole) => {
        if not @rules[hole].may_start(pieces, cursor.piece, tokens, cursor.token) { return false }
        filling = (spans.get(hole) else return true).of(source)
        agreed = common_prefix(filling, rest)
        work += agreed
        if agreed < filling.size { return false }
        agreed
      }
    }

    cursor = Cursor { piece: cursor.piece + 1, token: cursor.token + size }
    work += 1
  }

  true
}

// Returns the places where a hole's filling could end, in order.
fn Matcher.ends_for(
  self,
  hole: Size,
  before: Cursor,
  after: Cursor,
  change: Change,
  edit work: Int,
) -> List<Size> {
  proved require hole < @rules.size and after.piece < @pattern.after.size and work <= 1 << 60
  proved require before.token <= change.before.size and after.token <= change.after.size
  claim old work <= work <= old work + change.before.size
    and every end in result { before.token <= end <= change.before.size }

  // If both sides have come to this hole, it can only hold what they agree on.
  limit = if @pattern.after[after.piece] == :hole(hole) {
    before.token + common_prefix(change.before[before.token..], change.after[after.token..])
  } else {
    change.before.size
  }

  work += limit - before.token
  tokens = change.before[..limit]
  var ends = List<Size>(), next = @rules[hole].first_end(tokens, before.token)
  while next is some(end) {
    invariant if next is some(each) { before.token <= each <= limit }
    decreases if next is some(each) { limit + 1 - each } else { 0 }

    ends.push(end)
    next = @rules[hole].next_end(tokens, before.token, end)
  }

  ends
}
