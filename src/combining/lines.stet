// Cuts one edit out of a long change, along with the lines that it needs to make sense.

import ../calls { added_at }
import ../holes { Span }
import ../pattern { Change }
import ../steps { read_ahead }
import ../tokens { innermost_open_bracket, is_line_break, nesting }
import ./window { Splice }

// A line may be as long as a file, and no pattern is clearer for more context than this.
pub const context_reach = 40

// How far to look for the ends of a call. Otherwise each line of a long one would copy all of it.
pub const call_reach = 500

// `start` is where the change's before side begins among the tokens that it was cut from.
pub data Excerpt { start: Size, change: Change } where start + change.before.size <= 1 << 56

// Shows the edit that puts `edited` in place of a span.
pub fn Excerpt.new(tokens: [Text], span: Span, edited: [Text]) -> Excerpt {
  proved require span.is_in(tokens)

  Span { start, end } = surroundings(tokens, with_call(tokens, span, edited) else span)
  after = tokens[start..span.start] + edited + tokens[span.end..end]
  Excerpt { start, change: Change { before: tokens[start..end], after } }
}

// Shows each step among the tokens that the earlier ones left. It stops at one that doesn't fit.
pub fn excerpts(before: [Text], steps: [Splice]) -> List<Excerpt> {
  claim result.size <= steps.size

  var tokens = List<Text>(), unread = before, shown = List<Excerpt>()
  for step in steps {
    unread = read_ahead(edit tokens, unread, step.span.end + call_reach + context_reach)
    if not step.span.is_in(tokens) { break }
    shown.push(Excerpt(tokens, step.span, step.tokens))
    tokens.replace_range(step.span.start, step.span.end, step.tokens)
  }

  shown
}

// If the edit only adds tokens among a call's arguments, returns the span with all of that call.
fn with_call(tokens: [Text], span: Span, edited: [Text]) -> Span? {
  proved require span.is_in(tokens)
  claim if result is some(call) {
    call.start <= span.start and span.end <= call.end <= tokens.size
  }

  point = span.start + try added_at(span.of(tokens), edited, nesting)
  ahead = tokens[..point].last_items(call_reach)
  opening = point - ahead.size + try innermost_open_bracket(ahead)
  if tokens[opening] != "(" { return none }

  var end = point, depth = 1
  for token in tokens[point..].first_items(call_reach) {
    if depth == 0 { break }
    depth += nesting(token)
    end += 1
  }

  Span { start: min(span.start, opening), end: max(span.end, end) }
}

// Returns the span with the rest of its first and last lines.
pub fn surroundings(tokens: [Text], span: Span) -> Span {
  proved require span.is_in(tokens)
  claim result.start <= span.start and span.end <= result.end <= tokens.size

  ahead = tokens[..span.start].last_items(context_reach)
  start =
    span.start - ahead.size + (ahead.find_last_where(token => is_line_break(token)) else -1) + 1
  if span.of(tokens).last() is some(last) and is_line_break(last) {
    return Span { start, end: span.end }
  }

  behind = tokens[span.end..].first_items(context_reach)
  last_in_line = behind.find_where(token => is_line_break(token)) else (behind.size - 1)
  Span { start, end: span.end + last_in_line + 1 }
}
