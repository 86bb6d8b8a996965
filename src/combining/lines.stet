// Cuts one edit out of a long change, along with the lines that it needs to make sense.

import ../holes { Span }
import ../pattern { Change }
import ../tokens { is_line_break }

// A line may be as long as a file, and no pattern is clearer for more context than this.
const context_reach = 40

// `start` is where the change's before side begins among the tokens that it was cut from.
pub data Excerpt { start: Size, change: Change } where start + change.before.size <= 1 << 56

// Shows the edit that puts `edited` in place of a span.
pub fn Excerpt.new(tokens: [Text], span: Span, edited: [Text]) -> Excerpt {
  proved require span.is_in(tokens)

  Span { start, end } = surroundings(tokens, span)
  after = tokens[start..span.start] + edited + tokens[span.end..end]
  Excerpt { start, change: Change { before: tokens[start..end], after } }
}

// Returns the span with the rest of its first and last lines.
pub fn surroundings(tokens: [Text], span: Span) -> Span {
  proved require span.is_in(tokens)
  claim result.start <= span.start and span.end <= result.end <= tokens.size

  ahead = tokens[..span.start].last_items(context_reach)
  start =
    span.start - ahead.size + (ahead.find_last_where(token => is_line_break(token)) else -1) + 1
  if span.of(tokens).last() is some(last) and is_line_break(last) {
    return Span { start, end: span.end }
  }

  behind = tokens[span.end..].first_items(context_reach)
  last_in_line = behind.find_where(token => is_line_break(token)) else (behind.size - 1)
  Span { start, end: span.end + last_in_line + 1 }
}
