// Finds the lines of a change.

import ../holes { Span }
import ../tokens { is_line_break }

// A line may be as long as a file, and no pattern is clearer for more context than this.
const context_reach = 40

// Returns the span with the rest of its first and last lines.
pub fn surroundings(tokens: [Text], span: Span) -> Span {
  proved require span.is_in(tokens)
  claim result.start <= span.start and span.end <= result.end <= tokens.size

  ahead = tokens[..span.start].last_items(context_reach)
  start =
    span.start - ahead.size + (ahead.find_last_where(token => is_line_break(token)) else -1) + 1
  if span.of(tokens).last() is some(last) and is_line_break(last) {
    return Span { start, end: span.end }
  }

  behind = tokens[span.end..].first_items(context_reach)
  last_in_line = behind.find_where(token => is_line_break(token)) else (behind.size - 1)
  Span { start, end: span.end + last_in_line + 1 }
}
