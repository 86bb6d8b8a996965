// The keyword rule: which word says where a pattern applies, if the pattern would have none. In
// `except KeyError, k:` it's `except`, and an operand that varies stands between it and the edit.

import ./holes { is_free, leading_context }
import ./operands { continues_operand, operand_start }
import ./pattern { Pattern, tokens_in }
import ./runs { common_prefix }
import ./tokens { innermost_open_bracket, is_space, is_word }

// Returns the position of a change's keyword, given that of its pattern's first written token.
pub fn keyword_for(tokens: [Text], written: Size) -> Size? {
  claim if result is some(at) { at < tokens.size }

  if written >= tokens.size { return none }
  start = operand_start(tokens, written)
  if continues_operand(tokens, start, start) { word_ahead(tokens[..start]) } else { none }
}

// Returns the word that the tokens end with, if only a blank follows it. Some lexers drop that.
fn word_ahead(tokens: [Text]) -> Size? {
  claim if result is some(at) { at < tokens.size }

  at = tokens.size - 1 - Int(is_space(try tokens.last()))
  if is_word(try tokens.get(at)) { at } else { none }
}

// Positions on a pattern's before side: a keyword, and the hole for the operand behind it.
pub data Keyword { word: Size, operand: Size }

// Finds a word and then a hole that both sides have ahead of the edit, outside any brackets.
pub fn written_keyword(pattern: Pattern) -> Keyword? {
  claim if result is some(found) { found.word < found.operand < pattern.before.size - 1 }

  Pattern { before, after } = pattern
  first = Int(leading_context(pattern) is not none)
  shared = before[..common_prefix(before, after)]
  operand =
    first + try (try shared.slice(first, shared.size)).find_where(piece => piece is :hole(_))
  if operand + 1 == before.size { return none }
  if not (is_free(before[operand], before) and is_free(before[operand], after)) { return none }

  ahead = tokens_in(before[first..operand])
  if innermost_open_bracket(ahead) is not none { return none }
  Keyword { word: first + try word_ahead(ahead), operand }
}

pub fn keyword_hole(pattern: Pattern) -> Size? {
  claim if result is some(hole) { hole < pattern.holes() }

  if pattern.before[(try written_keyword(pattern)).operand] is :hole(hole) { hole } else { none }
}
