// Condenses a large set of edits into a few repeated patterns with variable parts, leaving the
// one-off edits and the places that were missed.

pub module

import ./src/pattern
import ./src/tokens

pub type Change = pattern.Change
pub type Pattern = pattern.Pattern
pub type Piece = pattern.Piece

// Splits text into words, runs of operator signs, runs of blanks and single other characters, and
// drops nothing. If you have a lexer for your language, its tokens will serve better.
pub fn tokenize(text: Str) -> List<Text> { tokens.tokenize(text) }

// Makes a change from two texts, by way of `tokenize`.
pub fn change_of(before: Str, after: Str) -> Change {
  Change { before: tokenize(before), after: tokenize(after) }
}
