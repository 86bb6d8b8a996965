// Condenses a large set of edits into a few repeated patterns with variable parts, leaving the
// one-off edits and the places that were missed.

pub module

import ./src/pattern

pub type Change = pattern.Change
pub type Pattern = pattern.Pattern
pub type Piece = pattern.Piece
