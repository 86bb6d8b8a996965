// Condenses a large set of edits into a few repeated patterns with variable parts, leaving the
// one-off edits and the places that were missed.

pub module

must only panic explicitly

import diff
import ./src/choose { group_changes }
import ./src/combining/combine { combine_changes }
import ./src/combining/trails { Trails }
import ./src/missed { missed_places }
import ./src/pattern
import ./src/rare { without_rare_groups }
import ./src/runs { diff_is_wrong }
import ./src/steps
import ./src/summary {
  is_faithful, is_made_in_steps, is_real, stands_for_all, times_listed, times_used,
}
import ./src/tokens

pub type Change = pattern.Change
pub type Pattern = pattern.Pattern
pub type Piece = pattern.Piece
pub type Summary = summary.Summary
pub type Group = summary.Group
pub type Occurrence = summary.Occurrence
pub type Combined = steps.Combined
pub type Step = steps.Step
pub type Miss = summary.Miss
pub type Source = summary.Source

pub const default_effort = 2_000

// Groups the changes that fit a common pattern, starting with the pattern that saves the most
// reading.
//
// `unchanged` is the code that wasn't edited, in stretches such as lines. A missed place lies
// within one stretch.
//
// `effort` is how much work, for each of a change's tokens, may be spent on trying other changes'
// proposals on it, and again on trying the chosen patterns. A change that runs out may be left over
// although a pattern fits it. It bounds each search for a combined change's steps too.
//
// With `combining`, a change that makes several substitutions is told as steps of their patterns.
//
// A pattern is only listed if `least_changes` changes use it, and it always takes two.
pub fn condense(
  changes: [Change],
  unchanged: [List<Text>] = [],
  effort: Size = default_effort,
  combining: Bool = false,
  least_changes: Int = 2,
) -> Summary {
  claim terminates
  claim never panics except [diff.stop, diff_is_wrong]

  claim every change: Int {
    times_listed(result, change) == Int(0 <= change < changes.size)
  }

  claim every group in result.groups { stands_for_all(group, changes) }
  claim every group in 0..result.groups.size { times_used(result, group) >= max(least_changes, 2) }
  claim every each in result.combined { is_made_in_steps(each, result.groups, changes) }
  claim if not combining {
    result.combined.is_empty() and every group in result.groups { is_faithful(group, changes) }
  }

  claim every miss in result.missed { is_real(miss, result.groups, changes, unchanged) }

  var (condensed, trails) = if combining {
    combine_changes(changes, least_changes, effort)
  } else {
    (without_rare_groups(group_changes(changes, effort), changes, least_changes, effort), Trails {})
  }

  condensed.missed = missed_places(condensed.groups, changes, unchanged, trails)
  condensed
}

// Splits text into words, runs of operator signs, runs of blanks and single other characters, and
// drops nothing. If you have a lexer for your language, its tokens will serve better.
pub fn tokenize(text: Str) -> List<Text> { tokens.tokenize(text) }

// Makes a change from two texts, by way of `tokenize`.
pub fn change_of(before: Str, after: Str) -> Change {
  Change { before: tokenize(before), after: tokenize(after) }
}
