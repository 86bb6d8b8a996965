// The result, and what it promises. The search only says where each change goes. The lists are made
// here, so that none can be lost or listed twice.

import ./pattern { Change, Pattern, Piece, filled }
import ./tokens { is_word }

// `change` is a position in the list of changes, and `fillings[n]` is what hole n holds there.
pub data Occurrence { change: Size, fillings: List<List<Text>> }

pub data Group { pattern: Pattern, occurrences: List<Occurrence> }

// A position in the list of unchanged stretches, or in the list of changes. For a change, it's the
// after tokens that are meant.
pub type Source = unchanged(Size) | change(Size)

// A place where `groups[group]` could have applied: the source's tokens from `start` up to `end`.
// If it's cut short, the source ends inside the pattern's brackets, so the place may have its edit
// in what follows, or turn out not to fit.
pub data Miss { group: Size, source: Source, start: Size, end: Size, is_cut_short: Bool = false }

pub data Summary {
  groups: List<Group>,
  leftovers: List<Size>,  // The positions of the changes that fit no pattern, in order.
  missed: List<Miss> = [],
}

// Where the search put a change. `pattern` is a position in its list of patterns.
pub data Placement { pattern: Size, fillings: List<List<Text>> }

// Every pattern has two changes or more, and stands for each of them.
pub spec fn are_faithful(changes: [Change], patterns: [Pattern], placements: [Placement?]) -> Bool {
  are_rightly_placed(changes, patterns, placements) and every number, pattern in patterns {
    carries_every_hole(pattern) and times_placed(placements, number) >= 2
  }
}

pub spec fn are_rightly_placed(
  changes: [Change],
  patterns: [Pattern],
  placements: [Placement?],
) -> Bool {
  placements.size == changes.size and every at, placement in placements {
    if placement is some(each) {
      patterns.get(each.pattern) is some(pattern)
        and stands_for(pattern, each.fillings, changes[at])
    }
  }
}

pub spec fn times_placed(placements: [Placement?], pattern: Int) -> Int {
  placements.count(placement => placement is some(each) and each.pattern == pattern)
}

spec fn stands_for(pattern: Pattern, fillings: [List<Text>], change: Change) -> Bool {
  pattern.holes() <= fillings.size
    and filled(pattern.before, fillings) == change.before
    and filled(pattern.after, fillings) == change.after
}

// Lists each change under the pattern that it was placed in, or else among the leftovers.
pub fn summarize(
  changes: [Change],
  patterns: [Pattern],
  take placements: List<Placement?>,
) -> Summary {
  require placements.size == changes.size
  proved require are_faithful(changes, patterns, placements)
  claim every change: Int {
    times_listed(result, change) == Int(0 <= change < changes.size)
  }

  claim every group in result.groups { is_faithful(group, changes) }

  var summary = Summary {
    groups: patterns.map(pattern => Group { pattern, occurrences: [] }),
    leftovers: [],
  }

  for at, placement in take placements {
    invariant every change: Int { times_listed(summary, change) == Int(0 <= change < at) }
    invariant summary.groups.size == patterns.size
    invariant every number, group in summary.groups {
      group.pattern == patterns[number]
        and group.occurrences.size == times_placed((old placements)[..at], number)
        and every each in group.occurrences {
          each.change < at and stands_for(group.pattern, each.fillings, changes[each.change])
        }
    }

    if placement is some(Placement { pattern, fillings }) {
      summary.groups[pattern].occurrences.push(Occurrence { change: at, fillings })
    } else {
      summary.leftovers.push(at)
    }
  }

  summary
}

pub spec fn times_listed(summary: Summary, change: Int) -> Int {
  summary.leftovers.count(leftover => leftover == change)
    + summary.groups.sum(group => group.occurrences.count(each => each.change == change))
}

pub spec fn is_faithful(group: Group, changes: [Change]) -> Bool {
  group.occurrences.size >= 2
    and carries_every_hole(group.pattern)
    and can_be_filled(group)
    and every each in group.occurrences {
      each.change < changes.size
        and filled(group.pattern.before, each.fillings) == changes[each.change].before
        and filled(group.pattern.after, each.fillings) == changes[each.change].after
    }
}

pub spec fn can_be_filled(group: Group) -> Bool {
  every each in group.occurrences { group.pattern.holes() <= each.fillings.size }
}

// The miss is a run of tokens that's really there, and it has every token of its pattern's before
// side, apart from blanks, commas, semicolons and `=`. One that's cut short runs to the end of its
// source, and need only have the side's words.
pub spec fn is_real(
  miss: Miss,
  groups: [Group],
  changes: [Change],
  unchanged: [List<Text>],
) -> Bool {
  group = groups.get(miss.group) else return false
  source = match miss.source {
    :unchanged(at) => unchanged.get(at)
    :change(at) => changes.get(at)?.after
  }

  source is some(tokens)
    and miss.start < miss.end <= tokens.size
    and if miss.is_cut_short {
      miss.end == tokens.size and shows_words(tokens[miss.start..miss.end], group.pattern.before)
    } else {
      shows(tokens[miss.start..miss.end], group.pattern)
    }
}

// The side has a word, and the tokens have all of its words.
pub spec fn shows_words(tokens: [Text], side: [Piece]) -> Bool {
  (any piece in side { piece is :token(token) and is_word(token) }) and every piece in side {
    if piece is :token(token) and is_word(token) { tokens.has(token) }
  }
}

pub spec fn shows(tokens: [Text], pattern: Pattern) -> Bool {
  every piece in pattern.before {
    if piece is :token(token) {
      tokens.has(token) or token.is_blank() or token == "," or token == ";" or token == "="
    }
  }
}

// Each hole is on both sides, so what it holds is carried over, and never added or deleted.
pub spec fn carries_every_hole(pattern: Pattern) -> Bool {
  every piece in pattern.before + pattern.after {
    if piece is :hole(_) { pattern.before.has(piece) and pattern.after.has(piece) }
  }
}
