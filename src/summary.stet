// The result, and what it promises. The search only suggests patterns and fillings. They reach the
// caller through this module, so a bug in the search can't lose a change or misdescribe one.
import ./pattern { Change, Pattern, Piece, filled }

// `change` is a position in the list of changes, and `fillings[n]` is what hole n holds there.
pub data Occurrence { change: Size, fillings: List<List<Text>> }

pub data Group { pattern: Pattern, occurrences: List<Occurrence> }

// A position in the list of unchanged stretches, or in the list of changes. For a change, it's the
// after tokens that are meant.
pub type Source = unchanged(Size) | change(Size)

// A place where `groups[group]` could have applied: the source's tokens from `start` up to `end`.
pub data Miss { group: Size, source: Source, start: Size, end: Size }

pub data Summary {
  groups: List<Group>,
  leftovers: List<Size>,  // The positions of the changes that fit no pattern, in order.
  missed: List<Miss> = [],
}

// Where the search put a change. `pattern` is a position in its list of patterns.
pub data Placement { pattern: Size, fillings: List<List<Text>> }

// Lists each change under the pattern that it was placed in, or else among the leftovers.
pub fn summarize(
  changes: [Change],
  patterns: [Pattern],
  take placements: List<Placement?>,
) -> Summary {
  require placements.size == changes.size
  claim every change: Int {
    times_listed(result, change) == Int(0 <= change < changes.size)
  }

  claim every group in result.groups { is_faithful(group, changes) }

  var summary = Summary {
    groups: patterns.map(pattern => Group { pattern, occurrences: [] }),
    leftovers: [],
  }

  for at, placement in take placements {
    invariant every change: Int { times_listed(summary, change) == Int(0 <= change < at) }

    if placement is some(Placement { pattern, fillings }) {
      summary.groups[pattern].occurrences.push(Occurrence { change: at, fillings })
    } else {
      summary.leftovers.push(at)
    }
  }

  if not summary.groups.all(group => passes_check(group, changes)) {
    panic("the search made a group that doesn't stand for its changes")
  }

  summary
}

fn passes_check(group: Group, changes: [Change]) -> Bool {
  claim if result { is_faithful(group, changes) }

  pattern = group.pattern
  group.occurrences.size >= 2
    and has_holes_of(pattern.before, pattern.after)
    and has_holes_of(pattern.after, pattern.before)
    and group.occurrences.all(each => pattern.fill(each.fillings) == changes[each.change])
}

fn has_holes_of(side: [Piece], other: [Piece]) -> Bool {
  claim result == every piece in other {
    if piece is :hole(_) { side.has(piece) }
  }

  pieces = Set.of(side)
  other.all(piece => piece is :token(_) or pieces.has(piece))
}

pub spec fn times_listed(summary: Summary, change: Int) -> Int {
  summary.leftovers.count(leftover => leftover == change)
    + summary.groups.sum(group => group.occurrences.count(each => each.change == change))
}

pub spec fn is_faithful(group: Group, changes: [Change]) -> Bool {
  group.occurrences.size >= 2
    and carries_every_hole(group.pattern)
    and can_be_filled(group)
    and every each in group.occurrences {
      each.change < changes.size
        and filled(group.pattern.before, each.fillings) == changes[each.change].before
        and filled(group.pattern.after, each.fillings) == changes[each.change].after
    }
}

pub spec fn can_be_filled(group: Group) -> Bool {
  every each in group.occurrences { group.pattern.holes() <= each.fillings.size }
}

// The miss is a run of tokens that's really there, and it has every token of its pattern's before
// side, apart from blanks, commas, semicolons and `=`.
pub spec fn is_real(
  miss: Miss,
  groups: [Group],
  changes: [Change],
  unchanged: [List<Text>],
) -> Bool {
  group = groups.get(miss.group) else return false
  source = match miss.source {
    :unchanged(at) => unchanged.get(at)
    :change(at) => changes.get(at)?.after
  }

  source is some(tokens)
    and miss.start < miss.end <= tokens.size
    and shows(tokens[miss.start..miss.end], group.pattern)
}

pub spec fn shows(tokens: [Text], pattern: Pattern) -> Bool {
  every piece in pattern.before {
    if piece is :token(token) {
      tokens.has(token) or token.is_blank() or token == "," or token == ";" or token == "="
    }
  }
}

// Each hole is on both sides, so what it holds is carried over, and never added or deleted.
pub spec fn carries_every_hole(pattern: Pattern) -> Bool {
  every piece in pattern.before + pattern.after {
    if piece is :hole(_) { pattern.before.has(piece) and pattern.after.has(piece) }
  }
}
