// The result, and what it promises. The search only says where each change goes. The lists are made
// here, so that none can be lost or listed twice.

import ./pattern { Change, Pattern, Piece, filled }
import ./steps { Combined, Step, can_replay, replay, replayed }
import ./tokens { is_word }

// `change` is a position in the list of changes, and `fillings[n]` is what hole n holds there.
pub data Occurrence { change: Size, fillings: List<List<Text>> }

pub data Group { pattern: Pattern, occurrences: List<Occurrence> }

// A position in the list of unchanged stretches, or in the list of changes. For a change, it's the
// after tokens that are meant.
pub type Source = unchanged(Size) | change(Size)

// A place where `groups[group]` could have applied: the source's tokens from `start` up to `end`.
// If it's cut short, the source ends inside the pattern's brackets, so the place may have its edit
// in what follows, or turn out not to fit.
pub data Miss { group: Size, source: Source, start: Size, end: Size, is_cut_short: Bool = false }

pub data Summary {
  groups: List<Group>,
  leftovers: List<Size>,  // The positions of the changes that fit no pattern, in order.
  missed: List<Miss> = [],
  combined: List<Combined> = [],  // The changes that take several steps, in order.
}

// Returns the positions of the changes that use `groups[group]`, alone or in a step, in order.
pub fn Summary.changes_using(self, group: Size) -> List<Size> {
  require group < @groups.size
  claim result.size == times_used(self, group)
  claim every at in result {
    @groups[group].occurrences.any(each => each.change == at)
      or @combined.any(each => each.change == at)
  }

  var users = @groups[group].occurrences.map(each => each.change)
  for each in @combined {
    if each.steps.any(step => step.group == group) { users.push(each.change) }
  }

  users.sorted()
}

// Returns what the steps make of `before`, or none if one of them doesn't fit its place.
pub fn Summary.replay(self, steps: [Step], before: [Text]) -> List<Text>? {
  replay(@groups, steps, before)
}

// Where the search put a change. `pattern` is a position in its list of patterns.
pub data Placement { pattern: Size, fillings: List<List<Text>> }

// Every pattern has two changes or more, and stands for each of them.
pub spec fn are_faithful(changes: [Change], patterns: [Pattern], placements: [Placement?]) -> Bool {
  are_rightly_placed(changes, patterns, placements) and every number, pattern in patterns {
    carries_every_hole(pattern) and times_placed(placements, number) >= 2
  }
}

pub spec fn are_rightly_placed(
  changes: [Change],
  patterns: [Pattern],
  placements: [Placement?],
) -> Bool {
  placements.size == changes.size and every at, placement in placements {
    if placement is some(each) {
      patterns.get(each.pattern) is some(pattern)
        and stands_for(pattern, each.fillings, changes[at])
    }
  }
}

pub spec fn times_placed(placements: [Placement?], pattern: Int) -> Int {
  placements.count(placement => placement is some(each) and each.pattern == pattern)
}

pub spec fn stands_for(pattern: Pattern, fillings: [List<Text>], change: Change) -> Bool {
  pattern.holes() <= fillings.size
    and filled(pattern.before, fillings) == change.before
    and filled(pattern.after, fillings) == change.after
}

// Lists each change under the pattern that it was placed in, or else among the leftovers.
pub fn summarize(
  changes: [Change],
  patterns: [Pattern],
  take placements: List<Placement?>,
) -> Summary {
  require placements.size == changes.size
  proved require are_rightly_placed(changes, patterns, placements)
  proved require every pattern in patterns { carries_every_hole(pattern) }
  claim is_true_to(result, changes) and result.combined.is_empty()
  claim result.groups.size == patterns.size and every number, group in result.groups {
    group.pattern == patterns[number]
      and group.occurrences.size == times_placed(old placements, number)
  }

  var summary = Summary {
    groups: patterns.map(pattern => Group { pattern, occurrences: [] }),
    leftovers: [],
  }

  for at, placement in take placements {
    invariant every change: Int { times_listed(summary, change) == Int(0 <= change < at) }
    invariant every number, group in summary.groups {
      group.pattern == patterns[number]
        and group.occurrences.size == times_placed((old placements)[..at], number)
        and every each in group.occurrences {
          each.change < at and stands_for(group.pattern, each.fillings, changes[each.change])
        }
    }

    if placement is some(Placement { pattern, fillings }) {
      summary.groups[pattern].occurrences.push(Occurrence { change: at, fillings })
    } else {
      summary.leftovers.push(at)
    }
  }

  summary
}

// Lists each leftover that has a placement under that group's pattern.
internal fn Summary.place_leftovers(edit self, changes: [Change], placements: [Placement?]) {
  proved require is_true_to(self, changes) and @combined.is_empty()
  proved require are_rightly_placed(changes, @groups.map(group => group.pattern), placements)
  claim is_true_to(self, changes) and @combined.is_empty()
  claim @groups.size == old @groups.size and every number, group in @groups {
    group.pattern == (old @groups)[number].pattern
      and group.occurrences.size >= (old @groups)[number].occurrences.size
  }

  unplaced = @leftovers.take()
  prove every at in unplaced { times_listed(old self, at) > 0 }
  for done, at in unplaced {
    invariant every change: Int {
      times_listed(self, change) + unplaced[done..].count(each => each == change)
        == Int(0 <= change < changes.size)
    }

    invariant @groups.size == old @groups.size and every number, group in @groups {
      group.pattern == (old @groups)[number].pattern
        and group.occurrences.size >= (old @groups)[number].occurrences.size
        and stands_for_all(group, changes)
    }

    if placements[at] is some(Placement { pattern, fillings }) {
      @groups[pattern].occurrences.push(Occurrence { change: at, fillings })
    } else {
      @leftovers.push(at)
    }
  }

  for number in 0..@groups.size {
    invariant is_true_to(self, changes)

    @groups[number].occurrences.sort_by(each => each.change)
  }
}

// Lists a leftover as combined if it has steps, and replaying them gives its after side. So no
// fault in the search for steps can hide an edit.
internal fn Summary.combine(edit self, changes: [Change], take steps: List<List<Step>>) {
  proved require is_true_to(self, changes) and steps.size == changes.size
  claim is_true_to(self, changes) and @groups == old @groups

  unplaced = @leftovers.take()
  prove every at in unplaced { times_listed(old self, at) > 0 }
  for done, at in unplaced {
    invariant every change: Int {
      times_listed(self, change) + unplaced[done..].count(each => each == change)
        == Int(0 <= change < changes.size)
    }

    found = steps[at].take()
    if not found.is_empty() and replay(@groups, found, changes[at].before) == changes[at].after {
      @combined.push(Combined { change: at, steps: found })
    } else {
      @leftovers.push(at)
    }
  }
}

// Returns the positions of the groups that fewer than `least` changes use, in order.
internal fn Summary.rare_groups(self, least: Int) -> List<Size> {
  claim every group in result { group < @groups.size and times_used(self, group) < least }
  claim if result.is_empty() {
    every group in 0..@groups.size { times_used(self, group) >= least }
  }

  var rare = List<Size>()
  for group in 0..@groups.size {
    if @changes_using(group).size < least { rare.push(group) }
  }

  rare
}

// Each change is listed once, and a pattern or its steps give it back exactly.
pub spec fn is_true_to(summary: Summary, changes: [Change]) -> Bool {
  (every change: Int {
    times_listed(summary, change) == Int(0 <= change < changes.size)
  })
    and (every group in summary.groups { stands_for_all(group, changes) })
    and every each in summary.combined { is_made_in_steps(each, summary.groups, changes) }
}

pub spec fn times_listed(summary: Summary, change: Int) -> Int {
  summary.leftovers.count(leftover => leftover == change)
    + summary.groups.sum(group => group.occurrences.count(each => each.change == change))
    + summary.combined.count(each => each.change == change)
}

// How many changes are under a group's pattern, or have a step of it.
pub spec fn times_used(summary: Summary, group: Int) -> Int {
  (summary.groups.get(group)?.occurrences.size else 0)
    + summary.combined.count(each => each.steps.any(step => step.group == group))
}

pub spec fn is_made_in_steps(combined: Combined, groups: [Group], changes: [Change]) -> Bool {
  changes.get(combined.change) is some(change)
    and can_replay(groups, combined.steps, change.before)
    and replayed(groups, combined.steps, change.before) == change.after
}

pub spec fn is_faithful(group: Group, changes: [Change]) -> Bool {
  group.occurrences.size >= 2 and stands_for_all(group, changes)
}

pub spec fn stands_for_all(group: Group, changes: [Change]) -> Bool {
  carries_every_hole(group.pattern) and can_be_filled(group) and every each in group.occurrences {
    each.change < changes.size
      and filled(group.pattern.before, each.fillings) == changes[each.change].before
      and filled(group.pattern.after, each.fillings) == changes[each.change].after
  }
}

pub spec fn can_be_filled(group: Group) -> Bool {
  every each in group.occurrences { group.pattern.holes() <= each.fillings.size }
}

// The miss is a run of tokens that's really there, and it has every token of its pattern's before
// side, apart from blanks, commas, semicolons and `=`. One that's cut short runs to the end of its
// source, and need only have the side's words.
pub spec fn is_real(
  miss: Miss,
  groups: [Group],
  changes: [Change],
  unchanged: [List<Text>],
) -> Bool {
  group = groups.get(miss.group) else return false
  source = match miss.source {
    :unchanged(at) => unchanged.get(at)
    :change(at) => changes.get(at)?.after
  }

  source is some(tokens)
    and miss.start < miss.end <= tokens.size
    and if miss.is_cut_short {
      miss.end == tokens.size and shows_words(tokens[miss.start..miss.end], group.pattern.before)
    } else {
      shows(tokens[miss.start..miss.end], group.pattern)
    }
}

// The side has a word, and the tokens have all of its words.
pub spec fn shows_words(tokens: [Text], side: [Piece]) -> Bool {
  (any piece in side { piece is :token(token) and is_word(token) }) and every piece in side {
    if piece is :token(token) and is_word(token) { tokens.has(token) }
  }
}

pub spec fn shows(tokens: [Text], pattern: Pattern) -> Bool {
  every piece in pattern.before {
    if piece is :token(token) {
      tokens.has(token) or token.is_blank() or token == "," or token == ";" or token == "="
    }
  }
}

// Each hole is on both sides, so what it holds is carried over, and never added or deleted.
pub spec fn carries_every_hole(pattern: Pattern) -> Bool {
  every piece in pattern.before + pattern.after {
    if piece is :hole(_) { pattern.before.has(piece) and pattern.after.has(piece) }
  }
}
