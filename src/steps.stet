// The steps that a combined change is told in, and what it means to replay them.

import ./pattern { Pattern, filled }
import ./summary { Group }

// Applies the pattern of `groups[group]` at one place. The tokens from `start` up to `end`, as the
// earlier steps left them, are its before side with these fillings, and become its after side.
pub data Step { group: Size, start: Size, end: Size, fillings: List<List<Text>> }

// `change` is a position in the list of changes.
pub data Combined { change: Size, steps: List<Step> }

// Returns what the steps make of the tokens, or none if one of them doesn't fit its place.
pub fn replay(groups: [Group], steps: [Step], before: [Text]) -> List<Text>? {
  claim never panics
  claim if result is some(after) {
    can_replay(groups, steps, before) and after == replayed(groups, steps, before)
  }

  var tokens = List<Text>(), unread = before
  for done, step in steps {
    // The steps so far fit their places, and gave these tokens.
    invariant can_replay(groups, steps[..done], before)
    invariant tokens + unread == replayed(groups, steps[..done], before)

    pattern = (try groups.get(step.group)).pattern
    if not pattern.can_fill(step.fillings) { return none }

    unread = read_ahead(edit tokens, unread, step.end)
    place = pattern.fill(step.fillings)
    if not (step.start <= step.end <= tokens.size
        and tokens[step.start..step.end] == place.before) {
      return none
    }

    tokens.replace_range(step.start, step.end, place.after)
  }

  tokens + unread
}

// Adds to the tokens from `unread` until there are `size`, and returns the rest. Steps mostly go
// from left to right, so one that's made on no more than it needs doesn't shift all of a long
// change.
pub fn read_ahead(edit tokens: List<Text>, unread: [Text], size: Int) -> [Text] {
  from unread
  proved require size >= 0
  claim tokens + result == old tokens + unread

  count = (size - tokens.size).clamp(0, unread.size)
  tokens.extend(unread[..count])
  unread[count..]
}

// Each step finds its pattern's before side at its place.
pub spec fn can_replay(groups: [Group], steps: [Step], before: [Text]) -> Bool {
  step = steps.last() else return true
  earlier = steps[..steps.size - 1]
  can_replay(groups, earlier, before)
    and groups.get(step.group) is some(group)
    and step.fits(group.pattern, replayed(groups, earlier, before))
}

internal spec fn Step.fits(self, pattern: Pattern, tokens: [Text]) -> Bool {
  pattern.holes() <= @fillings.size
    and @start <= @end <= tokens.size
    and tokens[@start..@end] == filled(pattern.before, @fillings)
}

pub spec fn replayed(groups: [Group], steps: [Step], before: [Text]) -> [Text] {
  step = steps.last() else return before
  tokens = replayed(groups, steps[..steps.size - 1], before)
  group = groups.get(step.group) else return tokens
  if not step.fits(group.pattern, tokens) { return tokens }
  tokens[..step.start] + filled(group.pattern.after, step.fillings) + tokens[step.end..]
}
