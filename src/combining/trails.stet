// Retraces the steps in a summary, to tell which places in its changes were missed.

import ../holes { Span, leading_context, trailing_context }
import ../pattern { Change, Pattern, Piece }
import ../steps { Combined }
import ../summary { Group, Occurrence, Summary, can_be_filled }
import ./lines { context_reach, surroundings }
import ./marks { Effect, Marked, Site }

// Without combining, both are empty.
pub data Trails {
  // The after side of each change that's combined or under a pattern, or would be but for a rare
  // one.
  marked: Map<Size, Marked> = Map(),

  // The summary's groups, with an occurrence for each step too.
  groups: List<Group> = [],
}

pub spec fn Trails.are_for(self, groups: [Group]) -> Bool {
  every number, group in @groups {
    number < groups.size and group.pattern == groups[number].pattern and can_be_filled(group)
  }
}

pub fn Trails.of(summary: Summary, changes: [Change]) -> Trails {
  proved require every group in summary.groups { can_be_filled(group) }
  claim result.are_for(summary.groups) and result.groups.size == summary.groups.size

  effects = List.filled_by(summary.groups.size, at => Effect(at, summary.groups[at].pattern))
  var trails = Trails { groups: summary.groups }
  for number, group in summary.groups {
    for each in group.occurrences {
      var text = Marked((changes.get(each.change) else continue).before)
      site = site_of(effects[number].pattern, each.fillings, 0, text.tokens) else continue
      _ = effects[number].apply(site, edit text)
      trails.marked[each.change] = text
    }
  }

  for each in summary.combined {
    trails.retrace(
      each,
      changes.get(each.change) else continue,
      effects,
      proof_only(summary.groups),
    )
  }

  trails
}

// Adds what was known before the rare patterns were taken out, so that the changes which are now
// left over take no missed place with them. `kept` has the number that each group had then.
pub fn Trails.recall(
  edit self,
  take earlier: Trails,
  kept: [Size],
  groups: ProofOnly<List<Group>>,
) {
  proved require @are_for(groups) and @groups.size == kept.size
  proved require every number, was in kept {
    earlier.groups.get(was) is some(group)
      and group.pattern == groups[number].pattern
      and can_be_filled(group)
  }

  claim @are_for(groups)

  var numbers = Map<Size, Size>()
  for number, was in kept {
    numbers[was] = number
    @groups[number].occurrences.append(earlier.groups[was].occurrences)
  }

  for change, text in earlier.marked {
    if not @marked.has(change) { @marked[change] = text.renumbered(numbers) }
  }
}

fn Trails.retrace(
  edit self,
  combined: Combined,
  change: Change,
  effects: [Effect],
  groups: ProofOnly<List<Group>>,
) {
  proved require @are_for(groups) and @groups.size == effects.size == groups.size
  proved require every number, effect in effects { effect.pattern == groups[number].pattern }
  claim @are_for(groups) and @groups.size == effects.size

  var text = Marked([]), unread = change.before[..]
  for step in combined.steps {
    unread = text.read_ahead(unread, step.end + context_reach)
    effect = effects.get(step.group) else return
    site = site_of(effect.pattern, step.fillings, step.start, text.tokens) else return
    fillings = with_context(step.fillings, effect.pattern, site.span, text.tokens)
    @groups[step.group].occurrences.push(Occurrence { change: combined.change, fillings })
    _ = effect.apply(site, edit text)
  }

  text.append(unread)
  @marked[combined.change] = text
}

// Returns where the before side is, if it begins at `start` and has these fillings.
pub fn site_of(pattern: Pattern, fillings: [List<Text>], start: Size, tokens: [Text]) -> Site? {
  claim if result is some(site) {
    site.is_for(pattern.before, tokens) and pattern.holes() <= fillings.size
  }

  if not pattern.can_fill(fillings) { return none }

  var pieces = List<Span>(), end = start
  for piece in pattern.before {
    size = if piece is :hole(hole) { fillings[hole].size } else { 1 }
    if end + size > tokens.size { return none }
    pieces.push(Span { start: end, end: end + size })
    end += size
  }

  if end > tokens.size { none } else { Site { span: Span { start, end }, pieces } }
}

// Fills the holes that a step leaves empty with the rest of its line.
fn with_context(
  take fillings: List<List<Text>>,
  pattern: Pattern,
  span: Span,
  tokens: [Text],
) -> List<List<Text>> {
  proved require span.is_in(tokens) and pattern.holes() <= fillings.size
  claim result.size == old fillings.size

  line = surroundings(tokens, span)
  if leading_context(pattern) is some(hole) { fillings[hole] = tokens[line.start..span.start] }
  if trailing_context(pattern) is some(hole) { fillings[hole] = tokens[span.end..line.end] }
  fillings
}
