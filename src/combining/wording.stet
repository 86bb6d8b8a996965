// Words a pattern so that it writes out what all its uses share, and words its steps to match.

import ../draft { Draft, Fit }
import ../fit { Matcher }
import ../holes { leading_context, trailing_context }
import ../pattern { Change }
import ../steps { Step }
import ../tighten { tightened }
import ./learn { Learned, refit }
import ./lines { Excerpt, excerpts }
import ./window { Splice }

// A step by the rewrite with this id, as a change of its own.
pub data Use { id: Size, excerpt: Excerpt }

pub fn uses_in(change: Change, steps: [Splice]) -> List<Use> {
  // If that's its only step, the pattern has to fit all of the change.
  if steps is [only] {
    return [Use { id: only.id, excerpt: Excerpt { start: 0, change } }]
  }

  var used = List<Use>()
  for at, excerpt in take excerpts(change.before, steps) {
    used.push(Use { id: steps[at].id, excerpt })
  }

  used
}

// `by_change` has each change's uses of all the patterns.
pub fn worded(learned: Learned, by_change: [List<Use>], effort: Size) -> Matcher {
  var used = List<Change>(), shown = Matcher.of(learned.shown)
  for owner, steps in by_change {
    for each in steps {
      if each.id != learned.rewrite.id() { continue }
      used.push(each.excerpt.change)
      if not learned.fitted.has(owner)
          and shown is some(narrow)
          and refit(narrow, each.excerpt.change, effort) is none {
        shown = none
      }
    }
  }

  if shown is some(narrow) { return narrow }
  if learned.with_stops is some(rewrite)
      and Matcher.of(rewrite.pattern()) is some(form)
      and used.all(change => refit(form, change, effort) is not none) {
    return widened(form, used, effort)
  }

  widened(learned.wide, used, effort)
}

fn widened(wide: Matcher, used: [Change], effort: Size) -> Matcher {
  var draft = Draft { pattern: wide.pattern, fits: [] }
  for at, change in used {
    if refit(wide, change, effort) is some(spans) { draft.fits.push(Fit { change: at, spans }) }
  }

  if draft.fits.size < 2 { return wide }

  // Which name a pattern has was settled by the changes that show it, so steps can't outvote them.
  tight = tightened(draft, used, :keep_operands)
  if tight.fits.size < draft.fits.size { wide } else { Matcher(tight.pattern) }
}

// The step's place leaves out what only surrounds the edit.
pub fn Use.step(self, group: Size, matcher: Matcher, effort: Size) -> Step? {
  Excerpt { start, change } = @excerpt
  spans = try refit(matcher, change, effort)
  (leading, trailing) = (leading_context(matcher.pattern), trailing_context(matcher.pattern))
  var step = Step { group, start, end: start + change.before.size, fillings: [] }
  for hole, span in spans {
    if hole == leading { step.start = start + span.end }
    if hole == trailing { step.end = start + span.start }
    step.fillings.push(
      if hole == leading or hole == trailing { [] } else { span.of(change.before) }
    )
  }

  step
}
