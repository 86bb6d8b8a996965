// Finds steps that make a whole change. It takes a line at a time, so that a long change costs no
// more than its lines would, and only takes in more where it's stuck.

import ../budget { Budget }
import ../holes { Span }
import ../pattern { Change }
import ../tokens { is_line_break, is_separator, nesting }
import ./marks { Marked }
import ./rewrite { Rewrite }
import ./window { Outcome, Splice, Window }

// A line that's longer than this is taken in parts.
const long_line = 100

// Trying detours takes exponential time, and a slip makes the search try them all. So wherever
// it's stuck, they get half of what's left, and no more than the effort for this many tokens.
const detour_tokens = 2 * long_line

data Search { change: read Change, rewrites: [read Rewrite], for_detours: Size }

// Returns none if the rewrites can't make the change, or `effort` runs out. Where several would do,
// the earlier rewrite is used.
pub fn steps_for(change: Change, rewrites: [read Rewrite], effort: Size) -> List<Splice>? {
  var budget = Budget(change.reading(), effort)
  steps_within(change, rewrites, Budget(detour_tokens, effort).left, edit budget)
}

// Asks whether changes can do without a pattern. A long change is asked about for each pattern that
// it uses, round after round, and a search that fails may take all its effort. So once one has,
// that change gets a tenth as much, and isn't asked again about a pattern that it wasn't enough
// for.
pub data Trials { effort: Size, costly: Set<Size> = Set(), given_up: Set<(Size, Size)> = Set() }

// A change of up to this many tokens always gets all its effort.
const short_change = 50

// `number` is the change's position, and `others` may stand in for the pattern with this id.
pub fn Trials.steps_without(
  edit self,
  id: Size,
  number: Size,
  change: Change,
  others: [read Rewrite],
) -> List<Splice>? {
  if @given_up.has((id, number)) { return none }

  tokens = change.reading()
  var budget =
    Budget(if @costly.has(number) { max(tokens / 10, short_change) } else { tokens }, @effort)
  half = budget.left / 2
  steps = steps_within(change, others, Budget(detour_tokens, @effort).left, edit budget)
  if steps is none and budget.left <= half and tokens > short_change {
    @costly.add(number)
    @given_up.add((id, number))
  }

  steps
}

// Searches with one rewrite, and no detours.
pub fn direct_steps(change: Change, rewrite: Rewrite, edit budget: Budget) -> List<Splice>? {
  var alone = List<read Rewrite>()
  alone.push(rewrite)
  steps_within(change, alone, 0, edit budget)
}

fn steps_within(
  change: Change,
  rewrites: [read Rewrite],
  for_detours: Size,
  edit budget: Budget,
) -> List<Splice>? {
  if change.before == change.after { return none }

  usable = try usable_for(change, rewrites)
  search = Search { change, rewrites: usable, for_detours }
  steps = search.run(0, edit budget) else {
    // The steps for one line may have spoiled a place that goes on to the next.
    if part_end(change.before, 0) == change.before.size { return none }
    try search.run(change.before.size, edit budget)
  }

  if usable.any(rewrite => deletes_twice(rewrite, steps)) { none } else { steps }
}

// A step that only deletes leaves no token to show where it has been, so `f(a, ctx, ctx)` → `f(a)`
// is only caught here. Each line is a place of its own.
fn deletes_twice(rewrite: Rewrite, steps: [Splice]) -> Bool {
  for at in 1..steps.size {
    (first, second) = (steps[at - 1].span, steps[at].span)
    if steps[at - 1..at + 1].all(step => step.id == rewrite.id() and step.tokens.is_empty())
        and second.start <= first.start <= second.end {
      return not rewrite.pattern().tokens().before.any(token => is_line_break(token))
    }
  }

  false
}

// Returns the rewrites that could be among the steps, or none if the change brings in or does away
// with a token that none of them does.
fn usable_for(change: Change, rewrites: [read Rewrite]) -> List<read Rewrite>? {
  from rewrites

  (before, after) = (Set.of(change.before), Set.of(change.after))
  keeps_pairs = depth(change.before) == depth(change.after)
  usable = rewrites.filter(rewrite => {
    rewrite.words.all(word => before.has(word) or after.has(word))
      and not (keeps_pairs and is_half_an_edit(rewrite))
  })

  are_enough = after.all(token => before.has(token) or usable.any(each => each.gain_of(token) > 0))
    and before.all(token => after.has(token) or usable.any(each => each.gain_of(token) < 0))
  if are_enough { usable } else { none }
}

// The last line of a long call may show `) → .size()`. With `len( → `, that would get any operand
// past its rule.
fn is_half_an_edit(rewrite: Rewrite) -> Bool {
  rewrite.gain_of("(") != rewrite.gain_of(")") and rewrite.pattern().is_vague()
}

fn depth(tokens: [Text]) -> Int { tokens.sum(token => nesting(token)) }

// Takes at least `least` tokens at a time.
fn Search.run(self, least: Size, edit budget: Budget) -> List<Splice>? {
  var text = Marked([]), steps = List<Splice>(), taken: Size = 0
  loop {
    decreases @change.before.size - taken

    (end, found) = try @advance(edit text, taken, least, edit budget)
    steps.append(found)
    if end == @change.before.size { return steps }
    taken = end
  }
}

spec fn Search.is_under_way(self, text: Marked, taken: Int) -> Bool {
  taken <= @change.before.size and text.tokens.size <= @change.after.size
}

// The text is what steps have made of the first `taken` tokens. This adds some more, and returns
// where they end and the steps for them.
fn Search.advance(
  self,
  edit text: Marked,
  taken: Size,
  least: Size,
  edit budget: Budget,
) -> (Size, List<Splice>)? {
  proved require @is_under_way(text, taken)
  claim never panics
  claim terminates
  claim if result is some((end, _)) {
    @is_under_way(text, end) and (end > taken or end == @change.before.size)
  }

  reaches = reaches_between(
    least,
    max(text.tokens.size, @change.before.size - part_end(@change.before, taken)),
  )
  for reach in reaches {
    (end, outcome) = @attempt(edit text, taken, reach, 0, edit budget)
    if outcome is :found(steps) { return (end, steps) }
  }

  var share = budget.lend(min(@for_detours, budget.left / 2))
  for reach in reaches {
    invariant @is_under_way(text, taken)

    for detours in 1..share.left {
      if not share.spend(1) { break }
      (end, outcome) = @attempt(edit text, taken, reach, detours, edit share)
      match outcome {
        :found(steps) => {
          budget.take_back(share)
          return (end, steps)
        }
        :impossible => break
        :unfinished => {}
      }
    }
  }

  budget.take_back(share)
  none
}

// Searches the next line, and `reach` tokens to either side of it.
fn Search.attempt(
  self,
  edit text: Marked,
  taken: Size,
  reach: Size,
  detours: Size,
  edit budget: Budget,
) -> (Size, Outcome) {
  proved require @is_under_way(text, taken)
  claim never panics
  claim terminates
  claim @is_under_way(text, result.0) and (result.0 > taken or result.0 == @change.before.size)

  Change { before, after } = @change
  line_end = part_end(before, taken)
  end = if reach == 0 { line_end } else { part_end(before, min(line_end + reach, before.size)) }
  if not budget.spend(end - taken) { return (end, :unfinished) }

  done = text.tokens.size
  text.replace(Span { start: done, end: done }, Marked(before[taken..end]))
  window = Window { rewrites: @rewrites, after, start: max(done - reach, 0), later: before[end..] }

  outcome = window.search(edit text, detours, edit budget)
  if outcome is not :found(_) {
    text.replace(Span { start: done, end: text.tokens.size }, Marked([]))
  }

  (end, outcome)
}

fn reaches_between(least: Size, most: Size) -> List<Size> {
  var reaches: List<Size> = [least], reach = least
  while reach < most {
    decreases most - reach

    reach = min(4 * reach + 32, most)
    reaches.push(reach)
  }

  reaches
}

// Returns where the line that goes on from `start` ends, or the next part of a long one.
fn part_end(tokens: [Text], start: Size) -> Size {
  claim result <= tokens.size and (result > start or result == tokens.size)

  for at in start..tokens.size {
    if is_line_break(tokens[at]) or (at - start >= long_line and is_separator(tokens[at])) {
      return at + 1
    }
  }

  tokens.size
}
