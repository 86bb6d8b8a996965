// Takes apart a change that makes one edit several times. It guesses at one of those times, from
// the smallest up, and asks the search whether that edit alone makes the whole change.

import random
import ../budget { Budget }
import ../holes { Span }
import ../pattern { Change, Pattern, Tally }
import ../propose { proposals }
import ../runs { common_prefix, common_suffix, unmoved_runs }
import ../tokens { is_balanced, is_separator }
import ./lines { surroundings }
import ./rewrite { Rewrite }
import ./search { direct_steps }
import ./window { Splice }

// About what it takes, for each token, to index runs and to work out a guess's patterns.
const cost_to_index = 8
const cost_to_propose = 100

data Guesser { change: read Change, budget: Budget, tried: Set<Pattern> = Set() }

// Returns a step for each time, or none unless there are two or more.
pub fn repeated_edit(change: Change, effort: Size) -> List<Splice>? {
  part = edited_part(change)
  tally = part.tally()
  (before, after) = (Set.of(part.before), Set.of(part.after))
  if part.before == part.after
      or tally.any(((token, count)) => count is -1 | 1 and before.has(token) != after.has(token)) {
    return none
  }

  var guesser = Guesser { change, budget: Budget(part.reading(), effort) }
  steps = try (guesser.by_tally(part, tally) else guesser.by_first_edit(part, tally))
  if steps.size >= 2 { steps } else { none }
}

// Leaves off the lines that are the same at the start and at the end.
fn edited_part(change: Change) -> Change {
  Change { before, after } = change
  head = common_prefix(before, after)
  tail = common_suffix(before[head..], after[head..])
  Span { start, end } = surroundings(before, Span { start: head, end: before.size - tail })
  Change { before: before[start..end], after: after[start..after.size - (before.size - end)] }
}

// An edit that's made n times, and copies nothing, gains and loses an nth of what the change does.
fn Guesser.by_tally(edit self, part: Change, tally: Tally) -> List<Splice>? {
  if tally.is_empty() { return @with_tally(part, []) }

  for times in reverse 2..part.reading() + 1 {
    if tally.all(((_, count)) => count % times == 0)
        and @with_tally(part, tally.map(((token, count)) => (token, count / times)))
          is some(steps) {
      return steps
    }
  }

  none
}

// Tries each run of the before side against each run of the after side that differs from it by this
// tally. Tokens get random weights, so that a sum is enough to find those runs.
fn Guesser.with_tally(edit self, part: Change, tally: Tally) -> List<Splice>? {
  var weights = Weights {}, gain: u64 = 0
  for (token, count) in tally { gain = gain +% weights.of(token) *% u64.wrap(count) }

  (before, after) = (weights.sums(part.before), weights.sums(part.after))
  lost = try Size.of(tally.sum(((_, count)) => max(-i128(count), 0)))
  gained = try Size.of(tally.sum(((_, count)) => max(i128(count), 0)))
  for carried in 0..min(before.size - lost, after.size - gained) {
    if not @budget.spend(cost_to_index * part.reading()) { return none }

    (was, now) = (lost + carried, gained + carried)
    outcomes = @runs_by_weight(part.after, after, now)
    for weight, sources in @runs_by_weight(part.before, before, was) {
      for source in sources {
        for outcome in outcomes.get(weight +% gain) else continue {
          guess = Change { before: source.of(part.before), after: outcome.of(part.after) }
          if not @budget.spend(guess.reading()) { return none }
          if (carried == 0 or is_natural(guess, tally)) and @attempt(guess) is some(steps) {
            return steps
          }
        }
      }
    }
  }

  none
}

// An edit that carries tokens over takes whole pairs. One that only reorders does more than take a
// comma from one end to the other.
fn is_natural(guess: Change, tally: Tally) -> Bool {
  guess.before != guess.after and [guess.before[..], guess.after[..]].all(side => {
    ends = side.first_items(1) + side.last_items(1)
    is_balanced(side) and not (tally.is_empty() and ends.any(token => is_separator(token)))
  })
}

// An edit that copies a part has another tally each time. So this cuts the change after each edit
// that a diff sees, until it has the whole of the first.
fn Guesser.by_first_edit(edit self, part: Change, tally: Tally) -> List<Splice>? {
  if tally.is_empty() { return none }

  for run in unmoved_runs(part) {
    if @budget.left == 0 { return none }
    guess = Change { before: copy part.before[..run.before], after: copy part.after[..run.after] }
    if @attempt(guess) is some(steps) { return steps }
  }

  none
}

fn Guesser.attempt(edit self, guess: Change) -> List<Splice>? {
  if not @budget.spend(cost_to_propose * guess.reading()) { return none }

  for draft in take proposals([guess], 0) {
    if not @tried.add(draft.pattern) { continue }

    // A wrong guess mustn't use up all that's left.
    var share = @budget.lend(@budget.left / 4)
    found = direct_steps(@change, Rewrite(0, draft.pattern, stage: :proposed), edit share)
    @budget.take_back(share)
    if found is not none { return found }
  }

  none
}

data Weights { by_token: Map<Text, u64> = Map(), rng: random.Rng = random.new(0) }

fn Weights.of(edit self, token: Str) -> u64 { @by_token.get_or_insert(token, @rng.next()) }

// Returns the weight of the tokens ahead of each position.
fn Weights.sums(edit self, tokens: [Text]) -> List<u64> {
  claim result.size == tokens.size + 1

  var sums: List<u64> = [0], sum: u64 = 0
  for token in tokens {
    sum = sum +% @of(token)
    sums.push(sum)
  }

  sums
}

// Returns the runs of one size, leaving out any that's like the last of its weight.
fn Guesser.runs_by_weight(
  edit self,
  tokens: [Text],
  sums: [u64],
  size: Size,
) -> Map<u64, List<Span>> {
  proved require sums.size == tokens.size + 1
  claim are_runs(result, tokens)

  var runs = Map<u64, List<Span>>()
  for end in size..sums.size {
    invariant are_runs(runs, tokens)

    run = Span { start: end - size, end }
    edit alike = runs.get_or_insert(sums[end] -% sums[run.start], [])
    if not alike.is_empty() and not @budget.spend(size) { break }
    if not (alike.last() is some(last) and last.of(tokens) == run.of(tokens)) { alike.push(run) }
  }

  runs
}

spec fn are_runs(runs: Map<u64, List<Span>>, tokens: [Text]) -> Bool {
  every _, alike in runs {
    every run in alike { run.is_in(tokens) }
  }
}
