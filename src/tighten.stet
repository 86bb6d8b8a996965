// A proposal writes out only the edit, so `f(a)` → `f(a, x)` begins as "insert `, x` somewhere".
// This module writes out what a group's changes share around the edit too, so the pattern says
// where.
import ./draft { Draft }
import ./holes { Span, enclosed_holes, leading_context, trailing_context }
import ./pattern { Change, Piece }
import ./tokens { nesting, partners }

// A token to move from a hole into the pattern, and where it is in each change that has it there.
data Step { hole: Size, token: Text, places: Map<Size, Size> }

// Each try takes a pass over the group, and a pattern with more context than this is no clearer.
const max_tries = 100

pub fn tightened(take draft: Draft, changes: [Change]) -> Draft {
  settle(edit draft, changes)

  var steps = next_steps(draft, changes)
  for _ in 0..max_tries {
    step = steps.pop_front() else break
    draft = after_step(draft, step, changes) else continue
    steps = next_steps(draft, changes)
  }

  draft
}

// Offers the tokens at the ends of each hole. A hole between brackets is left whole, since it's
// a call's arguments or the like, and what those share is mostly chance.
fn next_steps(draft: Draft, changes: [Change]) -> Deque<Step> {
  enclosed = enclosed_holes(draft.pattern.before)
  leading = leading_context(draft.pattern)
  trailing = trailing_context(draft.pattern)

  var steps = Deque<Step>()
  for hole in 0..draft.fits[0].spans.size {
    if enclosed.has(hole) { continue }
    if hole != leading { offer(edit steps, draft, hole, changes, _ => 0) }
    if hole != trailing {
      offer(edit steps, draft, hole, changes, filling => filling.size - 1)
    }
  }

  steps
}

// Adds a step if every filling of a hole has the same token at the position that `pick` returns.
fn offer(
  edit steps: Deque<Step>,
  draft: Draft,
  hole: Size,
  changes: [Change],
  pick: fn([Text]) -> Int,
) {
  var places_by_token = Map<Text, Map<Size, Size>>()
  for fit in draft.fits {
    filling = fit.filling(changes, hole)
    at = pick(filling)
    token = filling.get(at) else continue
    places_by_token.get_or_insert(token, Map())[fit.change] = fit.spans[hole].start + at
  }

  for token, places in places_by_token {
    if places.size == draft.fits.size { steps.push_back(Step { hole, token, places }) }
  }
}

// A bracket brings its partner along where it can. Returns none if the step would leave a filling
// that its hole may not hold.
fn after_step(draft: Draft, step: Step, changes: [Change]) -> Draft? {
  var alone = copy draft
  write_out(edit alone, step)
  if partner_step(alone, step, changes) is some(partner) {
    var paired = copy alone
    write_out(edit paired, partner)
    settle(edit paired, changes)
    if paired.follows_rules(changes) { return paired }
  }

  settle(edit alone, changes)
  if alone.follows_rules(changes) { alone } else { none }
}

// Returns the step for a bracket's partner, if that's the same token in the same hole in every
// change.
fn partner_step(draft: Draft, bracket: Step, changes: [Change]) -> Step? {
  if nesting(bracket.token) == 0 { return none }

  var places = Map<Size, Size>(), found = Set<(Size, Text)>()
  for fit in draft.fits {
    tokens = changes[fit.change].before
    at = try partners(tokens, nesting)[bracket.places[fit.change]]
    hole = try fit.spans.find_where(span => span.start <= at < span.end)
    found.add((hole, tokens[at]))
    places[fit.change] = at
  }

  [(hole, token)] = found.keys() else return none
  Step { hole, token, places }
}

// Splits a hole in two, with the step's token between them.
fn write_out(edit draft: Draft, step: Step) {
  rest = draft.fits[0].spans.size
  pieces: List<Piece> = [:hole(step.hole), :token(step.token), :hole(rest)]
  replace_holes(edit draft, Map.of_pairs([(step.hole, pieces)]))
  for edit fit in draft.fits {
    span = fit.spans[step.hole]
    at = step.places[fit.change]
    fit.spans[step.hole] = Span { start: span.start, end: at }
    fit.spans.push(Span { start: at + 1, end: span.end })
  }
}

// Writes out each hole whose filling never varies, which drops one that's always empty. A stray
// bracket stays in its hole, since it might pair up with another in the pattern.
fn settle(edit draft: Draft, changes: [Change]) {
  var constant = Map<Size, List<Piece>>()
  for hole in 0..draft.fits[0].spans.size {
    first = draft.fits[0].filling(changes, hole)
    if draft.fits.all(fit => fit.filling(changes, hole) == first) and is_balanced(first) {
      constant[hole] = first.map(token => Piece.token(token))
    }
  }

  replace_holes(edit draft, constant)
  draft.renumber()
}

fn is_balanced(tokens: [Text]) -> Bool {
  tokens.count(token => nesting(token) != 0)
    == partners(tokens, nesting).count(partner => partner is not none)
}

fn replace_holes(edit draft: Draft, replacements: Map<Size, List<Piece>>) {
  draft.pattern.before = replaced(draft.pattern.before, replacements)
  draft.pattern.after = replaced(draft.pattern.after, replacements)
}

fn replaced(side: [Piece], replacements: Map<Size, List<Piece>>) -> List<Piece> {
  var pieces = List<Piece>()
  for piece in side {
    if piece is :hole(hole) and replacements.get(hole) is some(replacement) {
      pieces.extend(replacement)
    } else {
      pieces.push(piece)
    }
  }

  pieces
}
