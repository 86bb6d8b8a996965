// A proposal writes out only the edit, so `f(a)` → `f(a, x)` begins as "insert `, x` somewhere".
// This module writes out what a group's changes share around the edit too, so the pattern says
// where.
import ./draft { Draft }
import ./holes { Span, enclosed_holes, leading_context, trailing_context }
import ./operands { operand_holes }
import ./pattern { Change, Piece }
import ./rejoin { rejoin_operands }
import ./tokens { innermost_open_bracket, is_word, nesting, partners }

// A token to move from a hole into the pattern, and where it is in each change that has it there.
data Step { hole: Size, token: Text, places: Map<Size, Size> }

// The operand rule is about holes, so a pattern that writes out an operand is no longer held to it.
// `keep_operands` leaves such holes whole.
pub type Mode = keep_operands | write_all

// Each try takes a pass over the group, and a pattern with more context than this is no clearer.
const max_tries = 100

// The result may fit fewer changes. If the pattern would be vague only because of a minority, as
// when 599 calls of `f` gain an argument and one call of `g` does, that minority is left out.
// They're the changes that a reviewer most needs to see.
pub fn tightened(take draft: Draft, changes: [Change], mode: Mode) -> Draft {
  settle(edit draft, changes, mode)
  draft = grown(draft, changes, draft.fits.size, mode)

  // Changes that break the rules have to be sorted out first, or they could tip the majority.
  if is_vague(draft, changes, mode) and draft.follows_rules(changes) {
    for_most = grown(draft, changes, draft.fits.size / 2 + 1, mode)
    if not is_vague(for_most, changes, mode) { draft = for_most }
  }

  rejoin_operands(edit draft, changes)
  draft
}

// A name that every change has says where the pattern applies, even if it's kept in a hole.
fn is_vague(draft: Draft, changes: [Change], mode: Mode) -> Bool {
  draft.pattern.is_vague() and not kept_holes(draft, changes, mode).any(hole => {
    constant_filling(draft, hole, changes) is some(held) and held.any(token => is_word(token))
  })
}

// While the pattern is vague, a step only has to suit `quorum` of the changes.
fn grown(take draft: Draft, changes: [Change], quorum: Size, mode: Mode) -> Draft {
  var steps = next_steps(draft, changes, quorum, mode)
  for _ in 0..max_tries {
    step = steps.pop() else break
    next = after_step(draft, step, changes, mode) else continue
    if is_chance_dot(draft, step, next, changes) { continue }
    draft = next
    steps = next_steps(draft, changes, quorum, mode)
  }

  draft
}

// Expressions that are wrapped or moved whole may happen to end alike, as `a + b.x` and `c.x` do.
// Writing out their dot brings in the operand rule, which shouldn't cost them their whole group.
fn is_chance_dot(draft: Draft, step: Step, next: Draft, changes: [Change]) -> Bool {
  if step.token != "." or step.hole == trailing_context(draft.pattern) { return false }
  if operand_holes(next.pattern).size <= operand_holes(draft.pattern).size { return false }

  var judged = copy next
  rejoin_operands(edit judged, changes)
  judged.drop_rule_breakers(changes)
  judged.fits.size < 2
}

// Returns the holes to leave whole. If no change keeps the operand rule, the operands may still be
// behind something that they all share, such as `await`.
fn kept_holes(draft: Draft, changes: [Change], mode: Mode) -> Set<Size> {
  if mode == :write_all { return Set() }

  var kept = operand_holes(draft.pattern)
  if not kept.is_empty() and not draft.has_a_whole_operand(changes) { kept.clear() }
  Set.of(kept)
}

// Returns the steps that suit enough of the changes, with the best last. They take the tokens at
// the ends of each hole. A hole between brackets is left whole, since it's a call's arguments or
// the like, and what those share is mostly chance.
fn next_steps(draft: Draft, changes: [Change], quorum: Size, mode: Mode) -> List<Step> {
  pattern = draft.pattern
  enclosed = enclosed_holes(pattern.before)
  leading = leading_context(pattern)
  trailing = trailing_context(pattern)
  kept = kept_holes(draft, changes, mode)
  tied_to_dot = Set.of(if mode == :keep_operands { operand_holes(pattern) } else { [] })

  var steps = List<Step>()
  for hole in 0..draft.fits[0].spans.size {
    if enclosed.has(hole) or kept.has(hole) { continue }
    if hole != leading { steps.append(steps_at(draft, hole, changes, _ => 0)) }
    if hole != trailing and not tied_to_dot.has(hole) {
      steps.append(steps_at(draft, hole, changes, held => held.size - 1))
    }
  }

  // An edit among a call's arguments may share nothing with its neighbors but the call.
  needs_name = is_vague(draft, changes, mode)
  if needs_name and enclosed.is_empty() and leading is some(context) {
    steps.append(steps_at(draft, context, changes, held => innermost_open_bracket(held)))
  }

  needed = if needs_name { quorum } else { draft.fits.size }
  steps.retain(step => step.places.size >= needed)
  steps.sort_by(step => -step.places.size)
  steps.reversed()
}

// Returns a step for each token that `pick` finds in the fillings of a hole.
fn steps_at(draft: Draft, hole: Size, changes: [Change], pick: fn([Text]) -> Int?) -> List<Step> {
  var places_by_token = Map<Text, Map<Size, Size>>()
  for fit in draft.fits {
    filling = fit.filling(changes, hole)
    if filling.is_empty() { continue }
    at = pick(filling) else continue
    places_by_token.get_or_insert(filling[at], Map())[fit.change] = fit.spans[hole].start + at
  }

  places_by_token.map((token, places) => Step { hole, token, places })
}

// A bracket brings its partner along where it can. Returns none if the step would leave a filling
// that breaks the shape rules.
fn after_step(draft: Draft, step: Step, changes: [Change], mode: Mode) -> Draft? {
  var alone = copy draft
  alone.fits.retain(fit => step.places.has(fit.change))
  write_out(edit alone, step)
  if partner_step(alone, step, changes) is some(partner) {
    var paired = copy alone
    write_out(edit paired, partner)
    settle(edit paired, changes, mode)
    if paired.follows_shape_rules(changes) { return paired }
  }

  settle(edit alone, changes, mode)
  if alone.follows_shape_rules(changes) { alone } else { none }
}

// Returns the step for a bracket's partner, if that's the same token in the same hole in every
// change.
fn partner_step(draft: Draft, bracket: Step, changes: [Change]) -> Step? {
  if nesting(bracket.token) == 0 { return none }

  var places = Map<Size, Size>(), found = Set<(Size, Text)>()
  for fit in draft.fits {
    tokens = changes[fit.change].before
    at = try partners(tokens, nesting)[bracket.places[fit.change]]
    hole = try fit.spans.find_where(span => span.start <= at < span.end)
    found.add((hole, tokens[at]))
    places[fit.change] = at
  }

  [(hole, token)] = found.keys() else return none
  Step { hole, token, places }
}

// Splits a hole in two, with the step's token between them.
fn write_out(edit draft: Draft, step: Step) {
  rest = draft.fits[0].spans.size
  pieces: List<Piece> = [:hole(step.hole), :token(step.token), :hole(rest)]
  draft.replace_holes(Map.of_pairs([(step.hole, pieces)]))
  for edit fit in draft.fits {
    span = fit.spans[step.hole]
    at = step.places[fit.change]
    fit.spans[step.hole] = Span { start: span.start, end: at }
    fit.spans.push(Span { start: at + 1, end: span.end })
  }
}

// Writes out each hole whose filling never varies. Those that are always empty go first, since the
// rules depend on what stands next to a hole.
fn settle(edit draft: Draft, changes: [Change], mode: Mode) {
  var empty = Map<Size, List<Piece>>()
  for hole in 0..draft.fits[0].spans.size {
    if draft.fits.all(fit => fit.filling(changes, hole).is_empty()) { empty[hole] = [] }
  }

  draft.replace_holes(empty)
  draft.renumber(proof_only(changes))

  kept = kept_holes(draft, changes, mode)
  var constant = Map<Size, List<Piece>>()
  for hole in 0..draft.fits[0].spans.size {
    if not kept.has(hole) and constant_filling(draft, hole, changes) is some(held) {
      constant[hole] = held.map(token => Piece.token(token))
    }
  }

  if constant.is_empty() { return }
  draft.replace_holes(constant)
  draft.renumber(proof_only(changes))
}

// A stray bracket stays in its hole, since it might pair up with another in the pattern.
fn constant_filling(draft: Draft, hole: Size, changes: [Change]) -> [Text]? {
  first = draft.fits[0].filling(changes, hole)
  never_varies = draft.fits.all(fit => fit.filling(changes, hole) == first)
  if never_varies and is_balanced(first) { first } else { none }
}

fn is_balanced(tokens: [Text]) -> Bool {
  tokens.count(token => nesting(token) != 0)
    == partners(tokens, nesting).count(partner => partner is not none)
}
