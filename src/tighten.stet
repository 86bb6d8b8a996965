// A proposal writes out only the edit, so `f(a)` → `f(a, x)` begins as "insert `, x` somewhere".
// This module writes out what a group's changes share around the edit too, so the pattern says
// where.

part proofs/tighten

import ./draft { Draft, Fit, have_same_changes, is_recut, replacing_keeps_right }
import ./filling { covered, given, tokens_fill_as_themselves }
import ./holes { Span, enclosed_holes, leading_context, piece_nesting, trailing_context }
import ./keywords { keyword_hole }
import ./majority { most_called }
import ./names { NameEnds }
import ./operands { operand_holes }
import ./pattern { Change, Pattern, Piece, filled }
import ./rejoin { rejoin_operands }
import ./tokens { innermost_open_bracket, is_balanced, is_word, nesting, partners }

// A token to move from a hole into the pattern, and where it is in each change that has it there.
pub data SharedToken { hole: Size, token: Text, places: Map<Size, Size> }

pub spec fn SharedToken.suits(self, fits: [Fit], changes: [Change]) -> Bool {
  (every change, _ in @places {
    any fit in fits { fit.change == change }
  })
    and every fit in fits {
      if @places.get(fit.change) is some(at) { has_token_at(fit, @hole, at, @token, changes) }
    }
}

// The operand rule is about holes, so a pattern that writes out an operand is no longer held to it.
// `keep_operands` leaves such holes whole.
pub type Mode = keep_operands | write_all

// Each try takes a pass over the group, and a pattern with more context than this is no clearer.
const max_tries = 100

// The result may fit fewer changes. If the pattern would be vague only because of a minority, as
// when 599 calls of `f` gain an argument and one call of `g` does, that minority is left out.
// They're the changes that a reviewer most needs to see.
pub fn tightened(take draft: Draft, changes: [Change], mode: Mode) -> Draft {
  proved require draft.is_ready(changes)
  claim never panics
  claim result.is_ready(changes) and result.is_among(old draft)

  settle(edit draft, changes, mode)
  draft = grown(draft, changes, draft.fits.size, mode)

  // Changes that break the rules have to be sorted out first, or they could tip the majority. No
  // word may stand in for the name that most of the calls have, which majority.stet writes out.
  if is_vague(draft, changes, mode)
      and draft.follows_rules(changes)
      and most_called(draft, changes) is none {
    for_most = grown(draft, changes, draft.fits.size / 2 + 1, mode)
    if not is_vague(for_most, changes, mode) { draft = for_most }
  }

  rejoin_operands(edit draft, changes)
  draft
}

// A name that every change has says where the pattern applies, even if it's kept in a hole.
pub fn is_vague(draft: Draft, changes: [Change], mode: Mode) -> Bool {
  proved require draft.is_ready(changes)

  draft.pattern.is_vague() and not kept_holes(draft, changes, mode).any(hole => {
    constant_filling(draft, hole, changes) is some(held) and held.any(token => is_word(token))
  })
}

// While the pattern is vague, only `quorum` of the changes have to share a token.
fn grown(take draft: Draft, changes: [Change], quorum: Size, mode: Mode) -> Draft {
  proved require draft.is_ready(changes) and quorum >= 2
  claim result.is_ready(changes) and result.is_among(old draft)

  var candidates = next_tokens(draft, changes, quorum, mode)
  for _ in 0..max_tries {
    invariant draft.is_ready(changes) and draft.is_among(old draft)
    invariant every each in candidates { each.suits(draft.fits, changes) and each.places.size >= 2 }

    shared = candidates.pop() else break
    next = with_written(draft, shared, changes, mode)
    if not next.follows_shape_rules(changes) or is_chance_dot(draft, shared, next, changes) {
      continue
    }

    draft = next
    candidates = next_tokens(draft, changes, quorum, mode)
  }

  draft
}

// Expressions that are wrapped or moved whole may happen to end alike, as `a + b.x` and `c.x` do.
// Writing out their dot brings in the operand rule, which shouldn't cost them their whole group.
fn is_chance_dot(draft: Draft, shared: SharedToken, next: Draft, changes: [Change]) -> Bool {
  proved require next.is_ready(changes)

  if shared.token != "." or shared.hole == trailing_context(draft.pattern) { return false }
  if operand_holes(next.pattern).size <= operand_holes(draft.pattern).size { return false }

  var judged = copy next
  rejoin_operands(edit judged, changes)
  judged.drop_rule_breakers(changes)
  judged.fits.size < 2
}

// Returns the holes to leave whole. If no change keeps the operand rule, the operands may still be
// behind something that they all share, such as `await`.
fn kept_holes(draft: Draft, changes: [Change], mode: Mode) -> Set<Size> {
  proved require draft.is_sound(changes)

  if mode == :write_all { return Set() }

  var kept = operand_holes(draft.pattern)
  if not kept.is_empty() and not draft.has_a_whole_operand(changes) { kept.clear() }
  Set.of(kept)
}

// Returns the tokens that enough of the changes share, with the best last. They're those at
// the ends of each hole. A hole between brackets is left whole, unless it may have the name that
// the pattern lacks.
fn next_tokens(draft: Draft, changes: [Change], quorum: Size, mode: Mode) -> List<SharedToken> {
  proved require draft.is_ready(changes) and quorum >= 2
  claim every shared in result {
    shared.suits(draft.fits, changes) and shared.places.size >= 2
  }

  pattern = draft.pattern
  enclosed = enclosed_holes(pattern.before)
  leading = leading_context(pattern)
  trailing = trailing_context(pattern)
  behind_keyword = keyword_hole(pattern)
  kept = kept_holes(draft, changes, mode)
  tied_to_dot = Set.of(if mode == :keep_operands { operand_holes(pattern) } else { [] })
  needs_name = is_vague(draft, changes, mode)
  named = if needs_name { NameEnds.of(pattern) } else { NameEnds {} }

  in_lone_bracket = if needs_name { [] } else { contexts_in_brackets(pattern) }

  var candidates = List<SharedToken>()
  for hole in 0..draft.fits[0].spans.size {
    invariant every shared in candidates { shared.suits(draft.fits, changes) }

    if kept.has(hole) { continue }
    (has_open_start, has_open_end) = if enclosed.has(hole) or in_lone_bracket.has(hole) {
      (named.starts.has(hole), named.ends.has(hole))
    } else {
      (hole != leading and hole != behind_keyword, hole != trailing)
    }

    if has_open_start { candidates.append(tokens_at(draft, hole, changes, _ => 0)) }
    if has_open_end and not tied_to_dot.has(hole) {
      candidates.append(tokens_at(draft, hole, changes, held => held.size - 1))
    }
  }

  // An edit among a call's arguments may share nothing with its neighbors but the call.
  if needs_name and enclosed.is_empty() and leading is some(context) {
    candidates.append(tokens_at(draft, context, changes, held => innermost_open_bracket(held)))
  }

  needed = if needs_name { quorum } else { draft.fits.size }
  candidates.retain(shared => shared.places.size >= needed)
  prove every shared in candidates { shared.suits(draft.fits, changes) }

  // A name comes first where another token could shut it out, by leaving too few changes that have
  // it, or by leading to a word outside the brackets.
  prefers_words = needs_name and (quorum < draft.fits.size or not enclosed.is_empty())
  candidates.sort_by(shared => (prefers_words and not is_word(shared.token), -shared.places.size))
  candidates.reversed()
}

// Returns the context holes that have the rest of a call, as in `old(«0»` and `«0»).old`.
fn contexts_in_brackets(pattern: Pattern) -> List<Size?> {
  side = pattern.before
  var holes = List<Size?>()
  if side.get(1) is some(next) and piece_nesting(next) < 0 { holes.push(leading_context(pattern)) }
  if side.get(side.size - 2) is some(last) and piece_nesting(last) > 0 {
    holes.push(trailing_context(pattern))
  }

  holes
}

// Returns each token that `pick` finds in the fillings of a hole.
fn tokens_at(
  draft: Draft,
  hole: Size,
  changes: [Change],
  pick: pure fn([Text]) -> Int?,
) -> List<SharedToken> {
  proved require draft.is_ready(changes) and hole < draft.pattern.holes()
  claim every shared in result { shared.suits(draft.fits, changes) }

  var places_by_token = Map<Text, Map<Size, Size>>()
  for fit in draft.fits {
    invariant every token, places in places_by_token {
      SharedToken { hole, token, places }.suits(draft.fits, changes)
    }

    filling = fit.filling(changes, hole)
    if filling.is_empty() { continue }
    at = pick(filling) else continue
    places_by_token.get_or_insert(filling[at], Map())[fit.change] = fit.spans[hole].start + at
  }

  places_by_token.map((token, places) => SharedToken { hole, token, places })
}

// A bracket brings its partner along where it can. That may leave a filling that breaks the
// shape rules.
pub fn with_written(draft: Draft, shared: SharedToken, changes: [Change], mode: Mode) -> Draft {
  proved require draft.is_ready(changes)
    and shared.suits(draft.fits, changes)
    and shared.places.size >= 2
  claim result.is_ready(changes) and result.is_among(draft)

  var alone = copy draft
  alone.fits.retain(fit => shared.places.has(fit.change))
  proof two_places_keep_two_fits(draft.fits, alone.fits, shared.places)
  prove shared.suits(alone.fits, changes)
  write_out(edit alone, shared, proof_only(changes))
  if partner_of(alone, shared, changes) is some(partner) {
    var paired = copy alone
    write_out(edit paired, partner, proof_only(changes))
    settle(edit paired, changes, mode)
    if paired.follows_shape_rules(changes) { return paired }
  }

  settle(edit alone, changes, mode)
  alone
}

// Returns a bracket's partner, if that's the same token in the same hole in every change.
fn partner_of(draft: Draft, bracket: SharedToken, changes: [Change]) -> SharedToken? {
  proved require draft.is_under_way(changes)
  proved require every fit in draft.fits {
    bracket.places.get(fit.change) is some(at) and at < changes[fit.change].before.size
  }

  claim if result is some(shared) {
    shared.suits(draft.fits, changes) and every fit in draft.fits { shared.places.has(fit.change) }
  }

  if nesting(bracket.token) == 0 { return none }

  var places = Map<Size, Size>(), found = Set<(Size, Text)>()
  for nth, fit in draft.fits {
    invariant every change, _ in places {
      any done in 0..nth { draft.fits[done].change == change }
    }

    invariant every done in 0..nth {
      places.get(draft.fits[done].change) is some(place) and any each in found.keys() {
        has_token_at(draft.fits[done], each.0, place, each.1, changes)
      }
    }

    tokens = changes[fit.change].before
    at = try partners(tokens, nesting)[bracket.places[fit.change]]
    hole = try fit.spans.find_where(span => span.start <= at < span.end)
    found.add((hole, tokens[at]))
    places[fit.change] = at
  }

  [(hole, token)] = found.keys() else return none
  SharedToken { hole, token, places }
}

// Splits a hole in two, with the token between them.
fn write_out(edit draft: Draft, shared: SharedToken, changes: ProofOnly<List<Change>>) {
  proved require draft.is_under_way(changes) and shared.suits(draft.fits, changes)
  proved require every fit in draft.fits { shared.places.has(fit.change) }
  claim draft.is_under_way(changes) and have_same_changes(draft.fits, old draft.fits)

  rest = draft.fits[0].spans.size
  var replacements = Map<Size, List<Piece>>()
  replacements[shared.hole] = [:hole(shared.hole), :token(shared.token), :hole(rest)]
  spec pieces = replacements[shared.hole]
  prove every hole: Size {
    replacements.get(hole) == if hole == shared.hole { some(pieces) } else { none }
  }

  draft.replace_holes(replacements)
  for nth, edit fit in draft.fits {
    invariant every done in 0..nth {
      draft.fits[done].spans.size == rest + 1
        and is_recut((old draft.fits)[done], draft.fits[done], replacements, changes)
    }

    spec was = fit
    span = fit.spans[shared.hole]
    at = shared.places[fit.change]
    fit.spans[shared.hole] = Span { start: span.start, end: at }
    fit.spans.push(Span { start: at + 1, end: span.end })
    proof three_pieces(pieces, filling.held(fit.spans, changes[fit.change].before))
    prove fit.spells(pieces, span, changes)
    prove is_recut(was, fit, replacements, changes)
  }

  proof replacing_keeps_right(old draft, draft, replacements, changes, rest + 1)
}

// Writes out each hole whose filling never varies. Those that are always empty go first, since the
// rules depend on what stands next to a hole.
fn settle(edit draft: Draft, changes: [Change], mode: Mode) {
  proved require draft.is_under_way(changes)
  claim draft.is_sound(changes) and have_same_changes(draft.fits, old draft.fits)

  var empty = Map<Size, List<Piece>>()
  for hole in 0..draft.fits[0].spans.size {
    if draft.fits.all(fit => fit.filling(changes, hole).is_empty()) { empty[hole] = [] }
  }

  write_constants(edit draft, empty, proof_only(changes))

  kept = kept_holes(draft, changes, mode)
  var constant = Map<Size, List<Piece>>()
  for hole in 0..draft.fits[0].spans.size {
    if not kept.has(hole) and constant_filling(draft, hole, changes) is some(held) {
      pieces = held.map(token => Piece.token(token))
      prove every fit in draft.fits { fit.spells(pieces, fit.spans[hole], changes) } by {
        tokens_fill_as_themselves(pieces, held, filling.held(fit.spans, changes[fit.change].before))
      }

      constant[hole] = pieces
    }
  }

  if not constant.is_empty() { write_constants(edit draft, constant, proof_only(changes)) }
}

fn write_constants(
  edit draft: Draft,
  constants: Map<Size, List<Piece>>,
  changes: ProofOnly<List<Change>>,
) {
  proved require draft.is_under_way(changes) and are_constants(constants, draft, changes)
  claim draft.is_sound(changes) and have_same_changes(draft.fits, old draft.fits)

  draft.replace_holes(constants)
  proof replacing_keeps_right(old draft, draft, constants, changes, draft.fits[0].spans.size)
  draft.renumber(changes)
}

// A stray bracket stays in its hole, since it might pair up with another in the pattern.
fn constant_filling(draft: Draft, hole: Size, changes: [Change]) -> [Text]? {
  proved require draft.is_sound(changes) and draft.fits.size > 0 and hole < draft.pattern.holes()
  claim if result is some(tokens) {
    every fit in draft.fits {
      covered(fit.spans[hole], changes[fit.change].before) == tokens
    }
  }

  first = draft.fits[0].filling(changes, hole)
  never_varies = draft.fits.all(fit => fit.filling(changes, hole) == first)
  if never_varies and is_balanced(first) { first } else { none }
}
