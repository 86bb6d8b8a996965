// Gives the changes at a group's most common call or keyword a pattern that writes it out, and
// keeps the other changes out of it.

import ./calls { Call, call_name, call_of }
import ./draft { Draft }
import ./keywords { keyword_for }
import ./pattern { Change }
import ./pool { Pool }
import ./tighten { SharedToken, is_vague, tightened, with_written }
import ./tokens { innermost_open_bracket, is_space, is_word }

// Returns the name that the calls of more than half of the changes have, and at least two.
pub fn most_called(draft: Draft, changes: [Change]) -> Text? {
  proved require draft.is_sound(changes)

  majority(draft.fits.map(fit => call_name(changes[fit.change])))
}

fn majority(names: [Text?]) -> Text? {
  (name, count) = try most_common(names)
  if count >= 2 and count > names.size / 2 { name } else { none }
}

fn most_common(items: [Text?]) -> (Text?, Int)? {
  var counts = Map<Text?, Int>()
  for item in items { counts.increment(item) }
  counts.map((item, count) => (item, count)).max_by(((_, count)) => count)
}

// Keeps the changes whose calls have this name, and writes it out. Returns none if no two of them
// can have it at the same place in a pattern, as with `await get(a)` and `get(await b)`.
pub fn named(take draft: Draft, name: Str, changes: [Change]) -> Draft? {
  proved require draft.is_ready(changes)
  claim if result is some(found) { found.is_ready(changes) and found.is_among(old draft) }

  draft = try narrowed(draft, changes, change => call_name(change) == name)

  // With no token beside the edit, its holes can only be whole pairs if the bracket that it's just
  // inside is written out. So no pattern stands for both `f(a, 0)` and `f([b, 0])`.
  var needs_bracket = false
  if is_vague(draft, changes, :keep_operands) {
    (bracket, _) = try most_common(draft.fits.map(fit => bracket_of(changes[fit.change])))
    draft = try narrowed(draft, changes, change => bracket_of(change) == bracket)
    needs_bracket = bracket is not none
  }

  var written = try with_token(draft, changes, (_, change) => call_of(change)?.name)
  written = try with_token(written, changes, (_, change) => (try call_of(change)).name + 1)
  if needs_bracket {
    written = try with_token(written, changes, (_, change) => opening_of(change))
  }

  if not written.pattern.before.has(:token(name)) { return none }
  if written == draft { return draft }

  written.drop_shape_breakers(changes)
  if written.fits.size < 2 { none } else { tightened(written, changes, :keep_operands) }
}

// If the pattern has no word on its before side, and most of the changes have one keyword, this
// keeps those and writes it out.
pub fn with_keyword(draft: Draft, changes: [Change]) -> Draft? {
  proved require draft.is_ready(changes)
  claim if result is some(found) { found.is_ready(changes) and found.is_among(draft) }

  side = draft.pattern.before
  if side.any(piece => piece is :token(token) and is_word(token)) { return none }
  first = try side.find_where(piece => piece is :token(_))

  var places = Map<Size, Size>(), keywords = List<Text?>()
  for fit in draft.fits {
    tokens = changes[fit.change].before
    found = keyword_for(tokens, fit.starts(side, proof_only(tokens))[first])
    keywords.push(found.map(at => tokens[at]))
    if found is some(at) { places[fit.change] = at }
  }

  keyword = try majority(keywords)
  var written = try with_token(draft, changes, (number, change) => {
    at = try places.get(number)
    if change.before.get(at) == keyword { at } else { none }
  })

  // The blank stays in the hole unless they all have the same one.
  spaced = with_token(written, changes, (number, change) => {
    at = (try places.get(number)) + 1
    if is_space(try change.before.get(at)) { at } else { none }
  })

  if spaced is some(found) and found.fits.size == written.fits.size { written = found }

  // A call may have a majority among those that are kept.
  if most_called(written, changes) is some(name) { written = try named(written, name, changes) }
  if written.follows_rules(changes) { written } else { none }
}

// Keeps some of the changes, and writes out what they share.
fn narrowed(take draft: Draft, changes: [Change], is_kept: pure fn(Change) -> Bool) -> Draft? {
  proved require draft.is_ready(changes)
  claim if result is some(found) { found.is_ready(changes) and found.is_among(old draft) }

  had = draft.fits.size
  draft.fits.retain(fit => is_kept(changes[fit.change]))
  if draft.fits.size == had { return draft }
  if draft.fits.size < 2 { none } else { tightened(draft, changes, :keep_operands) }
}

// Returns where the bracket is that a change adds its tokens just inside, or none if they go ahead
// of its call.
fn opening_of(change: Change) -> Int? {
  Call { point, name } = try call_of(change)
  if point <= name + 1 { return none }
  try innermost_open_bracket(change.before[..point])
}

fn bracket_of(change: Change) -> Text? { change.before[try opening_of(change)] }

// Writes out the token that `pick` finds in each change. If that's in different parts of the
// pattern, only the changes that have it in the most common one are kept.
fn with_token(take draft: Draft, changes: [Change], pick: pure fn(Size, Change) -> Int?) -> Draft? {
  proved require draft.is_ready(changes)
  claim if result is some(found) { found.is_ready(changes) and found.is_among(old draft) }

  var written = Set<Size>(), places_by_hole = Map<(Size, Text), Map<Size, Size>>()
  for fit in draft.fits {
    invariant every key, places in places_by_hole {
      SharedToken { hole: key.0, token: key.1, places }.suits(draft.fits, changes)
    }

    change = changes[fit.change]
    at = pick(fit.change, change) else continue
    if fit.spans.find_where(span => span.start <= at < span.end) is some(hole) {
      places_by_hole.get_or_insert((hole, change.before[at]), Map())[fit.change] = at
    } else {
      written.add(fit.change)
    }
  }

  found = places_by_hole.map((key, places) => SharedToken { hole: key.0, token: key.1, places })
  if found.max_by(each => each.places.size) is some(most) and most.places.size > written.size {
    if most.places.size < 2 { return none }
    return with_written(draft, most, changes, :keep_operands)
  }

  draft.fits.retain(fit => written.has(fit.change))
  if draft.fits.size < 2 { none } else { draft }
}

// Adds the other changes that fit, but for those that the call rule keeps out.
pub fn add_fits_by_call(edit draft: Draft, edit pool: Pool, changes: [Change]) {
  proved require draft.is_ready(changes) and pool.changes == changes
  claim draft.is_ready(changes) and pool.has_spent(old pool)
  claim every fit in draft.fits {
    (old pool).has(fit.change) or any had in old draft.fits { had.change == fit.change }
  }

  var wider = copy draft
  pool.add_fits(edit wider)
  if wider.fits.size == draft.fits.size { return }

  keep_call_rule(edit wider, draft.fits.map(fit => fit.change), changes)
  if wider.fits.size > draft.fits.size { draft = wider }
}

// The draft's other changes are about to join a group that has these members. This drops those that
// would bring calls of different names together where one name has a majority.
pub fn keep_call_rule(edit draft: Draft, members: [Size], changes: [Change]) {
  proved require draft.is_sound(changes) and every at in members { at < changes.size }
  claim draft.is_sound(changes) and draft.is_among(old draft) and draft.pattern == old draft.pattern

  had = Set.of(members)
  joining = draft.fits.filter(fit => not had.has(fit.change))
  names = members.map(at => call_name(changes[at]))
  name = majority(names)
  if name is not none
      or majority(names + joining.map(fit => call_name(changes[fit.change]))) is not none {
    draft.fits.retain(fit => had.has(fit.change) or call_name(changes[fit.change]) == name)
  }
}
