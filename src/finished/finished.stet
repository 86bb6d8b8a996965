// Decides whether a place that fits a pattern's before side is finished, and so wasn't missed. The
// other modules in this folder each find one kind of evidence for that.

import ../combining/marks { Marked }
import ../ends { Sought }
import ../pattern { Pattern }
import ../scan { Place }
import ../summary { Group, can_be_filled }
import ../tokens { is_separator, nesting }
import ./after_side { AfterSide, BegunSide }
import ./inserted_often { InsertedOften }
import ./kept { Kept }
import ./wraps { bare_wrap }

// The ways in which one pattern's places can be finished. Any one of them is enough.
pub type Finished {
  // The place has the tokens that the pattern adds, or it has the pattern's wrap around anything.
  after_sides: List<AfterSide>,

  // It's cut short, and has the edit as far as it goes.
  begun: BegunSide?,

  // The pattern adds the same tokens twice or more, and the place has them as often as it needs.
  inserted_often: InsertedOften?,

  // A pattern that only reorders leaves its own tokens alone, so they can't show what a change did.
  only_reorders: Bool,
}

pub fn Finished.of(group: Group, sought: Sought, may_be_cut_short: Bool) -> Finished {
  proved require can_be_filled(group) and sought.is_of(group.pattern)
  claim never panics

  pattern = group.pattern
  written = Pattern { before: sought.before, after: sought.after }.tokens()
  var after_sides = List<AfterSide>()
  if written.after.size > written.before.size { after_sides.push(AfterSide(pattern, sought)) }
  if wrap_around_anything(pattern) is some(wrap) { after_sides.push(wrap) }

  Finished {
    after_sides,
    begun: if may_be_cut_short { BegunSide.of(pattern, sought) } else { none },
    inserted_often: InsertedOften.of(group, sought),
    only_reorders: written.before.sorted() == written.after.sorted(),
  }
}

fn wrap_around_anything(pattern: Pattern) -> AfterSide? {
  bare = try bare_wrap(pattern)
  wrap = AfterSide(bare, Sought.of(bare))

  // If the wrap is only a pair of brackets, those of a forgotten place may look just like it.
  if wrap.found_in(pattern.sketch().before).is_empty() { wrap } else { none }
}

// Drops the places that the tokens themselves show to be finished.
pub fn Finished.drop_from(self, edit places: List<Place>, tokens: [Text]) {
  proved require every place in places { place.is_in(tokens) }
  claim never panics
  claim every place in places { (old places).has(place) }

  for side in @after_sides {
    if not places.is_empty() { drop_covered(edit places, side.found_in(tokens), tokens) }
  }

  if @begun is some(side) and not places.is_empty() {
    drop_covered(edit places, side.found_in(tokens), tokens)
  }

  if @inserted_often is some(often) { places.retain(place => not often.is_finished(place, tokens)) }
}

// Among a change's after tokens, this also drops the places that the change finished or wrote. If
// the change has a trail, `group` is the number that the pattern has in it.
pub fn Finished.drop_edited(
  self,
  edit places: List<Place>,
  tokens: [Text],
  kept: Kept,
  trail: read Marked?,
  group: Size,
) {
  proved require kept.size == tokens.size
  proved require every place in places { place.is_in(tokens) and place.span.start < tokens.size }
  claim never panics
  claim every place in places { (old places).has(place) }

  for side in @after_sides {
    invariant every place in places { (old places).has(place) }

    drop_covered(edit places, side.made_in(tokens, kept), tokens)
  }

  if @begun is some(side) {
    drop_covered(edit places, side.made_in(tokens, kept), tokens)
  }

  if trail is some(text) {
    places.retain(place => was_skipped(text, place.written, group))
  } else {
    places.retain(place => @was_left_alone(place, kept))
  }
}

// Drops the places whose own tokens are all among those that are `covered`.
fn drop_covered(edit places: List<Place>, covered: Set<Size>, tokens: [Text]) {
  proved require every place in places { place.is_in(tokens) }
  claim never panics
  claim every place in places { (old places).has(place) }

  places.retain(place => not place.written.all(at => covered.has(at) or is_separator(tokens[at])))
}

// Whether a place's own tokens were all there before, and its pattern wasn't applied to them. Of
// two closing brackets in a row, either may be taken for the new one, so the others decide if they
// can.
fn was_skipped(text: Marked, written: [Size], group: Size) -> Bool {
  telling = written.filter(at => text.tokens.get(at) is some(token) and nesting(token) >= 0)
  (if telling.is_empty() { written } else { telling[..] }).all(at => {
    text.marks.get(at) is some(mark) and not mark.is_new and not mark.written_by.has(group)
  })
}

fn Finished.was_left_alone(self, place: Place, kept: Kept) -> Bool {
  proved require place.span.start < kept.size and every at in place.written { at < kept.size }

  if @only_reorders {
    return kept[place.span.start] is some(end) and end >= place.span.end
  }

  place.written.all(at => kept[at] is not none)
}
