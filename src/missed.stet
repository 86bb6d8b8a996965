// Finds the places where a pattern could have applied and didn't.

import ./combining/marks { Marked }
import ./combining/trails { Trails, was_skipped }
import ./finished/after_side { Done }
import ./ends { Ends, may_be_padding }
import ./holes { Rule, is_free, place_rules_of, shape_rules_of }
import ./index { Index }
import ./pattern { Change, Pattern, Piece, fill_side, holes_in, tokens_in }
import ./finished/inserted_often { InsertedOften }
import ./runs { Taken, carried_runs, unmoved_runs }
import ./scan { Place, Scanner }
import ./summary { Group, Miss, Source, can_be_filled, is_real, shows }
import ./tokens { is_separator, is_word }
import ./finished/wraps { bare_wrap }

// What to look for on behalf of one group.
type Lookout {
  tokens: List<Text>,  // Those that every place has.
  before: Scanner,
  cut_short: Scanner?,
  first_piece: Size,  // Where the part that's looked for starts in the pattern's before side.

  // If a pattern adds tokens, a place that has them already may still fit its before side. So may
  // one that's cut short after any other edit.
  done: List<Done>,

  // If it adds the same tokens twice or more, a finished place may have them fewer times.
  repeats: InsertedOften?,

  // A vague pattern fits nearly anywhere, so it only counts after a token that it has been seen
  // after, such as the name of a function whose calls were changed.
  leads: Set<Text?>?,

  // A pattern that only reorders leaves its own tokens alone, so they can't show that it was
  // missed.
  only_reorders: Bool,
}

// It looks for at least one token, and leaves off only tokens that a missed place needn't have.
spec fn Lookout.is_for(self, pattern: Pattern) -> Bool {
  (any piece in @before.pieces { piece is :token(_) })
    and keeps_tokens(@before.pieces, pattern.before)
    and @before.needed == @before.pieces.size
    and if @cut_short is some(scanner) {
      scanner.pieces == @before.pieces
        and has_words(scanner.pieces[..scanner.needed], pattern.before)
    }
}

spec fn Lookout.has_place(self, place: Place, tokens: [Text]) -> Bool {
  @before.has_place(place, tokens)
    or (@cut_short is some(scanner) and scanner.has_place(place, tokens))
}

// A word is never left off.
proof fn words_are_kept(sought: [Piece], side: [Piece]) {
  require keeps_tokens(sought, side)
  claim every piece in side { sought.has(piece) or not is_written_word(piece) }
}

// The side has a word, and all of its words are sought.
spec fn has_words(sought: [Piece], side: [Piece]) -> Bool {
  (any piece in side { is_written_word(piece) })
    and every piece in side { sought.has(piece) or not is_written_word(piece) }
}

spec fn keeps_tokens(sought: [Piece], side: [Piece]) -> Bool {
  every piece in side { sought.has(piece) or may_be_padding(piece) }
}

// A change is searched too, since one that edits part of a line may miss another part.
pub fn missed_places(
  groups: [Group],
  changes: [Change],
  unchanged: [List<Text>],
  trails: Trails,
) -> List<Miss> {
  proved require trails.are_for(groups) and every group in groups { can_be_filled(group) }
  claim terminates
  claim every each in result { is_real(each, groups, changes, unchanged) }

  var unchanged_index = Index(), after_index = Index()
  for tokens in unchanged { unchanged_index.add(tokens) }
  for change in changes { after_index.add(change.after) }

  var missed = List<Miss>(), kept_by_change = Map<Size, Kept>()
  for number, group in groups {
    invariant every each in missed { is_real(each, groups, changes, unchanged) }
    invariant are_for(kept_by_change, changes)

    lookout = Lookout.of(trails.groups.get(number) else group) else continue
    for at in unchanged_index.with_all(lookout.tokens) {
      for place in lookout.places(unchanged[at]) {
        missed.push(miss(number, :unchanged(at), place))
      }
    }

    for at in after_index.with_all(lookout.tokens) {
      var places = lookout.places(changes[at].after)
      if places.is_empty() { continue }

      // Steps say exactly what was done where. For any other change, that has to be guessed.
      trail = trails.marked.get(at)
      edit kept = kept_by_change.get_or_insert_by(at, () => {
        if trail is some(text) { kept_by_steps(text, changes[at]) } else { kept_in(changes[at]) }
      })

      for done in lookout.done {
        invariant every place in places { lookout.has_place(place, changes[at].after) }

        drop_done(edit places, done.made_in(changes[at].after, kept), changes[at].after)
      }

      for place in places {
        is_missed = if trail is some(text) {
          was_skipped(text, place.written, number)
        } else {
          lookout.was_left_alone(place, kept)
        }

        if is_missed { missed.push(miss(number, :change(at), place)) }
      }
    }
  }

  missed
}

fn miss(group: Size, source: Source, place: Place) -> Miss {
  Miss {
    group,
    source,
    start: place.span.start,
    end: place.span.end,
    is_cut_short: place.is_cut_short,
  }
}

// For each of a change's after tokens that was carried over, where the run that it came in ends.
type Kept = List<Size?>

spec fn are_for(kept_by_change: Map<Size, Kept>, changes: [Change]) -> Bool {
  every at, kept in kept_by_change { at < changes.size and kept.size == changes[at].after.size }
}

fn kept_in(change: Change) -> Kept {
  claim result.size == change.after.size

  var taken = Taken(change), kept = List<Size?>.filled(change.after.size, none)
  for run in unmoved_runs(change) + carried_runs(change, edit taken) {
    span = run.after_span()
    for edit end in kept[span.start..span.end] { end = max(end else span.end, span.end) }
  }

  kept
}

fn kept_by_steps(text: Marked, change: Change) -> Kept {
  claim result.size == change.after.size

  List.filled_by(change.after.size, at => if text.new_token(at) is none {
    some(Size(at + 1))
  } else {
    none
  })
}

fn Lookout.was_left_alone(self, place: Place, kept: Kept) -> Bool {
  proved require place.span.start < kept.size and every at in place.written { at < kept.size }

  if @only_reorders {
    return kept[place.span.start] is some(end) and end >= place.span.end
  }

  place.written.all(at => kept[at] is not none)
}

// Returns none for a pattern whose before side has nothing to look for but separators.
fn Lookout.of(group: Group) -> Lookout? {
  proved require can_be_filled(group)
  claim never panics
  claim if result is some(lookout) { lookout.is_for(group.pattern) }

  pattern = group.pattern
  Ends { head, tail } = Ends.padding(pattern)
  (start, before) = core(pattern.before, head, tail)
  (_, after) = core(pattern.after, head, tail)
  written = Pattern { before, after }.tokens()
  if written.before.all(token => is_separator(token)) { return none }

  rules = place_rules_of(pattern)
  cut_short = up_to_last_word(before, rules)
  proof words_are_kept(before, pattern.before)
  var done = List<Done>()
  if written.after.size > written.before.size {
    done.push(Done(before, after, shape_rules_of(pattern)))
  }

  if done_wrap(pattern) is some(wrap) { done.push(wrap) }
  if cut_short is not none
      and Done.cut_short(before, after, shape_rules_of(pattern)) is some(so_far) {
    done.push(so_far)
  }

  Lookout {
    tokens: tokens_in(before[..cut_short?.needed else before.size]),
    before: Scanner(before, rules),
    cut_short,
    first_piece: start,
    done,
    repeats: InsertedOften.of(group, tail),
    leads: if pattern.is_vague() { leads_of(group, start) } else { none },
    only_reorders: written.before.sorted() == written.after.sorted(),
  }
}

// A place that has a pattern's wrap is finished, whatever that wraps.
fn done_wrap(pattern: Pattern) -> Done? {
  bare = try bare_wrap(pattern)
  Ends { head, tail } = Ends.padding(bare)
  (_, before) = core(bare.before, head, tail)
  (_, after) = core(bare.after, head, tail)
  wrap = Done(before, after, shape_rules_of(bare))

  // If the wrap is only a pair of brackets, those of a forgotten place may look just like it.
  if wrap.found_in(pattern.sketch().before).is_empty() { wrap } else { none }
}

// Returns a scanner for the places that are cut short once they have all of the side's words.
fn up_to_last_word(side: [Piece], rules: [Rule]) -> Scanner? {
  proved require holes_in(side) <= rules.size
  claim if result is some(scanner) {
    scanner.pieces == side and has_words(side[..scanner.needed], side)
  }

  Scanner.cut_short(side, rules, (try side.find_last_where(is_written_word)) + 1)
}

fn is_written_word(piece: Piece) -> Bool { piece is :token(token) and is_word(token) }

// Returns the token that each occurrence has just ahead of a piece of the pattern's before side.
fn leads_of(group: Group, piece: Size) -> Set<Text?> {
  proved require can_be_filled(group) and piece <= group.pattern.before.size

  lead_in = group.pattern.before[..piece]
  var leads = Set<Text?>()
  for each in group.occurrences {
    tokens = fill_side(lead_in, each.fillings)
    leads.add(tokens.last())
  }

  leads
}

fn Lookout.places(self, tokens: [Text]) -> List<Place> {
  claim never panics
  claim every place in result { @has_place(place, tokens) }

  var places = @before.places(tokens)
  if @cut_short is some(scanner) {
    whole = Set.of(places.map(place => place.span.start))
    places.append(scanner.places(tokens).filter(place => not whole.has(place.span.start)))
    places.sort_by(place => place.span.start)
  }

  if @leads is some(leads) {
    places.retain(place => leads.has(tokens.get(place.span.start - 1)))
  }

  for done in @done {
    if places.is_empty() { break }
    drop_done(edit places, done.found_in(tokens), tokens)
  }

  if @repeats is some(repeats) {
    places.retain(place => not repeats.is_finished(place, @first_piece, tokens))
  }

  places
}

// Drops the places whose own tokens are all among those that are `done`.
fn drop_done(edit places: List<Place>, done: Set<Size>, tokens: [Text]) {
  proved require every place in places { place.is_in(tokens) }
  claim never panics
  claim every place in places { (old places).has(place) }

  places.retain(place => not place.written.all(at => done.has(at) or is_separator(tokens[at])))
}

// Returns the part of a side that's looked for, and where it starts. A hole at either end would fit
// whatever is there, so it's left off along with the padding.
fn core(side: [Piece], head: Size, tail: Size) -> (Size, List<Piece>) {
  require head + tail <= side.size
  claim result.0 <= side.size and holes_in(result.1) <= holes_in(side)
  claim every piece in result.1 { side.has(piece) }
  claim every at in head..side.size - tail { side[at] is :hole(_) or result.1.has(side[at]) }

  var start = head, end = side.size - tail
  while start < end and is_free(side[start], side) { start += 1 }
  while start < end and is_free(side[end - 1], side) { end -= 1 }
  (start, side[start..end])
}
