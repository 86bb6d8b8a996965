// Finds the places where a pattern could have applied and didn't. This module finds those that fit,
// and finished/ says which of them have their edit.

import ./combining/trails { Trails }
import ./ends { Sought, keeps_tokens }
import ./finished/finished { Finished }
import ./finished/kept { Kept, kept_in }
import ./holes { Rule, place_rules_of }
import ./index { Index }
import ./pattern { Change, Pattern, Piece, fill_side, holes_in, tokens_in }
import ./scan { Place, Scanner }
import ./summary { Group, Miss, Source, can_be_filled, is_real, shows }
import ./tokens { is_separator, is_word }

// What to look for on behalf of one group.
type Lookout {
  tokens: List<Text>,  // Those that every place has.
  before: Scanner,
  cut_short: Scanner?,
  finished: Finished,

  // A vague pattern fits nearly anywhere, so it only counts after a token that it has been seen
  // after, such as the name of a function whose calls were changed.
  leads: Set<Text?>?,
}

// It looks for at least one token, and leaves off only tokens that a missed place needn't have.
spec fn Lookout.is_for(self, pattern: Pattern) -> Bool {
  (any piece in @before.pieces { piece is :token(_) })
    and keeps_tokens(@before.pieces, pattern.before)
    and @before.needed == @before.pieces.size
    and if @cut_short is some(scanner) {
      scanner.pieces == @before.pieces
        and has_words(scanner.pieces[..scanner.needed], pattern.before)
    }
}

spec fn Lookout.has_place(self, place: Place, tokens: [Text]) -> Bool {
  @before.has_place(place, tokens)
    or (@cut_short is some(scanner) and scanner.has_place(place, tokens))
}

// A word is never left off.
proof fn words_are_kept(sought: [Piece], side: [Piece]) {
  require keeps_tokens(sought, side)
  claim every piece in side { sought.has(piece) or not is_written_word(piece) }
}

// The side has a word, and all of its words are sought.
spec fn has_words(sought: [Piece], side: [Piece]) -> Bool {
  (any piece in side { is_written_word(piece) })
    and every piece in side { sought.has(piece) or not is_written_word(piece) }
}

// A change is searched too, since one that edits part of a line may miss another part.
pub fn missed_places(
  groups: [Group],
  changes: [Change],
  unchanged: [List<Text>],
  trails: Trails,
) -> List<Miss> {
  proved require trails.are_for(groups) and every group in groups { can_be_filled(group) }
  claim terminates
  claim every each in result { is_real(each, groups, changes, unchanged) }

  var unchanged_index = Index(), after_index = Index()
  for tokens in unchanged { unchanged_index.add(tokens) }
  for change in changes { after_index.add(change.after) }

  var missed = List<Miss>(), kept_by_change = Map<Size, Kept>()
  for number, group in groups {
    invariant every each in missed { is_real(each, groups, changes, unchanged) }
    invariant are_for(kept_by_change, changes)

    lookout = Lookout.of(trails.groups.get(number) else group) else continue
    for at in unchanged_index.with_all(lookout.tokens) {
      for place in lookout.places(unchanged[at]) {
        missed.push(miss(number, :unchanged(at), place))
      }
    }

    for at in after_index.with_all(lookout.tokens) {
      var places = lookout.places(changes[at].after)
      if places.is_empty() { continue }

      trail = trails.marked.get(at)
      edit kept = kept_by_change.get_or_insert_by(at, () => kept_in(changes[at], trail))
      lookout.finished.drop_edited(edit places, changes[at].after, kept, trail, number)
      for place in places { missed.push(miss(number, :change(at), place)) }
    }
  }

  missed
}

fn miss(group: Size, source: Source, place: Place) -> Miss {
  Miss {
    group,
    source,
    start: place.span.start,
    end: place.span.end,
    is_cut_short: place.is_cut_short,
  }
}

spec fn are_for(kept_by_change: Map<Size, Kept>, changes: [Change]) -> Bool {
  every at, kept in kept_by_change { at < changes.size and kept.size == changes[at].after.size }
}

// Returns none for a pattern whose before side has nothing to look for but separators.
fn Lookout.of(group: Group) -> Lookout? {
  proved require can_be_filled(group)
  claim never panics
  claim if result is some(lookout) { lookout.is_for(group.pattern) }

  pattern = group.pattern
  sought = Sought.of(pattern)
  if tokens_in(sought.before).all(token => is_separator(token)) { return none }

  rules = place_rules_of(pattern)
  cut_short = up_to_last_word(sought.before, rules)
  proof words_are_kept(sought.before, pattern.before)
  Lookout {
    tokens: tokens_in(sought.before[..cut_short?.needed else sought.before.size]),
    before: Scanner(sought.before, rules),
    finished: Finished.of(group, sought, may_be_cut_short: cut_short is not none),
    cut_short,
    leads: if pattern.is_vague() { leads_of(group, sought.start) } else { none },
  }
}

// Returns a scanner for the places that are cut short once they have all of the side's words.
fn up_to_last_word(side: [Piece], rules: [Rule]) -> Scanner? {
  proved require holes_in(side) <= rules.size
  claim if result is some(scanner) {
    scanner.pieces == side and has_words(side[..scanner.needed], side)
  }

  Scanner.cut_short(side, rules, (try side.find_last_where(is_written_word)) + 1)
}

fn is_written_word(piece: Piece) -> Bool { piece is :token(token) and is_word(token) }

// Returns the token that each occurrence has just ahead of a piece of the pattern's before side.
fn leads_of(group: Group, piece: Size) -> Set<Text?> {
  proved require can_be_filled(group) and piece <= group.pattern.before.size

  lead_in = group.pattern.before[..piece]
  var leads = Set<Text?>()
  for each in group.occurrences {
    tokens = fill_side(lead_in, each.fillings)
    leads.add(tokens.last())
  }

  leads
}

fn Lookout.places(self, tokens: [Text]) -> List<Place> {
  claim never panics
  claim every place in result { @has_place(place, tokens) }

  var places = @before.places(tokens)
  if @cut_short is some(scanner) {
    whole = Set.of(places.map(place => place.span.start))
    places.append(scanner.places(tokens).filter(place => not whole.has(place.span.start)))
    places.sort_by(place => place.span.start)
  }

  if @leads is some(leads) {
    places.retain(place => leads.has(tokens.get(place.span.start - 1)))
  }

  @finished.drop_from(edit places, tokens)
  places
}
