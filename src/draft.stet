// A pattern that the search is still working on, with the changes that it fits.

part proofs/draft

import ./edges { Edges, Stop, are_allowed }
import ./filling { covered, filled_alike, filled_cut, filled_join, held, is_numbered, reproduces }
import ./holes { Rule, Span, loosest, rules_of, shape_rules_of }
import ./pattern { Change, Pattern, Piece, filled, holes_in }
import ./summary { carries_every_hole }

// `spans[n]` is where hole n is first used among the change's before tokens.
pub data Fit { change: Size, spans: List<Span> }

pub data Draft { pattern: Pattern, fits: List<Fit> }

// What every stage of the search keeps true of a draft.
pub spec fn Draft.is_sound(self, changes: [Change]) -> Bool {
  @is_right(changes, @pattern.holes()) and is_numbered(@pattern.before)
}

// What's still true partway through a stage, when each fit has `holes` spans but they may not all
// be used, or be in order.
pub spec fn Draft.is_right(self, changes: [Change], holes: Int) -> Bool {
  carries_every_hole(@pattern)
    and @fits.all_distinct(fit => fit.change)
    and every fit in @fits { fit.spans.size == holes and fit.is_right(@pattern, changes) }
}

pub spec fn Draft.is_under_way(self, changes: [Change]) -> Bool {
  @fits.size > 0 and @is_right(changes, @fits[0].spans.size)
}

pub spec fn Fit.is_right(self, pattern: Pattern, changes: [Change]) -> Bool {
  @change < changes.size
    and pattern.holes() <= @spans.size
    and reproduces(pattern, @spans, changes[@change])
}

pub spec fn Fit.is_in(self, changes: [Change]) -> Bool {
  @change < changes.size and every span in @spans { span.is_in(changes[@change].before) }
}

pub spec fn have_same_changes(a: [Fit], b: [Fit]) -> Bool {
  a.size == b.size and every at in 0..a.size { a[at].change == b[at].change }
}

// Every change that the draft fits is one that `wider` fits.
pub spec fn Draft.is_among(self, wider: Draft) -> Bool {
  every fit in @fits {
    any other in wider.fits { other.change == fit.change }
  }
}

// A group can be made of it.
pub spec fn Draft.is_ready(self, changes: [Change]) -> Bool {
  @is_sound(changes) and @fits.size >= 2
}

pub fn Fit.filling(self, changes: [Change], hole: Size) -> [Text] {
  proved require @is_in(changes) and hole < @spans.size

  @spans[hole].of(changes[@change].before)
}

pub fn Fit.fillings(self, changes: [Change]) -> List<List<Text>> {
  proved require @is_in(changes)
  claim result == held(@spans, changes[@change].before)

  @spans.map(span => copy span.of(changes[@change].before))
}

// Returns the token that each piece of a side starts at.
pub fn Fit.starts(self, side: [Piece], source: ProofOnly<List<Text>>) -> List<Size> {
  spec fillings = held(@spans, source)

  proved require holes_in(side) <= @spans.size
    and every span in @spans { span.start <= span.end <= source.size }
  proved require filled(side, fillings).size <= 1 << 56
  claim result.size == side.size
  claim every piece, start in result { start == filled(side[..piece], fillings).size }

  var starts = List<Size>(), at: Size = 0
  for done, piece in side {
    invariant starts.size == done and at == filled(side[..done], fillings).size

    proof filled_cut(side, done + 1, fillings)
    starts.push(at)
    at += if piece is :hole(hole) { @spans[hole].end - @spans[hole].start } else { 1 }
  }

  starts
}

pub fn Draft.follows_shape_rules(self, changes: [Change]) -> Bool {
  proved require @is_sound(changes)

  for hole, rule in shape_rules_of(@pattern) {
    if not @fits.all(fit => rule.allows(fit.filling(changes, hole))) { return false }
  }

  true
}

// Whether every filling is one that its hole may hold. The changes that proposed a pattern may
// break the operand rule or the argument rule, and tightening can bring those in.
pub fn Draft.follows_rules(self, changes: [Change]) -> Bool {
  proved require @is_sound(changes)

  rules = rules_of(@pattern)
  @fits.all(fit => fit.follows(@pattern, rules, changes)) and @stopping_short(changes).is_empty()
}

// Returns the changes in which a hole has to reach the edge of its argument, and doesn't.
pub fn Draft.stopping_short(self, changes: [Change]) -> Set<Size> {
  proved require @is_sound(changes)

  edges = Edges.of(@pattern)
  short = @fits.filter(fit => not are_allowed(fit.stops(edges, @pattern, changes[fit.change])))
  Set.of(short.map(fit => fit.change))
}

// Returns where the holes stop short of their arguments' edges.
pub fn Fit.stops(self, edges: Edges, pattern: Pattern, change: Change) -> List<Stop> {
  proved require pattern.holes() <= @spans.size and reproduces(pattern, @spans, change)
  proved require edges.is_written.size == pattern.before.size
  claim never panics
  claim terminates

  if edges.holes.is_empty() { return [] }

  starts = @starts(pattern.before, proof_only(change.before))
  pieces = List.filled_by(starts.size, at => {
    Span { start: starts[at], end: starts.get(at + 1) else change.before.size }
  })

  edges.stops(pieces, change.before)
}

// It keeps a fit that only stops short of an edge, since writing out a token can mend that.
pub fn Draft.drop_rule_breakers(edit self, changes: [Change]) {
  proved require @is_sound(changes)
  claim @is_sound(changes)

  rules = rules_of(@pattern)
  @fits.retain(fit => fit.follows(@pattern, rules, changes))
}

pub fn Draft.drop_shape_breakers(edit self, changes: [Change]) {
  proved require @is_sound(changes)
  claim @is_sound(changes) and @is_among(old self)

  rules = shape_rules_of(@pattern)
  @fits.retain(fit => fit.follows(@pattern, rules, changes))
}

// Whether any fit keeps the operand rule.
pub fn Draft.has_a_whole_operand(self, changes: [Change]) -> Bool {
  proved require @is_sound(changes)

  rules = rules_of(@pattern).map(rule => if rule.is_operand { rule } else { loosest })
  @fits.any(fit => fit.follows(@pattern, rules, changes))
}

fn Fit.follows(self, pattern: Pattern, rules: [Rule], changes: [Change]) -> Bool {
  proved require @is_right(pattern, changes) and rules.size == pattern.holes()

  for hole, rule in rules {
    if not rule.allows(@filling(changes, hole)) { return false }
  }

  Change { before, after } = changes[@change]
  may_start_at(@starts(pattern.before, proof_only(before)), pattern.before, before, rules)
    and may_start_at(@starts(pattern.after, proof_only(before)), pattern.after, after, rules)
}

fn may_start_at(starts: [Size], side: [Piece], tokens: [Text], rules: [Rule]) -> Bool {
  proved require starts.size == side.size and holes_in(side) <= rules.size

  for at, start in starts {
    :hole(hole) = side[at] else continue
    if not rules[hole].may_start(side, at, tokens, start) { return false }
  }

  true
}

// Numbers the holes in the order that they appear, and forgets those that no longer do. Patterns
// that differed only in their numbers are then equal.
pub fn Draft.renumber(edit self, changes: ProofOnly<List<Change>>) {
  proved require @is_under_way(changes)
  claim @is_sound(changes) and have_same_changes(@fits, old @fits)

  spec was = self
  var numbers = Numbering {}
  numbers.apply(edit @pattern.before)
  spec first = numbers
  numbers.apply(edit @pattern.after)

  kept = numbers.kept
  prove kept == first.kept
  proof renaming_carries_holes(was.pattern, @pattern, kept)
  for at in 0..@fits.size {
    invariant every done in 0..at {
      @fits[done].spans.size == kept.size and @fits[done].is_right(@pattern, changes)
    }

    @fits[at].spans = kept.map(hole => @fits[at].spans[hole])
    proof renaming_reproduces(
      was.pattern,
      was.fits[at].spans,
      @pattern,
      @fits[at].spans,
      kept,
      changes[@fits[at].change],
    )
  }
}

// The same for a pattern by itself.
pub fn renumbered(take pattern: Pattern) -> Pattern {
  claim is_numbered(result.before)

  var numbers = Numbering {}
  numbers.apply(edit pattern.before)
  numbers.apply(edit pattern.after)
  pattern
}

// `kept[n]` is the old number of the hole that's now n, and `numbers` goes the other way.
type Numbering { kept: List<Size> = [], numbers: Map<Size, Size> = Map() }
  claim every hole, number in @numbers { @kept.get(number) == hole }
  claim every number, hole in @kept { @numbers.get(hole) == number }

fn Numbering.number(edit self, hole: Size) -> Size {
  claim @kept == if (old @kept).has(hole) { old @kept } else { old @kept + [hole] }
  claim @kept.get(result) == hole and @kept.size == max(old @kept.size, result + 1)

  if @numbers.get(hole) is some(number) { return number }
  @numbers[hole] = @kept.size
  @kept.push(hole)
  @kept.size - 1
}

fn Numbering.apply(edit self, edit side: List<Piece>) {
  claim is_renamed(old side, side, @kept)
  claim if old @kept.size == 0 {
    is_numbered(side)
      and holes_in(side) == @kept.size
      and every hole in @kept { hole < holes_in(old side) }
  }

  claim if every piece in old side {
    if piece is :hole(hole) { (old @kept).has(hole) }
  } {
    @kept == old @kept
  }

  for at in 0..side.size {
    invariant if old @kept.size == 0 {
      is_numbered(side[..at])
        and holes_in(side[..at]) == @kept.size
        and every hole in @kept { hole < holes_in(old side) }
    }

    if side[at] is :hole(hole) { side[at] = :hole(@number(hole)) }
  }
}

pub fn Draft.replace_holes(edit self, replacements: Map<Size, List<Piece>>) {
  claim @fits == old @fits and is_replaced(old @pattern, @pattern, replacements)

  @pattern.before = replaced(@pattern.before, replacements)
  @pattern.after = replaced(@pattern.after, replacements)
}

fn replaced(side: [Piece], replacements: Map<Size, List<Piece>>) -> List<Piece> {
  claim result == expanded(side, replacements)

  var pieces = List<Piece>()
  for piece in side {
    if piece is :hole(hole) and replacements.get(hole) is some(replacement) {
      pieces.extend(replacement)
    } else {
      pieces.push(piece)
    }
  }

  pieces
}

pub spec fn is_replaced(was: Pattern, now: Pattern, replacements: Map<Size, List<Piece>>) -> Bool {
  now.before == expanded(was.before, replacements)
    and now.after == expanded(was.after, replacements)
}

spec fn expanded(side: [Piece], replacements: Map<Size, List<Piece>>) -> [Piece] {
  last = side.last() else return []
  expanded(side[..side.size - 1], replacements) + stand_in(last, replacements)
}

spec fn stand_in(piece: Piece, replacements: Map<Size, List<Piece>>) -> [Piece] {
  if piece is :hole(hole) and replacements.get(hole) is some(pieces) { pieces } else { [piece] }
}

// With the spans of `now`, what stands for each hole gives the tokens that `was` has in it.
pub spec fn is_recut(
  was: Fit,
  now: Fit,
  replacements: Map<Size, List<Piece>>,
  changes: [Change],
) -> Bool {
  now.change == was.change
    and now.is_in(changes)
    and was.spans.size <= now.spans.size
    and every hole: Size {
      if hole < was.spans.size {
        if replacements.get(hole) is some(pieces) {
          now.spells(pieces, was.spans[hole], changes)
        } else {
          now.spans[hole] == was.spans[hole]
        }
      }
    }
}

// With this fit's spans in their holes, the pieces give the tokens of `span`.
pub spec fn Fit.spells(self, pieces: [Piece], span: Span, changes: [Change]) -> Bool {
  @change < changes.size
    and holes_in(pieces) <= @spans.size
    and filled(pieces, held(@spans, changes[@change].before))
      == covered(span, changes[@change].before)
}
