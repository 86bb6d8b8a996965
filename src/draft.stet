// A pattern that the search is still working on, with the changes that it fits.
import ./holes { Rule, Span, rules_of, shape_rules_of }
import ./pattern { Change, Pattern, Piece }

// `spans[n]` is where hole n is first used among the change's before tokens.
pub data Fit { change: Size, spans: List<Span> }

pub data Draft { pattern: Pattern, fits: List<Fit> }

pub fn Fit.filling(self, changes: [Change], hole: Size) -> [Text] {
  @spans[hole].of(changes[@change].before)
}

pub fn Fit.fillings(self, changes: [Change]) -> List<List<Text>> {
  @spans.map(span => copy span.of(changes[@change].before))
}

// Returns the token that each piece of a side starts at.
pub fn Fit.starts(self, side: [Piece]) -> List<Size> {
  var starts = List<Size>(), at: Size = 0
  for piece in side {
    starts.push(at)
    at += if piece is :hole(hole) { @spans[hole].end - @spans[hole].start } else { 1 }
  }

  starts
}

pub fn Draft.follows_shape_rules(self, changes: [Change]) -> Bool {
  for hole, rule in shape_rules_of(@pattern) {
    if not @fits.all(fit => rule.allows(fit.filling(changes, hole))) { return false }
  }

  true
}

// Returns the fits that keep the operand rule.
pub fn Draft.with_whole_operands(self, changes: [Change]) -> List<Fit> {
  rules = rules_of(@pattern)
  @fits.filter(fit => fit.has_whole_operands(@pattern, rules, changes))
}

// Whether every fit keeps the operand rule. The changes that proposed a pattern may not, and
// tightening can bring the rule in.
pub fn Draft.is_sound(self, changes: [Change]) -> Bool {
  rules = rules_of(@pattern)
  @fits.all(fit => fit.has_whole_operands(@pattern, rules, changes))
}

pub fn Draft.has_a_whole_operand(self, changes: [Change]) -> Bool {
  rules = rules_of(@pattern)
  @fits.any(fit => fit.has_whole_operands(@pattern, rules, changes))
}

fn Fit.has_whole_operands(self, pattern: Pattern, rules: [Rule], changes: [Change]) -> Bool {
  if not rules.any(rule => rule.is_operand) { return true }

  @are_whole_in(pattern.before, changes[@change].before, rules)
    and @are_whole_in(pattern.after, changes[@change].after, rules)
}

fn Fit.are_whole_in(self, side: [Piece], tokens: [Text], rules: [Rule]) -> Bool {
  for at, start in @starts(side) {
    :hole(hole) = side[at] else continue
    rule = rules[hole]
    if not rule.is_operand { continue }
    filling = tokens[start..start + @spans[hole].end - @spans[hole].start]
    if not (rule.may_start(side, at, tokens, start) and rule.allows(filling)) { return false }
  }

  true
}

// Numbers the holes in the order that they appear, and forgets those that no longer do. Patterns
// that differed only in their numbers are then equal.
pub fn Draft.renumber(edit self) {
  var numbers = Map<Size, Size>()
  for edit piece in @pattern.before { renumber_piece(edit piece, edit numbers) }
  for edit piece in @pattern.after { renumber_piece(edit piece, edit numbers) }

  kept = numbers.keys()
  for edit fit in @fits { fit.spans = kept.map(hole => fit.spans[hole]) }
}

fn renumber_piece(edit piece: Piece, edit numbers: Map<Size, Size>) {
  :hole(hole) = piece else return
  next = numbers.size
  piece = :hole(numbers.get_or_insert(hole, next))
}
