// A pattern that the search is still working on, with the changes that it fits.
import ./holes { Rule, Span, loosest, rules_of, shape_rules_of }
import ./pattern { Change, Pattern, Piece }

// `spans[n]` is where hole n is first used among the change's before tokens.
pub data Fit { change: Size, spans: List<Span> }

pub data Draft { pattern: Pattern, fits: List<Fit> }

pub fn Fit.filling(self, changes: [Change], hole: Size) -> [Text] {
  @spans[hole].of(changes[@change].before)
}

pub fn Fit.fillings(self, changes: [Change]) -> List<List<Text>> {
  @spans.map(span => copy span.of(changes[@change].before))
}

// Returns the token that each piece of a side starts at.
pub fn Fit.starts(self, side: [Piece]) -> List<Size> {
  var starts = List<Size>(), at: Size = 0
  for piece in side {
    starts.push(at)
    at += if piece is :hole(hole) { @spans[hole].end - @spans[hole].start } else { 1 }
  }

  starts
}

pub fn Draft.follows_shape_rules(self, changes: [Change]) -> Bool {
  for hole, rule in shape_rules_of(@pattern) {
    if not @fits.all(fit => rule.allows(fit.filling(changes, hole))) { return false }
  }

  true
}

// Whether every filling is one that its hole may hold. The changes that proposed a pattern may
// break the operand rule or the argument rule, and tightening can bring those in.
pub fn Draft.follows_rules(self, changes: [Change]) -> Bool {
  rules = rules_of(@pattern)
  @fits.all(fit => fit.follows(@pattern, rules, changes))
}

pub fn Draft.drop_rule_breakers(edit self, changes: [Change]) {
  rules = rules_of(@pattern)
  @fits.retain(fit => fit.follows(@pattern, rules, changes))
}

// Whether any fit keeps the operand rule.
pub fn Draft.has_a_whole_operand(self, changes: [Change]) -> Bool {
  rules = rules_of(@pattern).map(rule => if rule.is_operand { rule } else { loosest })
  @fits.any(fit => fit.follows(@pattern, rules, changes))
}

fn Fit.follows(self, pattern: Pattern, rules: [Rule], changes: [Change]) -> Bool {
  for hole, rule in rules {
    if not rule.allows(@filling(changes, hole)) { return false }
  }

  @may_start_in(pattern.before, changes[@change].before, rules)
    and @may_start_in(pattern.after, changes[@change].after, rules)
}

fn Fit.may_start_in(self, side: [Piece], tokens: [Text], rules: [Rule]) -> Bool {
  for at, start in @starts(side) {
    :hole(hole) = side[at] else continue
    if not rules[hole].may_start(side, at, tokens, start) { return false }
  }

  true
}

// Numbers the holes in the order that they appear, and forgets those that no longer do. Patterns
// that differed only in their numbers are then equal.
pub fn Draft.renumber(edit self) {
  var numbers = Map<Size, Size>()
  for edit piece in @pattern.before { renumber_piece(edit piece, edit numbers) }
  for edit piece in @pattern.after { renumber_piece(edit piece, edit numbers) }

  kept = numbers.keys()
  for edit fit in @fits { fit.spans = kept.map(hole => fit.spans[hole]) }
}

fn renumber_piece(edit piece: Piece, edit numbers: Map<Size, Size>) {
  :hole(hole) = piece else return
  next = numbers.size
  piece = :hole(numbers.get_or_insert(hole, next))
}

pub fn Draft.replace_holes(edit self, replacements: Map<Size, List<Piece>>) {
  @pattern.before = replaced(@pattern.before, replacements)
  @pattern.after = replaced(@pattern.after, replacements)
}

fn replaced(side: [Piece], replacements: Map<Size, List<Piece>>) -> List<Piece> {
  var pieces = List<Piece>()
  for piece in side {
    if piece is :hole(hole) and replacements.get(hole) is some(replacement) {
      pieces.extend(replacement)
    } else {
      pieces.push(piece)
    }
  }

  pieces
}
