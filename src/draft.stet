// A pattern that the search is still working on, with the changes that it fits.
import ./holes { Span, rules_of }
import ./pattern { Change, Pattern, Piece }

// `spans[n]` is where hole n is first used among the change's before tokens.
pub data Fit { change: Size, spans: List<Span> }

pub data Draft { pattern: Pattern, fits: List<Fit> }

pub fn Fit.filling(self, changes: [Change], hole: Size) -> [Text] {
  @spans[hole].of(changes[@change].before)
}

pub fn Fit.fillings(self, changes: [Change]) -> List<List<Text>> {
  @spans.map(span => copy span.of(changes[@change].before))
}

// Whether every filling is one that its hole may hold.
pub fn Draft.follows_rules(self, changes: [Change]) -> Bool {
  for hole, rule in rules_of(@pattern) {
    if not @fits.all(fit => rule.allows(fit.filling(changes, hole))) { return false }
  }

  true
}

// Numbers the holes in the order that they appear, and forgets those that no longer do. Patterns
// that differed only in their numbers are then equal.
pub fn Draft.renumber(edit self) {
  var numbers = Map<Size, Size>()
  for edit piece in @pattern.before { renumber_piece(edit piece, edit numbers) }
  for edit piece in @pattern.after { renumber_piece(edit piece, edit numbers) }

  kept = numbers.keys()
  for edit fit in @fits { fit.spans = kept.map(hole => fit.spans[hole]) }
}

fn renumber_piece(edit piece: Piece, edit numbers: Map<Size, Size>) {
  :hole(hole) = piece else return
  next = numbers.size
  piece = :hole(numbers.get_or_insert(hole, next))
}
