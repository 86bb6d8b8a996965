// Tries the rules in NOTES.md on generated changes, through the package's public names.
import samechange { Change, Pattern, Piece, Summary, condense }
import ../src/model { Token, fits, texts }

type Few = List<Token> where it.size <= 2
type Slot = token(Token) | first | second
type Shape = List<Slot> where it.size <= 4

// Unrelated changes seldom group, so these are made by filling in the same two shapes.
data Family { before: Shape, after: Shape, fillings: List<(Few, Few)> } where fillings.size <= 5

type Families = List<Family> where it.size <= 3

fn changes_of(families: [Family]) -> List<Change> {
  families.flat_map(family => family.fillings.map(((first, second)) => Change {
    before: written(family.before, first, second),
    after: written(family.after, first, second),
  }))
}

fn written(shape: [Slot], first: [Token], second: [Token]) -> List<Text> {
  shape.flat_map(slot => match slot {
    :token(token) => texts([token])
    :first => texts(first)
    :second => texts(second)
  })
}

test "each change is listed once, and each group stands for its changes" (families: Families) {
  changes = changes_of(families)
  summary = condense(changes)
  listed =
    summary.leftovers + summary.groups.flat_map(group => group.occurrences.map(each => each.change))
  expect listed.sorted() == List.filled_by(changes.size, at => at)

  for group in summary.groups {
    expect group.occurrences.size >= 2
    expect group.occurrences.all(each => group.pattern.fill(each.fillings) == changes[each.change])
    expect group.occurrences.all(each => fits(group.pattern, changes[each.change]))

    replaced = group.occurrences.sum(each => changes[each.change].reading())
    expect (group.pattern.before + group.pattern.after).count(piece => piece is :token(_))
      < replaced
  }
}

test "a leftover fits none of the patterns" (families: Families) {
  changes = changes_of(families)
  summary = condense(changes)
  for leftover in summary.leftovers {
    expect not summary.groups.any(group => fits(group.pattern, changes[leftover]))
  }
}
