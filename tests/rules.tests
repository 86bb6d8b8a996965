// Tries the rules in NOTES.md on generated changes, through the package's public names.
import random
import samechange { Change, Pattern, Piece, Summary, condense }
import ../src/drawn { Token, alphabet, texts, up_to }
import ../src/model { fits, is_allowed, way_of }

type Few = List<Token> where it.size <= 2
type Slot = token(Token) | first | second
type Shape = List<Slot> where it.size <= 4

// Unrelated changes seldom group, so these are made by filling in the same two shapes.
data Family { before: Shape, after: Shape, fillings: List<(Few, Few)> } where fillings.size <= 5

// Generated lists tend to be short, so the seed adds two full families, whose shapes have both
// slots.
data Families { generated: List<Family>, seed: u32 } where generated.size <= 3

fn changes_of(families: Families) -> List<Change> {
  var rng = random.new(families.seed)
  all = families.generated + [full_family(edit rng), full_family(edit rng)]
  all.flat_map(family => family.fillings.map(((first, second)) => Change {
    before: written(family.before, first, second),
    after: written(family.after, first, second),
  }))
}

fn full_family(edit rng: random.Rng) -> Family {
  tokens = alphabet(edit rng)
  Family {
    before: full_shape(tokens, edit rng),
    after: full_shape(tokens, edit rng),
    fillings: List.filled_by(
      5,
      _ => (Few(up_to(2, tokens, edit rng)), Few(up_to(2, tokens, edit rng))),
    ),
  }
}

fn full_shape(tokens: [Token], edit rng: random.Rng) -> Shape {
  var slots = up_to(2, tokens, edit rng).map(token => Slot.token(token)) + [Slot.first, Slot.second]
  rng.shuffle(edit slots)
  slots
}

fn written(shape: [Slot], first: [Token], second: [Token]) -> List<Text> {
  shape.flat_map(slot => match slot {
    :token(token) => texts([token])
    :first => texts(first)
    :second => texts(second)
  })
}

test "each change is listed once, and each group stands for its changes" (families: Families) {
  changes = changes_of(families)
  summary = condense(changes)
  listed =
    summary.leftovers + summary.groups.flat_map(group => group.occurrences.map(each => each.change))
  expect listed.sorted() == List.filled_by(changes.size, at => at)

  for group in summary.groups {
    expect group.occurrences.size >= 2
    expect group.occurrences.all(each => group.pattern.fill(each.fillings) == changes[each.change])
    expect group.occurrences.all(each => fits(group.pattern, changes[each.change]))
    expect group.occurrences.all(each => is_allowed(group.pattern, way_of(each.fillings)))

    replaced = group.occurrences.sum(each => changes[each.change].reading())
    expect (group.pattern.before + group.pattern.after).count(piece => piece is :token(_))
      < replaced
  }
}

test "a leftover fits none of the patterns" (families: Families) {
  changes = changes_of(families)
  summary = condense(changes)
  for leftover in summary.leftovers {
    expect not summary.groups.any(group => fits(group.pattern, changes[leftover]))
  }
}

// Each change is also passed as unchanged code, as if a copy of it had been forgotten.
test "a forgotten change is missed, if its pattern deletes a word" (families: Families) {
  changes = changes_of(families)
  summary = condense(changes, changes.map(change => change.before))
  for number, group in summary.groups {
    deletes_word = ["a", "b", "c"].any(word => {
      group.pattern.before.has(:token(word)) and not group.pattern.after.has(:token(word))
    })

    if not deletes_word { continue }
    for each in group.occurrences {
      expect summary.missed.any(
        miss => miss.group == number and miss.source == :unchanged(each.change)
      )
    }
  }
}

test "a missed place has its pattern's words and brackets, in order" (
  families: Families,
  line: List<Token>,
) {
  changes = changes_of(families)
  summary = condense(changes, [texts(line)])
  for miss in summary.missed {
    tokens = match miss.source {
      :unchanged(_) => texts(line)
      :change(at) => changes[at].after
    }

    var at = miss.start
    for piece in summary.groups[miss.group].pattern.before {
      if piece is :token(token) and token is not ("," | ";" | " " | "\n" | "=") {
        found = tokens[at..miss.end].find(token)
        expect found is not none
        at += (found else 0) + 1
      }
    }
  }
}
