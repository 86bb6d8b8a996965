// Draws changes that have something in common.
import random
import samechange { Change }
import ../src/drawn { Token, alphabet, texts, up_to }

pub type Few = List<Token> where it.size <= 2
pub type Slot = token(Token) | first | second
pub type Shape = List<Slot> where it.size <= 4

// Unrelated changes seldom group, so these are made by filling in the same two shapes.
pub data Family { before: Shape, after: Shape, fillings: List<(Few, Few)> } where fillings.size <= 5

// Generated lists tend to be short, so the seed adds two full families, whose shapes have both
// slots.
pub data Families { generated: List<Family>, seed: u32 } where generated.size <= 3

// A least number of changes that some families reach, and others don't.
pub type Least = Int where 3 <= it <= 7

pub fn Families.changes(self) -> List<Change> {
  var rng = random.new(@seed)
  all = @generated + [full_family(edit rng), full_family(edit rng)]
  all.flat_map(family => family.fillings.map(((first, second)) => Change {
    before: written(family.before, first, second),
    after: written(family.after, first, second),
  }))
}

fn full_family(edit rng: random.Rng) -> Family {
  tokens = alphabet(edit rng)
  Family {
    before: full_shape(tokens, edit rng),
    after: full_shape(tokens, edit rng),
    fillings: List.filled_by(
      5,
      _ => (Few(up_to(2, tokens, edit rng)), Few(up_to(2, tokens, edit rng))),
    ),
  }
}

fn full_shape(tokens: [Token], edit rng: random.Rng) -> Shape {
  var slots = up_to(2, tokens, edit rng).map(token => Slot.token(token)) + [Slot.first, Slot.second]
  rng.shuffle(edit slots)
  slots
}

fn written(shape: [Slot], first: [Token], second: [Token]) -> List<Text> {
  shape.flat_map(slot => match slot {
    :token(token) => texts([token])
    :first => texts(first)
    :second => texts(second)
  })
}
