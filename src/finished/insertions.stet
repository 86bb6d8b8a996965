// Reads a pattern that only adds tokens as what it adds, and where.

import ../holes { piece_nesting }
import ../pattern { Piece }

// Tokens that a pattern adds, and the piece of its before side that they go ahead of.
pub data Insertion { piece: Size, added: List<Text> }

// Returns none unless the after side is the before side with tokens added.
pub fn insertions_in(before: [Piece], after: [Piece]) -> List<Insertion>? {
  claim if result is some(found) {
    every insertion in found { insertion.piece <= before.size }
  }

  var insertions = List<Insertion>(), next: Size = 0, were_added = List<Bool>()
  for piece in after {
    nests = piece_nesting(piece)
    closes_added = nests < 0 and were_added.pop() == true
    is_added = closes_added or before.get(next) != piece
    if nests > 0 { were_added.push(is_added) }
    if not is_added {
      next += 1
      continue
    }

    :token(token) = piece else return none
    if insertions.last()?.piece != next { insertions.push(Insertion { piece: next, added: [] }) }
    insertions[insertions.size - 1].added.push(token)
  }

  if next == before.size { insertions } else { none }
}
