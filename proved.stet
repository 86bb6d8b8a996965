// This file is only here for its proofs. The package's users can't import it.
import ./src/pattern { Change, Piece, filled }
import ./src/summary { Group, is_faithful }

// The harm that a reviewer fears: they read only the pattern, and one of its changes brings in a
// token, or takes one away, that the pattern never showed them.
pub proof fn nothing_hides(group: Group, changes: [Change], at: Size, token: Text) {
  require is_faithful(group, changes), at < group.occurrences.size

  spec change = changes[group.occurrences[at].change]

  claim if change.after.has(token) and not change.before.has(token) {
    group.pattern.after.has(:token(token))
  }

  claim if change.before.has(token) and not change.after.has(token) {
    group.pattern.before.has(:token(token))
  }

  where_tokens_come_from(group.pattern.before, group.occurrences[at].fillings, token)
  where_tokens_come_from(group.pattern.after, group.occurrences[at].fillings, token)
}

proof fn where_tokens_come_from(pieces: [Piece], fillings: [List<Text>], token: Text) {
  claim filled(pieces, fillings).has(token) == any piece in pieces { gives(piece, fillings, token) }

  if pieces.size > 0 {
    where_tokens_come_from(pieces[..pieces.size - 1], fillings, token)
  }
}

spec fn gives(piece: Piece, fillings: [List<Text>], token: Text) -> Bool {
  match piece {
    :token(written) => written == token
    :hole(hole) => hole < fillings.size and fillings[hole].has(token)
  }
}
