// This file is only here for its proofs. The package's users can't import it.
import ./src/pattern { Change, Piece, filled }
import ./src/steps { Step, replayed }
import ./src/summary { Group, carries_every_hole, is_faithful, stands_for_all }

// The harm that a reviewer fears: they read only the pattern, and one of its changes brings in a
// token, or takes one away, that the pattern never showed them.
pub proof fn nothing_hides(group: Group, changes: [Change], at: Size, token: Text) {
  require stands_for_all(group, changes), at < group.occurrences.size

  spec change = changes[group.occurrences[at].change]

  claim if change.after.has(token) and not change.before.has(token) {
    group.pattern.after.has(:token(token))
  }

  claim if change.before.has(token) and not change.after.has(token) {
    group.pattern.before.has(:token(token))
  }

  where_tokens_come_from(group.pattern.before, group.occurrences[at].fillings, token)
  where_tokens_come_from(group.pattern.after, group.occurrences[at].fillings, token)
}

// The same harm for a combined change, whose after side is what its steps replay to.
pub proof fn nothing_hides_in_steps(groups: [Group], steps: [Step], before: [Text], token: Text) {
  require every group in groups { carries_every_hole(group.pattern) }

  spec after = replayed(groups, steps, before)

  claim if after.has(token) and not before.has(token) {
    any step in steps {
      groups.get(step.group) is some(group) and group.pattern.after.has(:token(token))
    }
  }

  claim if before.has(token) and not after.has(token) {
    any step in steps {
      groups.get(step.group) is some(group) and group.pattern.before.has(:token(token))
    }
  }

  if steps.last() is some(last) {
    nothing_hides_in_steps(groups, steps[..steps.size - 1], before, token)
    if groups.get(last.group) is some(used) {
      where_tokens_come_from(used.pattern.before, last.fillings, token)
      where_tokens_come_from(used.pattern.after, last.fillings, token)
    }
  }
}

proof fn where_tokens_come_from(pieces: [Piece], fillings: [List<Text>], token: Text) {
  claim filled(pieces, fillings).has(token) == any piece in pieces { gives(piece, fillings, token) }

  if pieces.size > 0 {
    where_tokens_come_from(pieces[..pieces.size - 1], fillings, token)
  }
}

spec fn gives(piece: Piece, fillings: [List<Text>], token: Text) -> Bool {
  match piece {
    :token(written) => written == token
    :hole(hole) => hole < fillings.size and fillings[hole].has(token)
  }
}

// A pattern is only worth reading in place of its changes if it's shorter.
pub proof fn a_pattern_halves_the_reading(group: Group, changes: [Change]) {
  require is_faithful(group, changes)
  claim 2 * (written(group.pattern.before) + written(group.pattern.after))
    <= group.occurrences.sum(each => tokens_in(changes, each.change))

  spec size = written(group.pattern.before) + written(group.pattern.after)
  prove every each in group.occurrences { size <= tokens_in(changes, each.change) } by {
    filling_only_adds(group.pattern.before, each.fillings)
  }
}

proof fn filling_only_adds(pieces: [Piece], fillings: [List<Text>]) {
  claim written(pieces) <= filled(pieces, fillings).size
}

spec fn written(pieces: [Piece]) -> Int { pieces.count(piece => piece is :token(_)) }

spec fn tokens_in(changes: [Change], at: Size) -> Int {
  if at < changes.size { changes[at].before.size + changes[at].after.size } else { 0 }
}
