// Tries the rules in NOTES.md on generated changes, through the package's public names.
import samechange { Change, Group, condense }
import ../src/drawn { Token, texts }
import ../src/model { call_name, fits, is_allowed, is_word, most_called, way_of }
import ./families { Families, Least }

test "each change is listed once, and each group stands for its changes" (families: Families) {
  changes = families.changes()
  summary = condense(changes)
  listed =
    summary.leftovers + summary.groups.flat_map(group => group.occurrences.map(each => each.change))
  expect listed.sorted() == List.filled_by(changes.size, at => at)

  for group in summary.groups {
    expect group.occurrences.size >= 2
    expect group.occurrences.all(each => group.pattern.fill(each.fillings) == changes[each.change])
    expect group.occurrences.all(each => fits(group.pattern, changes[each.change]))
    expect group.occurrences.all(each => is_allowed(group.pattern, way_of(each.fillings)))

    replaced = group.occurrences.sum(each => changes[each.change].reading())
    expect (group.pattern.before + group.pattern.after).count(piece => piece is :token(_))
      < replaced
  }
}

test "a leftover fits none of the patterns, unless the call rule keeps it out" (
  families: Families,
  least: Least,
) {
  changes = families.changes()
  summary = condense(changes, least_changes: each(2, least))
  for leftover in summary.leftovers.map(at => changes[at]) {
    expect summary.groups.all(group => {
      not fits(group.pattern, leftover) or is_kept_out(leftover, group, changes)
    })
  }
}

// Its call isn't the one that the group is named for, or else it may have helped another name to a
// majority.
fn is_kept_out(leftover: Change, group: Group, changes: [Change]) -> Bool {
  name = most_called(group.occurrences.map(each => changes[each.change]))
  named = changes.count(change => call_name(change) is not none and fits(group.pattern, change))
  call_name(leftover) != name and (name is not none or 2 * named > group.occurrences.size + 1)
}

// Each change is also passed as unchanged code, as if a copy of it had been forgotten.
test "a forgotten change is missed, if its pattern deletes a word" (families: Families) {
  changes = families.changes()
  summary = condense(changes, changes.map(change => change.before))
  for number, group in summary.groups {
    deletes_word = ["a", "b", "c"].any(word => {
      group.pattern.before.has(:token(word)) and not group.pattern.after.has(:token(word))
    })

    if not deletes_word { continue }
    for each in group.occurrences {
      expect summary.missed.any(
        miss => miss.group == number and miss.source == :unchanged(each.change)
      )
    }
  }
}

test "a missed place has its pattern's words and brackets, in order" (
  families: Families,
  line: List<Token>,
) {
  expect_misses_in_order(families.changes(), [texts(line)])
}

// Drawn patterns seldom have a word ahead of a pair of brackets, so these changes are put in a call
// that's renamed and gets an argument. Each is also forgotten, and broken at every token.
test "a place that's cut short has them as far as the last word" (families: Families) {
  changes = families.changes().map(change => Change {
    before: ["old", "("] + change.before + [")"],
    after: ["new", "("] + change.after + [",", "ctx", ")"],
  })

  lines = changes.flat_map(change => {
    List.filled_by(change.before.size, size => copy change.before[..size])
  })

  expect_misses_in_order(changes, lines)
}

fn expect_misses_in_order(changes: [Change], lines: [List<Text>]) {
  summary = condense(changes, lines)
  for miss in summary.missed {
    tokens = match miss.source {
      :unchanged(at) => lines[at]
      :change(at) => changes[at].after
    }

    // One that's cut short need only go as far as its last word.
    var side = copy summary.groups[miss.group].pattern.before, at = miss.start
    if miss.is_cut_short {
      last_word = side.find_last_where(piece => piece is :token(token) and is_word(token))
      expect last_word is not none and miss.end == tokens.size
      side.truncate((last_word else 0) + 1)
    }

    for piece in side {
      if piece is :token(token) and token is not ("," | ";" | "=") and not token.is_blank() {
        found = tokens[at..miss.end].find(token)
        expect found is not none
        at += (found else 0) + 1
      }
    }
  }
}
