// Tries the rules for combining on odd changes, against a slow account of what a step is.
import random
import samechange { Change, condense }
import ../src/drawn { one_of }
import ../src/model {
  call_name, fits, gained, has_whole_arguments, has_whole_operands, is_word, may_hold, spelled,
  way_of, written_out,
}
import ./families { Families, Least }
import ./thinned { expect_least_to_hold }

// Adds changes that are two of the others, on one line or on two.
fn with_mixtures(families: Families) -> List<Change> {
  var rng = random.new(families.seed)
  changes = families.changes()
  changes + List.filled_by(4, _ => {
    (first, second) = (one_of(changes, edit rng), one_of(changes, edit rng))
    between: List<Text> = [one_of([";", "\n"], edit rng)]
    Change {
      before: first.before + between + second.before,
      after: first.after + between + second.after,
    }
  })
}

test "each change is listed once, and two changes use each pattern" (families: Families) {
  set_time_limit(120s)
  changes = with_mixtures(families)
  summary = condense(changes, effort: 200, combining: true)
  listed = summary.leftovers
    + summary.combined.map(each => each.change)
    + summary.groups.flat_map(group => group.occurrences.map(each => each.change))
  expect listed.sorted() == List.filled_by(changes.size, at => at)

  for number, group in summary.groups {
    expect Set.of(summary.changes_using(number)).size >= 2
    expect group.occurrences.all(each => fits(group.pattern, changes[each.change]))
  }

  for each in summary.combined {
    expect each.steps.size >= 2
    var tokens = copy changes[each.change].before, brought_in = List<Text>()
    for step in each.steps {
      pattern = summary.groups[step.group].pattern
      (ahead, behind) = (tokens[..step.start], tokens[step.end..])
      way = way_of(step.fillings)
      expect ahead + spelled(pattern.before, way) + behind == tokens
      expect way.all((hole, held) => may_hold(pattern, hole, held))
      expect has_whole_operands(pattern, pattern.before, way, ahead)
      expect has_whole_operands(pattern, pattern.after, way, ahead)
      expect has_whole_arguments(pattern, way, ahead, behind)
      tokens = ahead + spelled(pattern.after, way) + behind
      brought_in += gained(written_out(pattern.before), written_out(pattern.after))
    }

    expect tokens == changes[each.change].after
    expect not gained(tokens, brought_in).any(token => is_word(token))
  }
}

test "a change that one pattern fits is listed under one, unless it has a call to judge" (
  families: Families,
  least: Least,
) {
  set_time_limit(120s)
  changes = with_mixtures(families)
  summary = condense(changes, effort: 200, combining: true, least_changes: each(2, least))
  for at in summary.leftovers + summary.combined.map(each => each.change) {
    for number, group in summary.groups {
      has_call =
        ([at] + summary.changes_using(number)).any(each => call_name(changes[each]) is not none)
      expect has_call or not fits(group.pattern, changes[at])
    }
  }
}

test "a least holds on odd changes" (families: Families, least: Least) {
  set_time_limit(120s)
  expect_least_to_hold(with_mixtures(families), least, combining: each(false, true))
}
