// A slow account of what a least number of changes does to the answer that's given without one.
import random
import samechange { Change, Miss, Summary, change_of, condense }
import ../src/drawn { one_of }
import ../src/model { fits }

fn users(summary: Summary, group: Size) -> Set<Size> {
  in_steps = summary.combined.filter(each => each.steps.any(step => step.group == group))
  Set.of(
    summary.groups[group].occurrences.map(each => each.change) + in_steps.map(each => each.change)
  )
}

// Takes out one rare pattern at a time. It never looks for another way to tell a change.
// allow(may-not-terminate): each call has one group fewer.
pub fn thinned(summary: Summary, least: Int) -> Summary {
  for group in 0..summary.groups.size {
    if users(summary, group).size < least { return thinned(without(summary, group), least) }
  }

  summary
}

fn without(take summary: Summary, group: Size) -> Summary {
  gone = users(summary, group)
  _ = summary.groups.remove(group)
  summary.leftovers = (summary.leftovers + gone.keys()).sorted()
  summary.combined.retain(each => not gone.has(each.change))
  for edit each in summary.combined {
    for edit step in each.steps {
      if step.group > group { step.group -= 1 }
    }
  }

  summary.missed.retain(miss => miss.group != group)
  for edit miss in summary.missed {
    if miss.group > group { miss.group -= 1 }
  }

  summary
}

// The answer may differ from the slow account where the remaining patterns can tell a change that
// lost its own. Each change is also passed as unchanged code, so that there are missed places.
pub fn expect_least_to_hold(changes: [Change], least: Int, combining: Bool) {
  unchanged = changes.map(change => change.before)
  usual = condense(changes, unchanged, 200, combining)
  summary = condense(changes, unchanged, 200, combining, least)
  plain = thinned(usual, least)
  if plain == usual { expect summary == usual }
  if not combining {
    expect summary.groups.map(group => group.pattern) == plain.groups.map(group => group.pattern)
  }

  expect summary.leftovers.is_sorted()
  var was = -1
  for number, group in summary.groups {
    expect users(summary, number).size >= least
    expect group.occurrences.map(each => each.change).is_sorted()
    expect group.occurrences.all(each => fits(group.pattern, changes[each.change]))

    later = usual.groups[was + 1..].find_where(each => each.pattern == group.pattern)
    was += 1 + (later else panic("a pattern is new, or out of order"))

    // A place stays missed, unless its change now has a step of that pattern.
    for miss in usual.missed.filter(each => each.group == was) {
      is_made = combining and miss.source is :change(at) and users(summary, number).has(at)
      expect is_made or summary.missed.has(Miss { ..miss, group: number })
    }
  }
}

// Swaps inside swaps often get a rare pattern of their own, above all on long lines. So the simple
// pattern is left to tell some of its changes.
test "a least holds where patterns overlap" (seed: u32) {
  set_time_limit(120s)
  var rng = random.new(seed)
  changes = List.filled_by(6 + rng.below(5), n => {
    var before = "v{n}", after = "v{n}"
    for depth in 0..1 + rng.below(2) {
      name = one_of(["eq", "p{n}", "q{n}"], edit rng)
      before = "{name}({n}{depth}, {before})"
      after = "{name}({after}, {n}{depth})"
    }

    line = one_of(["@", "return @", "a.b[{n}].c = [1, 2, @]"], edit rng)
    change_of(line.replace("@", before), line.replace("@", after))
  })

  expect_least_to_hold(changes, 3 + rng.below(3), combining: each(false, true))
}
