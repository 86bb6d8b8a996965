// Asks for a least number of changes on large inputs, checks each answer, and prints how long it
// took.
import samechange { Change, change_of }
import ./timed { Options, run }

fn main() {
  for combining in [false, true] {
    rare_slips(combining)
    many_rare_patterns(combining)
  }

  chain()
}

// Four of the changes also turn a 1 into a 2.
fn rare_slips(combining: Bool) {
  changes = List.filled_by(60_000, n => {
    change_of("x{n} = len(v{n}) - 1", "x{n} = v{n}.size() - {if n % 15_000 == 7 { 2 } else { 1 }}")
  })

  run("60,000 changes with four slips", changes, Options { combining, least: 5 }, summary => {
    summary.groups.size == 1 and summary.leftovers == [7, 15_007, 30_007, 45_007]
  })
}

// Every other rename is made three times, and the rest twice.
fn many_rare_patterns(combining: Bool) {
  var changes = List<Change>()
  for n in 0..2_000 {
    for at in 0..2 + n % 2 { changes.push(change_of("old{n}(v{at})", "new{n}(v{at})")) }
  }

  run("2,000 renames", changes, Options { combining, least: 3 }, summary => {
    summary.groups.size == 1_000 and summary.leftovers.size == 2_000
  })
}

// Each rename shares a change with the next, and only the first is too rare to begin with. So they
// go one at a time.
fn chain() {
  var changes = List<Change>()
  for n in 0..500 {
    for at in 0..2 { changes.push(change_of("old{n}(v{at})", "new{n}(v{at})")) }
    changes.push(change_of("old{n}(old{(n + 1) % 500}(v))", "new{n}(new{(n + 1) % 500}(v))"))
  }

  changes[2] = changes[3]  // The first loses the change that it shares with the second.
  run(
    "500 renames in a chain",
    changes,
    Options { combining: true, least: 4 },
    summary => summary.leftovers.size == changes.size,
  )
}
