import ../helpers { change }

test "a pattern goes if larger ones can make its changes" {
  changes = [
    change("a x", "c x"),
    change("a y", "c y"),
    change("a z", "+ - z"),
    change("a w", "+ - w"),
    change("+ - u", "c u"),
    change("+ - v", "c v"),
    change("a", "d"),
  ]

  samples = Samples.of(changes, 2_000)
  plan = Plan(changes, samples, 2_000)
  expect learn(changes, samples, 2_000).size == 3 and plan.learned.size == 2
  expect plan.steps.map(steps => steps.size) == [2, 2, 1, 1, 1, 1, 0]
}
