// Why the search for runs ends, and what it finds is in the change.
part of runs

// A bound on how often a run, and the parts that are cut from it, can come out of the queue.
spec fn turns(runs: [Run]) -> Int { runs.sum(run => max(2 * run.size - 1, 0)) }

proof fn parts_take_fewer_turns(parts: [Run], whole: Run) {
  require are_parts_of(parts, whole), parts != [whole], whole.size > 0
  claim turns(parts) < 2 * whole.size - 1

  prove turns(parts) == 2 * parts.sum(run => run.size) - parts.size
  prove if parts.size == 1 { parts == [parts[0]] and parts[0].size < whole.size }
}

proof fn part_is_in(run: Run, whole: Run, change: Change) {
  about run.is_part_of(whole), whole.is_in(change)
  claim if run.is_part_of(whole) and whole.is_in(change) { run.is_in(change) }
}

pub proof fn taken_is_apart_from_free(is_taken: [Bool], taken: Span, free: Span) {
  claim if is_all(is_taken, taken, true) and is_all(is_taken, free, false) {
    taken.is_apart_from(free)
  }

  prove if is_all(is_taken, taken, true) { is_taken[taken.start] }
  prove if is_all(is_taken, free, false) { not is_taken[free.start] }
}

proof fn free_part(free: Run, run: Run, taken: Taken) {
  require free.is_part_of(run),
    run.before + run.size <= taken.before.size,
    run.after + run.size <= taken.after.size
  require every offset in free.before - run.before..free.before - run.before + free.size {
    not (taken.before[run.before + offset] or taken.after[run.after + offset])
  }

  claim taken.is_all(free, false)
}
