// Why the search for runs ends, and what it finds is in the change.
part of runs

// A bound on how often a run, and the parts that are cut from it, can come out of the queue.
spec fn turns(runs: [Run]) -> Int { runs.sum(run => max(2 * run.size - 1, 0)) }

proof fn parts_take_fewer_turns(parts: [Run], whole: Run) {
  require are_parts_of(parts, whole), parts != [whole], whole.size > 0
  claim turns(parts) < 2 * whole.size - 1
}

proof fn part_is_in(run: Run, whole: Run, change: Change) {
  about run.is_part_of(whole), whole.is_in(change)
  claim if run.is_part_of(whole) and whole.is_in(change) { run.is_in(change) }
}

pub proof fn taken_is_apart_from_free(is_taken: [Bool], taken: Span, free: Span) {
  claim if is_all(is_taken, taken, true) and is_all(is_taken, free, false) {
    taken.is_apart_from(free)
  }
}

proof fn free_part(free: Run, run: Run, taken: Taken) {
  require free.is_part_of(run),
    run.before + run.size <= taken.before.size,
    run.after + run.size <= taken.after.size
  require every offset in free.before - run.before..free.before - run.before + free.size {
    not (taken.before[run.before + offset] or taken.after[run.after + offset])
  }

  claim taken.is_all(free, false)
}
