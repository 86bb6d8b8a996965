// Cuts changes into the small ones that patterns are learned from.

import ../pattern { Change }
import ./lines { Excerpt, excerpts }
import ./pairs { edited_lines }
import ./repeated { repeated_edit }

// `owner` is the position of the change that a sample was cut from. If the sample is one of the
// times that an edit is made there, `part_of` is the sample that has them all.
pub data Origin { owner: Size, part_of: Size? = none }

pub type Samples {
  pub readonly changes: List<Change> = [],
  pub readonly origins: List<Origin> = [],
  pub readonly cut_up: Set<Size> = Set(),  // The changes that were taken a line at a time.
}
  claim @origins.size == @changes.size
  claim every origin in @origins {
    if origin.part_of is some(whole) { whole < @changes.size }
  }

// Takes each edited line by itself, unless it's the only one in its change.
pub fn Samples.of(changes: [Change], effort: Size) -> Samples {
  var samples = Samples {}
  for owner, change in changes {
    edited = edited_lines(change)
    if edited.size <= 1 {
      samples.add(owner, change, effort)
      continue
    }

    samples.cut_up.add(owner)
    for line in edited {
      samples.add(
        owner,
        Excerpt(change.before, line.before, line.after.of(change.after)).change,
        effort,
      )
    }
  }

  samples
}

pub fn Samples.add(edit self, owner: Size, take change: Change, effort: Size) {
  parts = if repeated_edit(change, effort) is some(steps) {
    excerpts(change.before, steps)
  } else {
    []
  }

  whole = @changes.size
  @changes.push(change)
  @origins.push(Origin { owner })
  for part in take parts {
    @changes.push(part.change)
    @origins.push(Origin { owner, part_of: whole })
  }
}
