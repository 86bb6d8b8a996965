// Cuts changes into the small ones that patterns are learned from.

import ../holes { Span }
import ../pattern { Change }
import ./lines { Excerpt }
import ./pairs { edited_lines }

// `owners[n]` is the position of the change that `changes[n]` was cut from.
pub type Samples {
  pub readonly changes: List<Change> = [],
  pub readonly owners: List<Size> = [],
  pub readonly cut_up: Set<Size> = Set(),  // The changes that aren't among the samples whole.
}
  claim @owners.size == @changes.size

// Takes each edited line by itself, unless it's the only one in its change.
pub fn Samples.of(changes: [Change]) -> Samples {
  var samples = Samples {}
  for owner, change in changes {
    edited = edited_lines(change)
    if edited.size <= 1 {
      samples.add(owner, change)
      continue
    }

    samples.cut_up.add(owner)
    for line in edited {
      samples.add(owner, Excerpt(change.before, line.before, line.after.of(change.after)).change)
    }
  }

  samples
}

pub fn Samples.add(edit self, owner: Size, take change: Change) {
  @changes.push(change)
  @owners.push(owner)
}
