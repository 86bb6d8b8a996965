// Cuts changes into the small ones that patterns are learned from.

import ../pattern { Change }

// `owners[n]` is the position of the change that `changes[n]` was cut from.
pub type Samples { pub readonly changes: List<Change> = [], pub readonly owners: List<Size> = [] }
  claim @owners.size == @changes.size

pub fn Samples.of(changes: [Change]) -> Samples {
  var samples = Samples {}
  for owner, change in changes { samples.add(owner, change) }
  samples
}

pub fn Samples.add(edit self, owner: Size, take change: Change) {
  @changes.push(change)
  @owners.push(owner)
}
