// Tells the tokens that a change carried over from those that it wrote.

import ../combining/marks { Marked }
import ../pattern { Change }
import ../runs { Taken, carried_runs, unmoved_runs }

// For each of a change's after tokens that was carried over, where the run that it came in ends.
pub type Kept = List<Size?>

// A trail of steps says exactly what was done where. Without one, that has to be guessed.
pub fn kept_in(change: Change, trail: read Marked?) -> Kept {
  claim result.size == change.after.size

  if trail is some(text) { kept_by_steps(text, change) } else { kept_by_diff(change) }
}

fn kept_by_diff(change: Change) -> Kept {
  claim result.size == change.after.size

  var taken = Taken(change), kept = List<Size?>.filled(change.after.size, none)
  for run in unmoved_runs(change) + carried_runs(change, edit taken) {
    span = run.after_span()
    for edit end in kept[span.start..span.end] { end = max(end else span.end, span.end) }
  }

  kept
}

fn kept_by_steps(text: Marked, change: Change) -> Kept {
  claim result.size == change.after.size

  List.filled_by(change.after.size, at => if text.new_token(at) is none {
    some(Size(at + 1))
  } else {
    none
  })
}
