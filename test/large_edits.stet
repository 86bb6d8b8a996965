// Combines changes that make thousands of small edits, checks each answer, and prints how long it
// took.
import random
import samechange { Change, Summary, change_of, condense }

data WrongAnswer { input: Text }
data TooSlow { input: Text }

fn main() {
  spaces_taken_out()
  rewrapped_prose()
}

// Returns how long it took.
fn run(input: Str, changes: [Change], is_right: fn(Summary) -> Bool) -> Duration {
  start = Clock.monotonic()
  summary = condense(changes, combining: true)
  time = Clock.monotonic() - start
  Console.print("{input}: {time}")
  if not is_right(summary) { fail WrongAnswer { input } }
  time
}

// A # is the row's number.
fn line_of(row: Str, gap: Str, rows: Size) -> Text {
  "[{List.filled_by(rows, n => row.replace("#", "{n}")).join(gap)}]\n"
}

fn spaces_taken_out() {
  input = "4,000 rows of JSON without their spaces"
  line = line_of(`{"id": #, "name": "user#", "ok": true}`, ", ", 4_000)
  time = run(input, [change_of(line, line.replace(" ", ""))], summary => summary.leftovers == [0])
  if time >= 10s { fail TooSlow { input } }
}

// Each paragraph is there twice, so each of its lines shows a pattern.
fn rewrapped_prose() {
  var rng = random.new(7), changes = List<Change>()
  for _ in 0..222 {
    words = List.filled_by(60 + rng.below(80), _ => "w{rng.below(1 + rng.below(3_000))}")
    changes.append(List.filled(2, change_of(wrapped(words, 72), wrapped(words, 100))))
  }

  input = "444 paragraphs rewrapped"
  time = run(input, changes, summary => summary.leftovers.is_empty())
  if time >= 30s { fail TooSlow { input } }
}

fn wrapped(words: [Text], width: Size) -> Text {
  var lines = List<Text>()
  for word in words {
    if lines.last() is some(last) and last.size + 1 + word.size <= width {
      lines[lines.size - 1].add(" {word}")
    } else {
      lines.push(word)
    }
  }

  lines.join("\n") + "\n"
}
