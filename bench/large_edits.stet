// Combines changes that make thousands of small edits, checks each answer, and prints how long it
// took. test/large_edits.sh builds it and runs it.
import random
import samechange { Change, change_of }
import ../test/timed { Options, TooSlow, run }

const combined = Options { combining: true }

fn main() {
  for each in Edit.all { grows_with_its_line(each) }
  spaces_taken_out()
  rewrapped_prose()
}

// A # is the row's number.
fn line_of(row: Str, gap: Str, rows: Size) -> Text {
  "[{List.filled_by(rows, n => row.replace("#", "{n}")).join(gap)}]\n"
}

fn spaces_taken_out() {
  input = "4,000 rows of JSON without their spaces"
  line = line_of(`{"id": #, "name": "user#", "ok": true}`, ", ", 4_000)
  time = run(
    input,
    [change_of(line, line.replace(" ", ""))],
    combined,
    summary => summary.leftovers == [0],
  )
  if time >= 10s { fail TooSlow { input } }
}

// Each paragraph is there twice, so each of its lines shows a pattern.
fn rewrapped_prose() {
  var rng = random.new(7), changes = List<Change>()
  for _ in 0..222 {
    words = List.filled_by(60 + rng.below(80), _ => "w{rng.below(1 + rng.below(3_000))}")
    changes.append(List.filled(2, change_of(wrapped(words, 72), wrapped(words, 100))))
  }

  input = "444 paragraphs rewrapped"
  time = run(input, changes, combined, summary => summary.leftovers.is_empty())
  if time >= 30s { fail TooSlow { input } }
}

fn wrapped(words: [Text], width: Size) -> Text {
  var lines = List<Text>()
  for word in words {
    if lines.last() is some(last) and last.size + 1 + word.size <= width {
      lines[lines.size - 1].add(" {word}")
    } else {
      lines.push(word)
    }
  }

  lines.join("\n") + "\n"
}

table Edit | before: Str            | after: Str {
  tighten  | `{"id": #, "n": "u#"}` | `{"id":#,"n":"u#"}`
  rename   | "self.a#"              | "this.a#"
  extend   | "f(a#)"                | "f(a#, ctx)"
  swap     | "eq(a#, b.c#)"         | "eq(b.c#, a#)"
  unwrap   | "len(a#)"              | "a#.size()"
}

// Such a line is left over, or told in steps if two short ones show its edit. If the time grew with
// the square of its length, eight times the rows would take 64 times as long.
fn grows_with_its_line(chosen: Edit) {
  for short_lines in [0, 2] {
    input = "{chosen.name}, {(1 + short_lines).with_noun("line", "lines")}"
    shown = List.filled_by(short_lines, n => {
      change_of(chosen.before.replace("#", "{n}"), chosen.after.replace("#", "{n}"))
    })

    times = [500, 4_000].map(rows => {
      long = change_of(line_of(chosen.before, ";", rows), line_of(chosen.after, ";", rows))
      run("{input}, {rows} rows", [long] + copy shown, combined, summary => {
        summary.combined.size == shown.size / 2 and summary.leftovers.size == 1 - shown.size / 2
      })
    })

    if times[1] >= times[0] * 24 + 2s { fail TooSlow { input } }
  }
}
