// A change with an unpaired bracket, in a string or on one line of a long call, doesn't cost the
// other changes their checks.
import random
import samechange { Change, Source, Summary, condense }
import ../src/drawn { one_of }
import ../src/helpers { members }
import ../src/model { has_whole_pairs }
import ./families { Families }
import ./outcome { Blanks, Told, changes_of, few_of, tokens_of, told }

const appends: List<(Text, Text)> = [
  ("x = append(a, b)", "x = a.push(b)"),
  ("return append(c.d, 1)", "return c.d.push(1)"),
  ("z = append(e, g(h))", "z = e.push(g(h))"),
]

const odd_appends: List<(Text, Text)> = [
  ("y = append(buf, '(')", "y = buf.push('(')"),
  (`w = append(s, T{`, `w = s.push(T{`),
]

const calls: List<Text> = ["append(*p, q)", "append(p + r, q)", "append(p,", "append(p, q, r)"]
const forgotten: List<Text> = ["0: append(*p, q)", "1: append(p + r, q)", "2: append(p,…"]

test "forgotten calls are still missed, and one with another argument isn't" {
  expect told(appends + [odd_appends[each(0..2)]], calls, each(false, true))
    == Told { groups: [[0, 1, 2]], leftovers: [3], missed: forgotten }
}

test "several changes with unpaired brackets are grouped apart" {
  expect told(appends + odd_appends, calls, each(false, true))
    == Told { groups: [[0, 1, 2], [3, 4]], missed: forgotten + ["3: append(p, "] }
}

test "a bracket in a string doesn't let in a slip with an extra argument" {
  pairs: List<(Text, Text)> = [
    ("assertEqual(a, b);", "expect(a).toBe(b);"),
    ("assertEqual(c.d, 1);", "expect(c.d).toBe(1);"),
    ("assertEqual(g(e), h);", "expect(g(e)).toBe(h);"),
    (`assertEqual(p, q, "msg");`, `expect(p).toBe(q, "msg");`),
    (`assertEqual(face, ":(");`, `expect(face).toBe(":(");`),
  ]

  expect told(pairs, [], each(false, true)) == Told { groups: [[0, 1, 2]], leftovers: [3, 4] }
}

// A and B are arguments, and # is the change's number.
table Edit | before: Str    | after: Str        | slip_before: Str   | slip_after: Str {
  method   | "append(A, B)" | "A.push(B)"       | "append(A, B, x#)" | "A.push(B, x#)"
  swap     | "eq(A, B)"     | "eq(B, A)"        | "eq(A, B - x#)"    | "eq(B, A - x#)"
  insert   | "f(A, B)"      | "f(A, ctx, B)"    | "g(A, B)"          | "g(A, ctx, B)"
  extend   | "f(A, B)"      | "f(A, B, ctx)"    | "g(A, B)"          | "g(A, B, ctx)"
  wait     | "get(A, B)"    | "await get(A, B)" | "pay(A, B)"        | "await pay(A, B)"
  unwrap   | "get(A, B)"    | "get(A, B)?"      | "pay(A, B)"        | "pay(A, B)?"
  convert  | "get(A, B)"    | "str(get(A, B))"  | "pay(A, B)"        | "str(pay(A, B))"
  rename   | "old(A, B)"    | "new(A, B)"       | "old(A, B)"        | "new(B)"
  replace  | "old(A, B)"    | "new(A, B, ctx)"  | "old(A, B)"        | "new(A, B)"
}

const surroundings: List<Text> = ["@", "x# = @", "return @;", `if @ {`, `} else if (@) {`, "log(@)"]
const arguments: List<Text> = ["v#", "self.v#", "h#(v#)", `"s#"`]
const strings: List<Text> = ["'('", "')'", `"["`, `":("`, `"1) s#"`, `'}'`, `"f#("`]

data Drawer { rng: random.Rng, lines: List<Text>, forms: List<Text>, drawn: Int = 0 }

// Any A or B that's still in the sides gets an ordinary argument.
fn Drawer.change(edit self, before: Str, after: Str) -> (Text, Text) {
  @drawn += 1
  line = one_of(@lines, edit @rng)
  (a, b) = (one_of(@forms, edit @rng), one_of(@forms, edit @rng).replace("#", "#b"))
  sides = [before, after].map(side => {
    line.replace("@", side).replace("A", a).replace("B", b).replace("#", "{@drawn}")
  })

  (sides[0], sides[1])
}

// Returns a right change with a bracket in a string, or the first or last line of a long call.
fn Drawer.unpaired(edit self, chosen: Edit) -> (Text, Text) {
  slot = one_of(["A", "B"], edit @rng)
  (string, kind) = (one_of(strings, edit @rng), @rng.below(4))
  sides = [chosen.before, chosen.after].map(side => match kind {
    0 => side.replace(slot, `T{§`)
    1 => side.replace(slot, "¶}")
    else => side.replace(slot, string)
  })

  (before, after) = @change(sides[0], sides[1])
  (line_of(before), line_of(after))
}

// Drops what's behind a § or ahead of a ¶.
fn line_of(text: Str) -> Text { text.cut_text("¶").1 else text.cut_text("§").0 }

fn missed_lines(summary: Summary) -> Set<Source> {
  Set.of(summary.missed.map(miss => miss.source).filter(source => source is :unchanged(_)))
}

test "unpaired brackets cost no forgotten call its report, and one lets nothing in" (seed: u32) {
  set_time_limit(120s)
  var rng = random.new(seed)
  (chosen, blanks) = (one_of(Edit.all, edit rng), one_of(Blanks.all, edit rng))
  (right, odd, combining) = (2 + rng.below(3), one_of([1, 1, 2, 5], edit rng), rng.below(2) == 0)
  (lines, forms) = (few_of(surroundings, edit rng), few_of(arguments, edit rng))
  var drawer = Drawer { rng, lines, forms }
  pairs = List.filled_by(right, _ => drawer.change(chosen.before, chosen.after))
    + [drawer.change(chosen.slip_before, chosen.slip_after)]
  added = List.filled_by(odd, _ => drawer.unpaired(chosen))

  // The first call has an argument too many, for an edit that counts them.
  unedited = ["A, B, q", "A, B", "*p, q", "p + r, q", "p,§"].map(passed => {
    line_of(drawer.change(chosen.before.replace("A, B", passed), "").0)
  })

  unchanged = unedited.map(line => tokens_of(line, blanks))
  without = condense(changes_of(pairs, blanks), unchanged, combining: combining)
  summary = condense(changes_of(pairs + added, blanks), unchanged, combining: combining)
  if odd == 1 and without.leftovers.has(right) { expect summary.leftovers.has(right) }

  (was, now) = (missed_lines(without), missed_lines(summary))
  for at in 0..unedited.size {
    line = Source.unchanged(at)
    if at == 0 and chosen is :method | :swap | :insert {
      expect odd > 1 or was.has(line) or not now.has(line)
    } else {
      expect now.has(line) or not was.has(line)
    }
  }
}

test "changes in a bracket that's left open don't split or reorder any others" (drawn: Families) {
  paired = drawn.changes()
    .filter(change => has_whole_pairs(change.before) and has_whole_pairs(change.after))
  open = paired.map(change => Change { before: ["("] + change.before, after: ["("] + change.after })
  now = members(condense(paired + open))
  for number, was in members(condense(paired)) { expect was.all(at => now[number].has(at)) }
}

test "the first line of a long call joins a pattern whose edit has no bracket" {
  lines: List<Text> = ["old(self.a)", "old(self.b)", "old(self.c,"]
  expect told(lines.map(line => (line, line.replace("old", "new"))), ["old(d)"], each(false, true))
    == Told { groups: [[0, 1, 2]], missed: ["0: old("] }
}

test "an unpaired bracket that isn't the call's own leaves its change in the group" {
  lines: List<Text> = [`if append(i, j) {`, "log(append(k, m),", "append(n, o))"]
  pairs = lines.map(line => (line, line.replace("append(", "").replace(", ", ".push(")))
  expect told(appends[..each(1, 3)] + [pairs[each(0..3)]], calls, each(false, true))
    is Told { groups: [_], leftovers: [], .. }
}

test "calls inside a long one keep their checks too" {
  pairs = ["a", "b"].map(name => ("log(append({name}, {name}1),", "log({name}.push({name}1),"))
  expect told(pairs + [odd_appends[each(0..2)]], ["log(append(*p, q),"], each(false, true))
    == Told { groups: [[0, 1]], leftovers: [2], missed: ["0: log(append(*p, q)"] }
}
