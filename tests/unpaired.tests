// A change with an unpaired bracket, in a string or on one line of a long call, doesn't cost the
// other changes their checks.
import ./outcome { Told, told }

const appends: List<(Text, Text)> = [
  ("x = append(a, b)", "x = a.push(b)"),
  ("return append(c.d, 1)", "return c.d.push(1)"),
  ("z = append(e, g(h))", "z = e.push(g(h))"),
]

const odd_appends: List<(Text, Text)> = [
  ("y = append(buf, '(')", "y = buf.push('(')"),
  (`w = append(s, T{`, `w = s.push(T{`),
]

const calls: List<Text> = ["append(*p, q)", "append(p + r, q)", "append(p,", "append(p, q, r)"]
const forgotten: List<Text> = ["0: append(*p, q)", "1: append(p + r, q)", "2: append(p,…"]

test "forgotten calls are still missed, and one with another argument isn't" {
  expect told(appends + [odd_appends[each(0..2)]], calls, each(false, true))
    == Told { groups: [[0, 1, 2]], leftovers: [3], missed: forgotten }
}

test "several changes with unpaired brackets are grouped apart" {
  expect told(appends + odd_appends, calls, each(false, true))
    == Told { groups: [[0, 1, 2], [3, 4]], missed: forgotten + ["3: append(p, "] }
}

test "a bracket in a string doesn't let in a slip with an extra argument" {
  pairs: List<(Text, Text)> = [
    ("assertEqual(a, b);", "expect(a).toBe(b);"),
    ("assertEqual(c.d, 1);", "expect(c.d).toBe(1);"),
    ("assertEqual(g(e), h);", "expect(g(e)).toBe(h);"),
    (`assertEqual(p, q, "msg");`, `expect(p).toBe(q, "msg");`),
    (`assertEqual(face, ":(");`, `expect(face).toBe(":(");`),
  ]

  expect told(pairs, [], each(false, true)) == Told { groups: [[0, 1, 2]], leftovers: [3, 4] }
}
