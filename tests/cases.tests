// Small reviews with their whole answers, one for each of several rules.
import samechange { Change, Source, condense }
import ../src/helpers { members }
import ./outcome { Told, changes_of, patterns, tokens_of, told }

test "the keyword rule applies to a sign, at the price of the other statements" {
  lines: List<Text> = ["if a == 1:", "if b.c == 2:", "x = d == 3", "return h == 6"]
  pairs = lines.map(line => (line, line.replace("==", "===")))
  unchanged: List<Text> = ["while e == 4:", "if g == 5:"]
  combining = each(false, true)
  expect told(pairs[..3], unchanged, combining)
    == Told { groups: [[0, 1]], leftovers: [2], missed: ["1: if g =="] }
  expect patterns(pairs[..3], combining) == ["if «0» == «1» → if «0» === «1»"]
  expect told(pairs, unchanged, combining)
    == Told { groups: [[0, 1, 2, 3]], missed: ["0: ==", "1: =="] }
}

test "each keyword has its own group and its own missed places, unless it's too rare" {
  pairs: List<(Text, Text)> = [
    ("except A, e:", "except A as e:"),
    ("except b.B, k:", "except b.B as k:"),
    ("except C, why:", "except C as why:"),
    ("for i, x in y:", "for i as x in y:"),
    ("for j, z in w:", "for j as z in w:"),
  ]

  lines: List<Text> = ["except D, q:", "for m, n in v:"]
  combining = each(false, true)
  summary =
    condense(changes_of(pairs), lines.map(line => tokens_of(line, :kept)), combining: combining)
  expect told(pairs, lines, combining) is Told { groups, combined: [], leftovers: [], .. }
    and groups == [[0, 1, 2], [3, 4]]
  expect summary.missed.map(miss => (miss.source, summary.changes_using(miss.group)))
    == [(Source.unchanged(0), [0, 1, 2]), (Source.unchanged(1), [3, 4])]
  expect told(pairs, lines, combining, least: 3)
    == Told { groups: [[0, 1, 2]], leftovers: [3, 4], missed: ["0: except D,"] }
}

test "a word that most changes share comes ahead of their keyword" {
  pairs: List<(Text, Text)> = [
    ("except A, e:", "except A as e:"),
    ("except b.B, e:", "except b.B as e:"),
    ("except C, k:", "except C as k:"),
  ]

  combining = each(false, true)
  expect told(pairs, ["except D, e:", "except F, q:"], combining)
    == Told { groups: [[0, 1]], leftovers: [2], missed: ["0: , e:"] }
  expect patterns(pairs, combining) == ["«0», e: → «0» as e:"]
}

// Drops blanks, and keeps a quoted string as one token.
fn lexed(line: Str) -> List<Text> {
  var tokens = List<Text>()
  for nth, part in line.split('\'').list() {
    if nth % 2 == 1 { tokens.push("'{part}'") } else { tokens.append(tokens_of(part, :dropped)) }
  }

  tokens
}

test "a bracket in a string is no bracket to a lexer that knows strings" {
  changes = [
    ("x = append(a, b)", "x = a.push(b)"),
    ("return append(c.d, 1)", "return c.d.push(1)"),
    ("y = append(buf, '(')", "y = buf.push('(')"),
  ].map(((before, after)) => Change { before: lexed(before), after: lexed(after) })

  unchanged = ["append(p, ')')", "append(p, q, r)", "log('append(p, q)')"].map(lexed)
  summary = condense(changes, unchanged, combining: each(false, true))
  expect members(summary) == [[0, 1, 2]]
  expect summary.missed.map(miss => miss.source) == [Source.unchanged(0)]
}

test "lines that end in a carriage return are combined" {
  pairs: List<(Text, Text)> = [
    ("x = old(a)\r\ny = self.b\r\n", "x = new(a)\r\ny = this.b\r\n"),
    ("f(self)\r\nreturn old(c, d)\r\n", "f(this)\r\nreturn new(c, d)\r\n"),
    ("z = old(e)\r\ng(self, 1)\r\n", "z = new(e)\r\ng(self, 1)\r\n"),
  ]

  expect told(pairs, ["w = self\r\n"], combining: true)
    == Told { groups: [[], [2]], combined: [(0, 2), (1, 2)], missed: ["0: self", "change 2: self"] }

  expect patterns(pairs, combining: true)[0] == "«0» old(«1»)\r\n«2» → «0» new(«1»)\r\n«2»"
  expect told(pairs, ["w = self\r\n"], combining: false)
    == Told { groups: [], leftovers: [0, 1, 2] }
}

test "a swap of the wrong two columns is left over in a call, but not in a bare row" {
  rows: List<(Text, Text)> = [
    ("a,b,c", "a,c,b"),
    ("d,e,f", "d,f,e"),
    ("j,k,l", "j,l,k"),
    ("g,h,i", "h,g,i"),
  ]
  calls: List<(Text, Text)> = [
    ("f(a, b, c)", "f(a, c, b)"),
    ("f(d, e, g)", "f(d, g, e)"),
    ("f(h, i, j)", "f(h, j, i)"),
    ("f(k, l, m)", "f(l, k, m)"),
  ]

  combining = each(false, true)
  expect told(calls, [], combining) == Told { groups: [[0, 1, 2]], leftovers: [3] }
  expect told(rows, [], combining) == Told { groups: [[0, 1, 2, 3]] }
}

test "a wrap around more than the place isn't the place's" {
  pairs: List<(Text, Text)> = [
    ("x = get(a)", "x = str(get(a))"),
    ("f(get(b))", "f(str(get(b)))"),
    ("return get(c)", "return str(get(c))"),
  ]

  expect told(pairs, ["str(get(d))", "str(get(e) + 1)"], each(false, true))
    == Told { groups: [[0, 1, 2]], missed: ["1: get(e)"] }
}

test "changes that change nothing are left over" {
  expect told([("", ""), ("", ""), ("a", "a")], ["f(a)", ""], each(false, true))
    == Told { groups: [], leftovers: [0, 1, 2] }
}
