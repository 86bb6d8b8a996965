// The argument rule: inside brackets, a hole beside the comma reaches the far edge of its argument.
import random
import samechange { condense }
import ../src/drawn { one_of }
import ./outcome { Blanks, Told, changes_of, few_of, tokens_of, told, told_combining }

const swaps: List<(Text, Text)> = [
  ("eq(1, a)", "eq(a, 1)"),
  ("eq(g(x, y), b.c)", "eq(b.c, g(x, y))"),
  ("eq(n, d + 2)", "eq(d + 2, n)"),
]

const longer_swaps: List<(Text, Text)> = [
  ("eq(e, h, msg)", "eq(h, e, msg)"),
  ("eq(i, j.k, why)", "eq(j.k, i, why)"),
]

const comprehensions: List<(Text, Text)> = [
  ("[1 for k, v in d]", "[1 for v, k in d]"),
  ("[x for a, b in e.f()]", "[x for b, a in e.f()]"),
]

const renames: List<(Text, Text)> = [("x = self.a", "x = this.a"), ("f(self)", "f(this)")]

fn pair(take before: Text, take after: Text) -> (Text, Text) { (before, after) }

test "a swap of half an argument is left over, and a forgotten swap is still missed" {
  slip = each(
    pair("eq(paid, total - fee)", "eq(total, paid - fee)"),
    pair("eq(want, rows[0])", "eq(rows, want[0])"),
  )

  expect told(swaps + [slip], ["eq(5, e)", "eq(6, f, msg)"], each(false, true))
    == Told { groups: [[0, 1, 2]], leftovers: [3], missed: ["0: eq(5, e)"] }
}

test "calls with further arguments share the pattern, and the slip among them doesn't" {
  pairs = swaps + longer_swaps + [pair("eq(p, q.r)", "eq(q, p.r)")]
  expect told(pairs, [], each(false, true)) == Told { groups: [[0, 1, 2, 3, 4]], leftovers: [5] }
}

test "the hole ahead of the comma reaches the start of its argument" {
  pairs: List<(Text, Text)> = [
    ("f(1, a, b)", "f(1, b, a)"),
    ("f(2, c, d)", "f(2, d, c)"),
    ("f(3, e, g)", "f(3, g, e)"),
    ("f(4, s.x, y)", "f(4, s.y, x)"),
  ]

  expect told(pairs, [], each(false, true)) == Told { groups: [[0, 1, 2]], leftovers: [3] }
}

test "a wrap of half an argument is left over" {
  pairs: List<(Text, Text)> = [
    ("f(a, b)", "f(a, str(b))"),
    ("f(c, d.e)", "f(c, str(d.e))"),
    ("f(g, h)", "f(g, str(h))"),
    ("f(i, j + 1)", "f(i, str(j) + 1)"),
  ]

  expect told(pairs, [], each(false, true))
    == Told { groups: [[0, 1, 2]], leftovers: [3], missed: ["change 3: f(i, str(j) + 1)"] }
}

test "a hole may stop at a token that its pattern writes out" {
  sizes: List<(Text, Text)> = [
    ("eq(3, a.size())", "has_size(3, a)"),
    ("eq(n, b.c.size())", "has_size(n, b.c)"),
  ]
  expect told(each(sizes, comprehensions), [], each(false, true)) == Told { groups: [[0, 1]] }
}

test "a slip doesn't split the changes that stop at one token, in brackets or outside them" {
  other = each(
    pair("f(n for i, j  in g)", "f(n for j, i  in g)"),
    pair("for i, j in g:", "for j, i in g:"),
  )

  slip = pair("[y for p, q.r in h]", "[y for q, p.r in h]")
  expect told([comprehensions[0], other, slip], [], each(false, true))
    == Told { groups: [[0, 1]], leftovers: [2] }
}

test "changes that stop at one token are grouped apart from those that don't" {
  slips = ["a", "b"].map(name => pair("eq({name}1, {name}2.{name})", "eq({name}2, {name}1.{name})"))
  expect told(swaps + slips, [], each(false, true)).groups == [[0, 1, 2], [3, 4]]
}

test "calls that go on to another line get a pattern of their own" {
  pairs = swaps + [pair("eq(p, q.r,\n", "eq(q.r, p,\n"), pair("eq(s, t,\n", "eq(t, s,\n")]
  expect told(pairs, [], each(false, true)).groups == [[0, 1, 2], [3, 4]]
  expect told(pairs[..4], [], each(false, true)) == Told { groups: [[0, 1, 2]], leftovers: [3] }
}

test "a swap of half an argument doesn't pass as a step" {
  mixtures: List<(Text, Text)> = [
    ("eq(m, self.t)", "eq(this.t, m)"),
    ("eq(z, self.u)", "eq(this, z.u)"),
  ]
  expect told_combining(swaps + longer_swaps + renames + mixtures)
    == Told { groups: [[0, 1, 2, 3, 4], [5, 6]], combined: [(7, 2)], leftovers: [8] }
}

test "a step keeps the rule for a comma that's only in its pattern as it's listed" {
  pairs: List<(Text, Text)> = [
    ("a, b", "a, str(b)"),
    ("c, d;", "c, str(d);"),
    ("f(self,\n g, h)", "f(this,\n g, str(h))"),
    ("f(self,\n g, h + 2)", "f(this,\n g, str(h) + 2)"),
  ]

  expect told_combining(renames + pairs)
    == Told { groups: [[0, 1], [2, 3]], combined: [(4, 2)], leftovers: [5] }
}

test "a step in brackets may stop at the token that its pattern's changes stop at" {
  loops: List<(Text, Text)> = [
    ("for k, v in d:", "for v, k in d:"),
    ("for a, b in e:", "for b, a in e:"),
  ]
  gap = each(" ", "\n")
  mixture = pair("g(n{gap}for i, j in(self))", "g(n{gap}for j, i in(this))")
  expect told_combining(renames + each(loops, comprehensions) + [mixture])
    == Told { groups: [[0, 1], [2, 3]], combined: [(4, 2)] }
}

test "a step of whole arguments needn't have the token that changes outside brackets stop at" {
  pairs: List<(Text, Text)> = [
    ("a, b = f()", "b, a = f()"),
    ("c, d = g", "d, c = g"),
    ("h(self, i)", "h(i, this)"),
  ]
  expect told_combining(renames + pairs) == Told { groups: [[0, 1], [2, 3]], combined: [(4, 2)] }
}

// A is the argument ahead of the comma, and B is the one behind it. A slip leaves behind what's at
// the @, which is the rest of its argument.
table Edit   | before: Str | after: Str {
  swap_start | "@A, B"     | "@B, A"
  swap_end   | "A, B@"     | "B, A@"
  wrap_start | "@A, B"     | "@str(A), B"
  wrap_end   | "A, B@"     | "A, str(B)@"
}

// # stands for a number that no other part has.
const arguments: List<Text> = ["v#", "#", "h#(x#, y#).z#", "a# + b#", "c#.d#"]
const starts: List<Text> = ["s#.", "s# - ", "not ", "k#=", "s#(t#) * "]
const ends: List<Text> = [".e#", " - e#", "[#]", "(e#, i#)", " if e# else 0"]

fn numbered(forms: [Text], edit rng: random.Rng) -> Text {
  one_of(forms, edit rng).replace("#", "{rng.next()}")
}

// Puts the edit at the @ of a line. It's a slip if it leaves a `rest` behind.
fn Edit.made(self, line: Str, forms: [Text], rest: Str, edit rng: random.Rng) -> (Text, Text) {
  (a, b) = (numbered(forms, edit rng), numbered(forms, edit rng))
  sides = [@before, @after].map(side => {
    line.replace("@", side.replace("@", rest).replace("A", a).replace("B", b))
  })

  (sides[0], sides[1])
}

fn Edit.rests(self) -> [Text] {
  if @before.starts_with("@") { starts } else { ends }
}

test "edits to whole arguments share a pattern that no edit to part of one uses" (seed: u32) {
  set_time_limit(120s)
  var rng = random.new(seed)
  chosen = one_of(Edit.all, edit rng)
  (forms, rests) = (few_of(arguments, edit rng), few_of(chosen.rests(), edit rng))
  lines = few_of<Text>(["eq(@)", "r# = eq(@);", "eq(@, m#)", "eq(@,\n"], edit rng)
  right = List.filled_by(2 + rng.below(4), at => Size(at))
  pairs = List.filled_by(right.size + 1 + rng.below(4), at => {
    rest = if right.has(at) { "" } else { numbered(rests, edit rng) }
    chosen.made(numbered(lines, edit rng), forms, rest, edit rng)
  })

  blanks = one_of(Blanks.all, edit rng)
  forgotten = right.map(at => tokens_of(pairs[at].0, blanks))
  summary = condense(changes_of(pairs, blanks), forgotten, combining: rng.below(2) == 0)

  // The calls that go on to another line may be grouped apart from the whole ones.
  for _, alike in right.group_by(at => pairs[at].0.ends_with("\n")) {
    expect alike.size == 1 or summary.missed.any(miss => {
      users = summary.changes_using(miss.group)
      miss.source == :unchanged(alike[0])
        and alike.all(at => users.has(at))
        and users.all(at => right.has(at))
    })
  }
}

test "a step's argument is judged in the whole change, wherever its lines break" (seed: u32) {
  set_time_limit(120s)
  var rng = random.new(seed)
  chosen = one_of([Edit.swap_start, Edit.swap_end], edit rng)
  shown = ["@", "g(@)", "h[0, @, 1]"].map(line => chosen.made(line, ["v#"], "", edit rng))

  [opening, gap] = List.filled_by(2, _ => one_of<Text>(["", "\n  "], edit rng)) else never
  line = "self.f({opening}{"w, ".repeat(one_of([0, 1, 31, 32], edit rng))}@{gap})"
  rest = gap + numbered(chosen.rests(), edit rng) + gap
  mixtures = ["", rest[..]].map(left => {
    (before, after) = chosen.made(line, arguments, left, edit rng)
    (before, after.replace("self", "this"))
  })

  summary = condense(changes_of(renames + shown + mixtures), combining: true)
  expect summary.combined.map(each => each.change) == [5] and summary.leftovers == [6]
}
