// The argument rule: two holes with only a comma and blanks between them hold one argument each.
import random
import samechange { Source }
import ../src/drawn { one_of }
import ./outcome { Blanks, few_of, groups, missed_sources }

test "an assertion that compares the wrong arguments is left over" {
  pairs: List<(Text, Text)> = [
    ("self.assertEqual(total, 5)", "assert total == 5"),
    ("self.assertEqual(f(a, b), c)", "assert f(a, b) == c"),
    ("self.assertEqual(paid, 9, msg)", "assert paid, 9 == msg"),
  ]

  expect groups(pairs, each(Blanks.all)) == [[0, 1]]
}

test "a call with three arguments neither joins a swap of two, nor is missed by it" {
  pairs: List<(Text, Text)> = [
    ("eq(1, a)", "eq(a, 1)"),
    ("eq(g(x, y), b)", "eq(b, g(x, y))"),
    ("eq(msg, 3, c)", "eq(c, msg, 3)"),
    ("eq(msg, 4, d)", "eq(4, d, msg)"),
  ]

  blanks = each(Blanks.all)
  expect groups(pairs, blanks) == [[0, 1]]
  expect missed_sources(pairs, ["eq(5, e)", "eq(msg, 6, f)"], blanks) == [Source.unchanged(0)]
}

test "calls with more arguments, changed alike, get a pattern of their own" {
  pairs: List<(Text, Text)> = [
    ("f(a, b)", "f(a, ctx, b)"),
    ("f(c, d)", "f(c, ctx, d)"),
    ("f(e, g, h)", "f(e, ctx, g, h)"),
    ("f(i, j, k)", "f(i, ctx, j, k)"),
    ("f(l, m, n)", "f(l, m, ctx, n)"),
  ]

  blanks = each(Blanks.all)
  expect groups(pairs, blanks) == [[0, 1], [2, 3]]
  expect missed_sources(pairs, ["f(x, ctx, y)", "f(x, y, z)"], blanks) == [Source.unchanged(1)]
}

test "a hole that's alone between brackets holds all the arguments" {
  expect groups([("f(a)", "f(a, ctx)"), ("f(b, c, d)", "f(b, c, d, ctx)")]) == [[0, 1]]
}

test "a botched call doesn't split those that move the same argument past any number of others" {
  expect groups([
    ("f(a, ctx)", "f(ctx, a)"),
    ("f(b, c, ctx)", "f(ctx, b, c)"),
    ("f(d, e, ctx)", "f(e, ctx, d)"),
    ("f(g, h, ctx)", "f(ctx, g, h)"),
    ("f(i, ctx)", "f(ctx, i)"),
  ]) == [[0, 1, 3, 4]]
}

test "an operand may be the last of a call's arguments" {
  expect groups([("eq(3, a.size())", "has_size(3, a)"), ("eq(n, b.c.size())", "has_size(n, b.c)")])
    == [[0, 1]]
}

test "a botched call doesn't give its name a majority" {
  expect groups([
    ("f(a, b)", "f(a, ctx, b)"),
    ("f(c, d)", "f(c, ctx, d)"),
    ("g(e, h)", "g(e, ctx, h)"),
    ("g(i, j)", "g(i, ctx, j)"),
    ("f(l, m, n)", "f(l, m, ctx, n)"),
  ]) == [[0, 1, 2, 3]]
}

// A call is `f(A, B)`, and each of these treats the two sides of that comma differently.
const rewrites: List<Text> = [
  "assert A == B", "g(B, A)", "that(B).is(A)", "f(A, ctx, B)", "f(A, key=B)",
]

// # stands for a number that no other argument has.
const arguments: List<Text> = ["v#", "#", "h#(x, y#).z#", "a# + b#"]

// How many arguments a call has, and how many of them come ahead of the comma that's edited.
const cuts: List<(Int, Int)> = [(2, 1), (2, 1), (3, 1), (3, 2), (4, 1), (4, 2)]

// By the call rule, `f(a, key=h(b))` is an edit to `h`, and is set apart if most are edits to `f`.
fn by_call(members: [Size], pairs: [(Text, Text)]) -> List<List<Size>> {
  others = members.filter(at => pairs[at].1.contains("key=h"))
  at_f = members.filter(at => not others.has(at))
  parts = if at_f.size > others.size { [at_f, others][..] } else { [copy members][..] }
  parts.filter(part => part.size >= 2)
}

test "calls are grouped just if they have as many arguments, and are cut alike" (seed: u32) {
  var rng = random.new(seed)
  for rewrite in rewrites {
    forms = few_of(arguments, edit rng)
    line = one_of(["@", "  @;", "r# = @"], edit rng)
    var pairs = List<(Text, Text)>(), by_cut = Map<(Int, Int), List<Size>>()
    for at in 0..2 + rng.below(8) {
      (count, cut) = one_of(cuts, edit rng)
      passed = List.filled_by(count, n => one_of(forms, edit rng).replace("#", "{at}{n}"))
      sides = ["f(A, B)", rewrite[..]].map(side => {
        call = side.replace("A", passed[..cut].join(", ")).replace("B", passed[cut..].join(", "))
        line.replace("#", "{at}").replace("@", call)
      })

      pairs.push((sides[0], sides[1]))
      by_cut.get_or_insert((count, cut), []).push(at)
    }

    by_cut.retain((_, members) => members.size >= 2)
    blanks = one_of(Blanks.all, edit rng)
    expected = by_cut.values().flat_map(members => by_call(members, pairs))
    expect groups(pairs, blanks) == expected.sorted()

    count = 1 + rng.below(5)
    forgotten = "f({List.filled_by(count, n => "u{n}[0, 1]").join(", ")})"
    is_missed = by_cut.any((cut, _) => cut.0 == count)
    expect missed_sources(pairs, [forgotten], blanks)
      == List.filled(Int(is_missed), Source.unchanged(0))
  }
}
