// The examples that README.md and NOTES.md give for the limits.
import samechange { Source }
import ./outcome { groups, missed, missed_sources, told, told_combining }

test "the argument rule doesn't reach an argument that's written out" {
  expect groups([
    ("assertEqual(total, 5)", "assert total == 5"),
    ("assertEqual(f(a), 5)", "assert f(a) == 5"),
    ("assertEqual(paid, 9, 5)", "assert paid, 9 == 5"),
  ]) == [[0, 1, 2]]
}

test "the argument rule doesn't look for an edge outside brackets" {
  lead = each("return ", "  ")
  expect groups([
    ("{lead}a, b", "{lead}b, a"),
    ("{lead}c, d", "{lead}d, c"),
    ("{lead}h, i.j", "{lead}i, h.j"),
  ]) == [[0, 1, 2]]
}

test "the argument rule doesn't reach a call's only argument" {
  expect groups([("f(a)", "f(a, ctx)"), ("f(d)", "f(d, ctx)"), ("f(b.c)", "f(b, ctx.c)")])
    == [[0, 1, 2]]
}

test "the argument rule needs its comma in the pattern" {
  expect groups([
    ("f(a, b)", "f(a, str(b))"),
    ("f(c, d)", "f(c, str(d))"),
    ("f(i, 1 + j)", "f(i, 1 + str(j))"),
  ]) == [[0, 1, 2]]
}

test "a missed place needn't reach the edge of its argument" {
  pairs: List<(Text, Text)> = [("max(a, a)", "max(a)"), ("max(b, b, c);", "max(b, c);")]
  expect missed_sources(pairs, ["max(n, n + 1)"], :kept) == [Source.unchanged(0)]
}

test "the operand rule doesn't reach beyond a dot" {
  expect groups([
    ("a = a + 1", "a += 1"),
    ("if x: b = b + 2", "if x: b += 2"),
    ("self.n = n + 1", "self.n += 1"),
  ]) == [[0, 1, 2]]
}

test "a pattern writes out what all its changes share, so it can be narrow" {
  pairs: List<(Text, Text)> = [("load(a.id)", "load(a.id, db)"), ("load(b.id)", "load(b.id, db)")]
  expect missed_sources(pairs, ["load(c.id)", "load(n)"], :kept) == [Source.unchanged(0)]
}

test "a pattern has at most three repeated holes" {
  count = each(3, 4)
  pairs = ["a", "b"].map(name => {
    passed = List.filled_by(count, nth => "{name}{nth}")
    ("P({passed.join(", ")})", "P({passed.map(each => "{each}={each}").join(", ")})")
  })

  expect groups(pairs).size == Int(count == 3)
}

test "two changes that each add a lone quote show that pattern" {
  edited = [`echo "$a"`, `rm "$b";`, `cat "$d`, `wc "$z`]
  expect told_combining(edited.map(after => (after.replace(`"`, ""), "{after}"))).groups == [[2, 3]]
}

test "half an edit hides if a call's lines are separate changes" {
  expect told(
    [
      ("old(a,\n", "new(a,\n"),
      ("  b)\n", "  b, ctx)\n"),
      ("x = old(c,\n", "x = new(c,\n"),
      ("  d)\n", "  d, ctx)\n"),
      ("old(e)\n", "new(e)\n"),
    ],
    [],
    each(false, true),
  ).groups == [[0, 2, 4], [1, 3]]
}

test "a chance word can be taken for a keyword" {
  lines: List<Text> = ["return p->a", "return q->b", "x = r->c"]
  pairs = lines.map(line => (line, line.replace("->", ".")))
  expect groups(pairs) == [[0, 1]]
  expect missed_sources(pairs, ["return s->d", "y = s->d"], :kept) == [Source.unchanged(0)]
}

test "the argument rule only knows commas with holes right beside them" {
  gap = each(" ", "|", `","`)
  rows = [("a,b,c", "b,c,a"), ("d,e,f", "e,f,d"), ("g,h,i", "h,g,i")]
  quote = if gap.has('"') { `"` } else { "" }
  pairs = rows.map(((before, after)) => {
    ("{quote}{before.replace(",", gap)}{quote}", "{quote}{after.replace(",", gap)}{quote}")
  })

  expect groups(pairs) == [[0, 1, 2]]
}

test "a name that's moved can go into a hole" {
  expect groups([("a.next()", "next(a)"), ("b.next()", "next(b)"), ("s.close()", "close(s)")])
    == [[0, 1, 2]]
}

test "nothing knows how operators bind" {
  expect groups([("try!(f(x))", "f(x)?"), ("try!(g(y))", "g(y)?"), ("try!(a + b)", "a + b?")])
    == [[0, 1, 2]]
}

test "a pattern with no word has few forgotten places reported" {
  pairs: List<(Text, Text)> = [(`"./a"`, `"./a.js"`), (`"./b"`, `"./b.js"`)]
  expect missed_sources(pairs, [`"./c"`, `"./a"`], :kept) == [Source.unchanged(1)]
}

test "what isn't ASCII is joined to the word beside it" {
  pairs: List<(Text, Text)> = [("a colour", "a color"), ("colour b", "color b")]
  expect missed(pairs, ["“colour”", "the colour"]) == ["1: colour"]
}

test "a comma in a string counts as an argument's edge" {
  pairs: List<(Text, Text)> = [("eq(a, 1)", "eq(1, a)"), ("eq(b, 2)", "eq(2, b)")]
  expect missed(pairs, [`eq(z, "hello, world")`, `eq(z, "hello")`]) == [`1: eq(z, "hello")`]
}
