// A place that has an edit isn't missed by a pattern that only makes that edit twice or more.
import samechange { Source }
import ./outcome { Blanks, groups, missed_sources }

test "lines with two awaits don't make those with one look missed" {
  pairs: List<(Text, Text)> = [
    ("x = get(a)", "x = await get(a)"),
    ("f(get(b))", "f(await get(b))"),
    ("return get(c)", "return await get(c)"),
    ("y = get(get(d))", "y = await get(await get(d))"),
    ("g(get(get(e), 1))", "g(await get(await get(e), 1))"),
  ]

  blanks = each(Blanks.all)
  expect groups(pairs, blanks) == [[0, 1, 2], [3, 4]]
  expect missed_sources(pairs, ["z = get(k)", "w = await get(m)"], blanks) == [Source.unchanged(0)]
}
