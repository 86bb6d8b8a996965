// The call rule: where most of a group's changes add tokens at calls of one name, they get a
// pattern with that name, and no other change is listed with them.
import samechange { Source }
import ./outcome { Blanks, groups, missed_sources }

// An @ marks where the tokens are added.
fn adding(added: Str, lines: [Text]) -> List<(Text, Text)> {
  lines.map(line => (line.replace("@", ""), line.replace("@", added)))
}

test "an await of another method of the same object is left over" {
  pairs = adding("await ", [
    "x = @self.get(a)",
    "f(@self.get(b))",
    "return @self.get(c, 1)",
    "@self.get()",
    "y = @self.pay(d)",
  ])

  blanks = each(Blanks.all)
  lines: List<Text> = ["z = self.get(k)", "self.close()", "w = await self.get(m)", "self.n = 1"]
  expect groups(pairs, blanks) == [[0, 1, 2, 3]]
  expect missed_sources(pairs, lines, blanks) == [Source.unchanged(0)]
}

test "a method is named, though it's called on different objects" {
  pairs = adding("await ", [
    "x = @db.get(a)",
    "f(@self.c.get(b))",
    "return @s.get(c, 1)",
    "y = @s.pay(d)",
  ])

  blanks = each(Blanks.all)
  expect groups(pairs, blanks) == [[0, 1, 2]]
  expect missed_sources(pairs, ["z = q.get(k)", "q.close()", "w = await q.get(m)"], blanks)
    == [Source.unchanged(0)]
}

test "a word outside the brackets doesn't stand in for the name" {
  pairs = adding("await ", [
    "if (@ready(a)) go();",
    "if (@ready(b)) \{",
    "if (@ready(c, d)) return;",
    "if (@admin(u)) stop();",
  ])

  blanks = each(Blanks.all)
  lines: List<Text> = ["if (ready(r)) \{", "if (x) y();", "if (await ready(s)) \{"]
  expect groups(pairs, blanks) == [[0, 1, 2]]
  expect missed_sources(pairs, lines, blanks) == [Source.unchanged(0)]
}

test "a word among the arguments doesn't stand in for the name" {
  pairs = adding(", db", ["load(a.id@)", "x = load(b.id@)", "return load(c.id@)", "save(d.id@)"])
  blanks = each(Blanks.all)
  expect groups(pairs, blanks) == [[0, 1, 2]]
  expect missed_sources(pairs, ["load(e.id)", "print(e.id)"], blanks) == [Source.unchanged(0)]
}
