// The call rule: where most of a group's changes add tokens at calls of one name, they get a
// pattern with that name, and no other change is listed with them.
import random
import samechange { Change, Source, condense }
import ../src/drawn { Token, one_of, texts, up_to }
import ../src/model { call_name, most_called }
import ./outcome { Blanks, few_of, groups, missed_sources }

// An @ marks where the tokens are added.
fn adding(added: Str, lines: [Text]) -> List<(Text, Text)> {
  lines.map(line => (line.replace("@", ""), line.replace("@", added)))
}

test "an await of another method of the same object is left over" {
  pairs = adding("await ", [
    "x = @self.get(a)",
    "f(@self.get(b))",
    "return @self.get(c, 1)",
    "@self.get()",
    "y = @self.pay(d)",
  ])

  blanks = each(Blanks.all)
  lines: List<Text> = ["z = self.get(k)", "self.close()", "w = await self.get(m)", "self.n = 1"]
  expect groups(pairs, blanks) == [[0, 1, 2, 3]]
  expect missed_sources(pairs, lines, blanks) == [Source.unchanged(0)]
}

test "a method is named, though it's called on different objects" {
  pairs = adding("await ", [
    "x = @db.get(a)",
    "f(@self.c.get(b))",
    "return @s.get(c, 1)",
    "y = @s.pay(d)",
  ])

  blanks = each(Blanks.all)
  expect groups(pairs, blanks) == [[0, 1, 2]]
  expect missed_sources(pairs, ["z = q.get(k)", "q.close()", "w = await q.get(m)"], blanks)
    == [Source.unchanged(0)]
}

test "a word outside the brackets doesn't stand in for the name" {
  pairs = adding("await ", [
    "if (@ready(a)) go();",
    "if (@ready(b)) \{",
    "if (@ready(c, d)) return;",
    "if (@admin(u)) stop();",
  ])

  blanks = each(Blanks.all)
  lines: List<Text> = ["if (ready(r)) \{", "if (x) y();", "if (await ready(s)) \{"]
  expect groups(pairs, blanks) == [[0, 1, 2]]
  expect missed_sources(pairs, lines, blanks) == [Source.unchanged(0)]
}

test "a word among the arguments doesn't stand in for the name" {
  pairs = adding(", db", ["load(a.id@)", "x = load(b.id@)", "return load(c.id@)", "save(d.id@)"])
  blanks = each(Blanks.all)
  expect groups(pairs, blanks) == [[0, 1, 2]]
  expect missed_sources(pairs, ["load(e.id)", "print(e.id)"], blanks) == [Source.unchanged(0)]
}

test "a call with no object joins those that have one, and an await of another isn't its own" {
  pairs = adding("await ", ["x = @get(a)", "f(@db.get(b))", "@self.c.get(c)", "y = @pay(d).get(e)"])
  lines: List<Text> = ["await pay(a) + get(b)", "await q.get(k)", "await open(url).get(k)"]
  blanks = each(Blanks.all)
  expect groups(pairs, blanks) == [[0, 1, 2]]
  expect missed_sources(pairs, lines, blanks) == [Source.unchanged(0)]
}

test "the others are grouped apart, though they fill the same pattern" {
  pairs = adding("await ", ["f(@a)", "f(@b)", "f(@g(c))", "f(@h(d))", "f(@e)"])
  expect groups(pairs[..3]) == [[0, 1]]
  expect groups(pairs) == [[0, 1, 4], [2, 3]]
}

test "the rule holds among the changes that another shared word has set apart" {
  pairs = adding("await ", [
    "@self.get(a)", "x = @self.get(b)", "@self.get(c);", "@self.pay(d)", "@db.put(e)", "@q.pop(g)",
  ])

  expect groups(pairs) == [[0, 1, 2], [3, 4, 5]]
}

test "an edit that isn't about a call is still split by the one that most changes are in" {
  pairs = adding("()", ["print(a.size@)", "print(b.size@ + 1)", "n = c.size@"])
  expect groups(pairs) == [[0, 1]]
}

test "calls of one name are set apart where no pattern could name them all" {
  expect groups(adding("await ", ["@get(a)", "get(@b)"])).is_empty()
  expect groups(adding("await ", ["@get(a)", "get(@b)", "x = @get(c)"])) == [[0, 2]]
  expect groups(adding(", 0", ["f([a@])", "f(b@)", "x = f([c@])"])) == [[0, 2]]
}

test "edits inside a call's other brackets stay a group, though they don't all come first there" {
  pairs = adding("await ", ["all([@a])", "x = all([@b, c])", "all([@d])", "all([e, @g])", "f(@h)"])
  expect groups(pairs, each(Blanks.all)) == [[0, 1, 2, 3]]
}

// What's added, and where. N is the name, O is what it's called on, and A is an argument.
const edits: List<(Text, Text)> = [
  ("await ", "@ON(A)"),
  ("!", "@ON(A, 1)"),
  ("ctx.", "@ON(A).done()"),
  (", db", "ON(A@)"),
  (", log(db)", "ON(1, A@)"),
  ("db, ", "ON(@A)"),
  ("key=", "ON(@A)"),
  (", 0", "ON([A@])"),
]

// # is the change's number.
const objects: List<Text> = ["", "self.", "self.c#.", "db#.", "rows[f(#)]."]
const arguments: List<Text> = ["v#", "v#.id", "self.v#", "self.id"]
const surroundings: List<Text> = ["$", "x# = $;", "return $", "if ($) go#();", "log(#, $)"]

test "whatever they share, the edits to one call are a group, and only it is missed" (seed: u32) {
  var rng = random.new(seed)
  for (added, call) in edits {
    var names = List.filled<Text>(2 + rng.below(5), "get")
    if rng.below(4) > 0 { names.push("pay") }
    rng.shuffle(edit names)
    choices = [surroundings, objects, arguments].map(all => few_of(all, edit rng))

    var marked = List<Text>(), right = List<Size>(), unchanged = List<Text>()
    for at, name in names {
      [line, object, argument] = choices.map(few => one_of(few, edit rng)) else never
      unnamed = line.replace("$", call.replace("O", object).replace("A", argument))
      marked.push(unnamed.replace("N", name).replace("#", "{at}"))
      if name != "get" { continue }
      right.push(at)
      (forgotten, finished) = adding(added, marked[at..])[0]
      unchanged = [forgotten, finished, forgotten.replace("get", "put")]
    }

    (pairs, blanks) = (adding(added, marked), one_of(Blanks.all, edit rng))
    expect groups(pairs, blanks) == [right]
    expect missed_sources(pairs, unchanged, blanks) == [Source.unchanged(0)]
  }
}

const parts: List<List<Token>> = [
  [:a, :open],
  [:a, :open],
  [:b, :open],
  [:close],
  [:close],
  [:a],
  [:c, :dot],
  [:dot],
  [:comma],
  [:blank],
  [:open],
  [:open_square],
  [:close_curly],
]

test "in any group, a name that most of the calls have is written out, and all have it" (
  seed: u32,
) {
  var rng = random.new(seed)
  for _ in 0..10 {
    some_parts = List.filled_by(6, _ => one_of(parts, edit rng))
    added = texts(up_to(1, parts, edit rng).flat_map(part => part) + [one_of(Token.all, edit rng)])
    changes = List.filled_by(2 + rng.below(7), _ => {
      ends = List.filled_by(2, _ => up_to(3, some_parts, edit rng).flat_map(part => texts(part)))
      Change { before: ends[0] + ends[1], after: ends[0] + added + ends[1] }
    })

    for group in condense(changes).groups {
      members = group.occurrences.map(each => changes[each.change])
      name = most_called(members) else continue
      expect members.all(change => call_name(change) == name)
      expect group.pattern.text(" ").cut_text("→").0.contains("{name} (")
    }
  }
}
