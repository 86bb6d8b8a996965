// A pattern that only adds or moves tokens gets the name that most of its changes share there.
import random
import samechange { Source }
import ../src/drawn { one_of }
import ./outcome { Blanks, few_of, groups, missed_sources }

test "a call is named, though every change has it between brackets" {
  pairs: List<(Text, Text)> = [
    ("if (is_ready(a)) go();", "if (await is_ready(a)) go();"),
    ("while (is_ready(b, c)) wait();", "while (await is_ready(b, c)) wait();"),
    ("check(is_ready(d));", "check(await is_ready(d));"),
    ("log(other(e));", "log(await other(e));"),
  ]

  blanks = each(Blanks.all)
  expect groups(pairs, blanks) == [[0, 1, 2]]
  expect missed_sources(pairs, ["f(is_ready(q));", "if (x > 1) go();"], blanks)
    == [Source.unchanged(0)]
}

test "a blank that most changes share doesn't cost them their name" {
  expect groups([
    ("x = get(a)", "x = str(get(a))"),
    ("return get(b)", "return str(get(b))"),
    ("get(c) + 1", "str(get(c)) + 1"),
    ("y = put(d)", "y = str(put(d))"),
  ]) == [[0, 1, 2]]
}

test "the name beside the edit is found, though there's a word outside the brackets too" {
  pairs: List<(Text, Text)> = [
    ("if (is_ready(a)) go();", "if (await is_ready(a)) go();"),
    ("  if (is_ready(b)) stop();", "  if (await is_ready(b)) stop();"),
  ]

  expect missed_sources(pairs, ["if (is_ready(q)) go();", "if (x > 1) go();"], :kept)
    == [Source.unchanged(0)]
}

test "what a call's arguments share away from the edit isn't its name" {
  (before, after) = each(("(self.#)", "(self.#, ctx)"), ("(self.#)", "(ctx, self.#)"))
  pairs = ["f", "g", "h"].map(name => {
    (name + before.replace("#", name), name + after.replace("#", name))
  })

  expect groups(pairs + [("k(a)", "k" + after.replace("self.#", "a"))]) == [[0, 1, 2, 3]]
}

// N is the name, and # is the change's number.
const edits: List<(Text, Text)> = [
  ("N(v#)", "await N(v#)"),
  ("N.v#", "ctx.N.v#"),
  ("N v#", "const N v#"),
  ("v#.N", "v#.N()"),
  ("N(v#)", "N(v#)?"),
  ("N(v#)", "N(v#, ctx)"),
  ("N(v#)", "N(ctx, v#)"),
  ("N(v#, w#)", "N(v#, ctx, w#)"),
  ("N(v#, w#)", "N(w#, v#)"),
  ("N(v#)", "N(&v#)"),
  ("N(v#)", "str(N(v#))"),
]

// @ is where the edit is made. No two lines have a word in common.
const lines: List<Text> = [
  "@", "x# = @;", "@ + #", "f#(@)", "k# (@) go#();", "g#(#, @)", "h#(@, #)", "r#[f#(@)]",
]

fn written(line: Str, edited: Str, name: Str, number: Size) -> Text {
  line.replace("@", edited).replace("N", name).replace("#", "{number}")
}

test "whatever surrounds them, the edits to one name are a group, and only it is missed" (
  seed: u32,
) {
  var rng = random.new(seed)
  for (before, after) in edits {
    var names = List.filled<Text>(2 + rng.below(5), "get")
    if rng.below(3) > 0 { names.push("other") }
    rng.shuffle(edit names)
    some_lines = few_of(lines, edit rng)

    var pairs = List<(Text, Text)>(), right = List<Size>(), unchanged = List<Text>()
    for at, name in names {
      line = one_of(some_lines, edit rng)
      pairs.push((written(line, before, name, at), written(line, after, name, at)))
      if name != "get" { continue }
      right.push(at)
      unchanged = [written(line, before, "get", 99), written(line, before, "put", at)]
    }

    blanks = one_of(Blanks.all, edit rng)
    expect groups(pairs, blanks) == [right]
    expect missed_sources(pairs, unchanged, blanks) == [Source.unchanged(0)]
  }
}
