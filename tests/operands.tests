// The operand rule: what a pattern moves, wraps or unwraps ahead of a dot is the whole operand.
import random
import samechange { Source, condense, tokenize }
import ../src/drawn { one_of }
import ./outcome { Blanks, changes_of, few_of, groups, missed_sources }

const right_edits: List<(Text, Text)> = [
  ("n = items.size();", "n = len(items);"),
  ("if (rows[0].size() > 1) stop();", "if (len(rows[0]) > 1) stop();"),
  ("k = 1 + self.q.size();", "k = 1 + len(self.q);"),
]

test "wrapping more or less than the operand is left over" {
  var pairs = right_edits
  pairs.push(("t = base + items.size();", "t = len(base + items);"))
  pairs.push(("k = self.q.size();", "k = self.len(q);"))
  expect groups(pairs, each(Blanks.all)) == [[0, 1, 2]]
}

test "unwrapping what isn't one operand is left over" {
  var pairs = right_edits.map(((before, after)) => (after, before))
  pairs.push(("t = len(a + b);", "t = a + b.size();"))
  expect groups(pairs, each(Blanks.all)) == [[0, 1, 2]]
}

test "a forgotten call is missed though it doesn't hold one operand" {
  pairs: List<(Text, Text)> = [
    ("n = len(a);", "n = a.size();"),
    ("if (len(b.c) > 1) stop();", "if (b.c.size() > 1) stop();"),
    ("f(len(d[0]))", "f(d[0].size())"),
    ("t = len(a + b);", "t = a + b.size();"),
  ]

  lines = ["x = len(a + b);", "y = len(p->items);", "z = len(q);", "w = r.size();"]
  summary = condense(changes_of(pairs), lines.map(line => tokenize(line)))
  expect groups(pairs) == [[0, 1, 2]]
  expect summary.missed.map(miss => miss.source) == [0, 1, 2].map(at => Source.unchanged(at))
  expect not summary.missed.any(miss => miss.is_cut_short)
}

test "two right edits are a group beside a botched one" {
  expect groups([
    ("n = a.size();", "n = len(a);"),
    ("m = b.size();", "m = len(b);"),
    ("t = base + c.size();", "t = len(base + c);"),
  ]) == [[0, 1]]
}

test "a right edit to an operand of another form isn't grouped with the rest" {
  var pairs = right_edits
  pairs.push(("n = p->items.size();", "n = len(p->items);"))
  expect groups(pairs) == [[0, 1, 2]]
}

test "what stays in place ahead of a dot may be anything" {
  expect groups([("x = a + b.old()", "x = a + b.new()"), ("c.d.old()", "c.d.new()")]) == [[0, 1]]
  expect groups([
    ("a.old() + 2 * b.old()", "a.new() + 2 * b.new()"),
    ("f(c.old(), -d.old())", "f(c.new(), -d.new())"),
  ]) == [[0, 1]]
}

test "the rule holds where the dot is on both sides" {
  expect groups([
    ("n = len(a.items)", "n = a.count()"),
    ("f(len(b.items))", "f(b.count())"),
    ("k = len(x + c.items)", "k = x + c.count()"),
  ]) == [[0, 1]]
}

test "an operand that never varies keeps its rule" {
  expect groups([
    ("f(items.size())", "f(len(items))"),
    ("f(self.items.size())", "f(self.len(items))"),
    ("f(items.size())", "f(len(items))"),
  ]) == [[0, 2]]
}

test "expressions that are wrapped whole stay a group, though they happen to end alike" {
  expect groups([("n = a + b.x", "n = abs(a + b.x)"), ("m = c.x", "m = abs(c.x)")]) == [[0, 1]]
}

// In these, @ is where the next smaller part goes, and # is the change's number.
const plain_lines: List<Text> = ["n = @;", "@", "k# = 1 + @ - 2", "return @;"]
const calls: List<Text> = ["f(@)", "g(#, @, x)"]

const substitutions: List<(Text, Text)> = [
  ("@.size()", "len(@)"),
  ("@.has(key#)", "key# in @"),
  ("@.is_empty()", "not @"),
  ("@.eq(other#)", "other#.eq(@)"),
  ("@.add(#)", "add(@, #)"),
  ("check(@.is_empty())", "check_empty(@)"),
]

const operands: List<Text> = [
  "v#",
  "items",
  "self.v#",
  "v#.items",
  "rows[#]",
  "v#[i#]",
  "self.rows[i].get(a + #)",
]

// Returns 2 to 5 right edits with 1 to 4 botched ones among them, and where the right ones are.
fn planted(
  substitution: (Text, Text),
  forms: [Text],
  lines: [Text],
  edit rng: random.Rng,
) -> (List<(Text, Text)>, List<Size>) {
  var are_right = List.filled(2 + rng.below(4), true) + List.filled(1 + rng.below(4), false)
  rng.shuffle(edit are_right)
  some_lines = few_of(lines, edit rng)

  var pairs = List<(Text, Text)>(), right = List<Size>()
  for at, is_right in are_right {
    var line = one_of(some_lines, edit rng), held = one_of(forms, edit rng)
    if is_right {
      right.push(at)
    } else if rng.below(2) == 0 and substitution.0.starts_with("@") {
      line = line.replace("@", one_of(["self.@", "h(#).@", "w#[0].@"], edit rng))
    } else {
      // Two calls with as many extra arguments would be changed alike, and so a group.
      extra: List<Text> = ["base + ", "p->", "-", "await ", "w#, ".repeat(at + 1)]
      held = one_of(extra, edit rng) + held
    }

    sides = [substitution.0, substitution.1].map(
      side => line.replace("@", side.replace("@", held)).replace("#", "{at}")
    )
    pairs.push((sides[0], sides[1]))
  }

  (pairs, right)
}

test "the edits to whole operands are one group, and the rest are left over" (seed: u32) {
  var rng = random.new(seed)
  for substitution in substitutions {
    (pairs, right) =
      planted(substitution, few_of(operands, edit rng), plain_lines + calls, edit rng)
    blanks = one_of(Blanks.all, edit rng)
    expect groups(pairs, blanks) == [right]
    expect groups(pairs.map(((before, after)) => (after, before)), blanks) == [right]
  }
}

// The reverse is `int(«0») → «0»`, and in a call it's `f(«0») → f(int(«0»))`. Those have no dot, so
// the rule says nothing of them.
test "so are they if the dot is carried along with the operand" (seed: u32, blanks: Blanks) {
  var rng = random.new(seed)
  forms = few_of<Text>(["v#", "self.v#", "get(#).v#"], edit rng)
  (pairs, right) = planted(("@.size()", "int(@.size())"), forms, plain_lines, edit rng)
  expect groups(pairs, blanks) == [right]
}

// The before side of each has its @ between brackets.
const unwraps: List<(Text, Text)> = [
  ("len(@)", "@.size()"),
  ("add(@, #)", "@.add(#)"),
  ("eq(#, @.size())", "has_size(#, @)"),
  ("check(@.is_empty())", "check_empty(@)"),
  ("check_empty(@)", "check(@.is_empty())"),
  ("keys[@]", "@.key"),
]

test "a forgotten call is missed whatever its brackets hold, but for an extra argument" (
  seed: u32,
) {
  var rng = random.new(seed)
  for (before, after) in unwraps {
    pairs = List.filled_by(3, at => {
      held = one_of<Text>(["v#", "v#[i#]", "h#(#).w#"], edit rng) + if at == 0 { ".x" } else { "" }
      line = if at == 0 { "@" } else { one_of(plain_lines + calls, edit rng) }
      sides = [before, after].map(side => {
        line.replace("@", side.replace("@", held)).replace("#", "{at}")
      })

      (sides[0], sides[1])
    })

    extra = one_of<Text>(["", "base + ", "p->", "-", "await ", "w, "], edit rng)
    forgotten = before.replace("@", extra + one_of(operands, edit rng)).replace("#", "9")
    is_missed = not (extra.contains(",") and before.contains(","))
    expect missed_sources(pairs, [forgotten], one_of(Blanks.all, edit rng))
      == List.filled(Int(is_missed), Source.unchanged(0))
  }
}
