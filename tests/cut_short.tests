// A place is missed though its stretch ends inside its brackets, unless it shows the edit.
import random
import samechange { Source, condense, tokenize }
import ../src/drawn { one_of }
import ./outcome { Blanks, changes_of, few_of, groups, missed, missed_sources, tokens_of }

test "a forgotten call that goes on to the next line is missed" {
  end = each("", "\n")
  pairs = ["old(a)", "x = old(b, c)", "return old(d)"].map(line => {
    (line + end, line.replace("old", "new") + end)
  })

  lines = [
    "y = old(a,", "y = old(", "y = old(g(a),", "y = older(a,", "y = new(a,", "y = old",
    "z = old(k)",
  ]

  expect groups(pairs) == [[0, 1, 2]]
  expect missed(pairs, lines.map(line => line + end))
    == ["0: old(a,{end}…", "1: old({end}…", "2: old(g(a),{end}…", "6: old(k)"]
}

test "a call that has a comma too many already isn't missed" {
  pairs: List<(Text, Text)> = [("eq(1, a)", "eq(a, 1)"), ("eq(g(x, y), b)", "eq(b, g(x, y))")]
  expect missed(pairs, ["eq(5,", "eq(a, b,"]) == ["0: eq(5,…"]
}

test "a call whose wrap has begun isn't missed" {
  pairs: List<(Text, Text)> = [
    ("x = get(a)", "x = str(get(a))"),
    ("f(get(b))", "f(str(get(b)))"),
    ("return get(c)", "return str(get(c))"),
  ]

  expect missed(pairs, ["z = get(k,", "w = str(get(m,"]) == ["0: get(k,…"]
}

test "a call is missed though its edit would go on a later line" {
  pairs: List<(Text, Text)> = [
    ("f(a)", "f(a, ctx)"),
    ("x = f(b, c)", "x = f(b, c, ctx)"),
    ("return f(d)", "return f(d, ctx)"),
  ]

  expect missed(pairs, ["y = f(a,", "y = g(a,", "y = f(a, ctx)"]) == ["0: f(a,…"]
}

// A is an argument. ^ is where the before side has shown its words and opened a bracket, and where
// the after side has shown its edit.
const edits: List<(Text, Text)> = [
  ("old(^A)", "new(^A)"),
  ("old[^A]", "new[^A]"),
  ("get(A).old(^A)", "get(A).new(^A)"),
  ("get(^A)", "await get(^A)"),
  ("get(^A)", "str(get(^A))"),
  ("get(^A)", "get(ctx,^ A)"),
  ("get(^A)", "get(A, ctx^)"),
  ("get(^A)", "get(A).unwrap(^)"),
  ("get(^&A)", "!get(^A)"),
  ("get(A, ctx^)", "get(^A)"),
  ("get(^A, A)", "get(A, ctx,^ A)"),
  ("get(^A == A)", "!get(A !=^ A)"),
]

const surroundings: List<Text> = ["@", "x# = @;", "f#(#, @)", "if a# and @:"]
const arguments: List<Text> = ["v9", "q(v9, [w9, x9])", "v9 + 9"]

// Returns each way to end a line at or after its ^.
fn broken(line: Str, blanks: Blanks) -> List<Text> {
  whole = tokens_of(line.replace("^", ""), :kept)
  least = line.cut('^').0.size
  List
    .filled_by(whole.size, size => whole[..size + 1].join(""))
    .filter(start => start.size >= least and (blanks == :kept or not start.ends_with(" ")))
}

fn side_of(marked: Str, number: Size) -> Text {
  var side = ""
  for nth, part in marked.replace("^", "").split('A').list() {
    side.add(if nth == 0 { "{part}" } else { "v{number}_{nth}{part}" })
  }

  side
}

test "wherever a line is broken, a forgotten call is missed and a finished one isn't" (seed: u32) {
  var rng = random.new(seed)
  for (before, after) in edits {
    some_lines = few_of(surroundings, edit rng)
    pairs = List.filled_by(3 + rng.below(3), at => {
      line = if at == 0 { "@" } else { one_of(some_lines, edit rng).replace("#", "{at}") }
      (line.replace("@", side_of(before, at)), line.replace("@", side_of(after, at)))
    })

    (lead, held) = (one_of(["", "y = ", "k(1, "], edit rng), one_of(arguments, edit rng))
    blanks = one_of(Blanks.all, edit rng)
    unbroken = broken(lead + before.replace("A", held), blanks)
    forgotten = unbroken + unbroken.map(line => line + "\n")
    finished = broken(lead + after.replace("A", held), blanks)
    unchanged = forgotten + finished + finished.map(line => line + "\n")

    expect missed_sources(pairs, unchanged, blanks)
      == List.filled_by(forgotten.size, at => Source.unchanged(at))
  }
}

test "a change that's cut short is missed unless it wrote the edit, however it's laid out" {
  var pairs: List<(Text, Text)> = [("f(a)", "f(ctx, a)"), ("x = f(b, c)", "x = f(ctx, b, c)")]
  pairs.push(("y = f(d,", "z = f(d,"))
  pairs.push(("w = f(", each("w = f(ctx,", "w = f( ctx,\n")))
  expect missed(pairs, []) == ["change 2: f(d,…"]
}

test "a call that's broken after its edit isn't missed by a pattern that makes the edit twice" {
  pairs: List<(Text, Text)> = [
    ("y = get(get(d))", "y = get(ctx, get(ctx, d))"),
    ("g(get(load(e)))", "g(get(ctx, load(ctx, e)))"),
  ]

  expect missed(pairs, ["get(k", "get(ctx,", "get(ctx,\n"]) == ["0: get(k…"]
}

test "a place that's cut short needs a word, and all the words of its pattern" {
  unnamed: List<(Text, Text)> = [("f(a)", "f(a, ctx)"), ("x = g(b) + 1", "x = g(b, ctx) + 1")]
  expect missed(unnamed, ["f(c,"]).is_empty()

  dropped: List<(Text, Text)> = [("f(a, ctx)", "f(a)"), ("x = f(b, ctx)", "x = f(b)")]
  expect missed(dropped, ["f(c,", "f(ctx", "f(c, ctx"]) == ["2: f(c, ctx…"]
}

test "a line is cut short wherever it would be without its break" {
  pairs: List<(Text, Text)> = [("eq(1, a)\n", "eq(a, 1)\n"), ("eq(2, b)\n", "eq(b, 2)\n")]
  end = each("", "\n", "\r\n", "\n\n")
  expect missed(pairs, ["eq(5,{end}", "eq(5, g({end}", "eq(5, 6,{end}"])
    == ["0: eq(5,{end}…", "1: eq(5, g({end}…"]
}
