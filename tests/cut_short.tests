// A place is missed though its stretch ends inside its brackets, unless it shows the edit.
import samechange { condense, tokenize }
import ./outcome { changes_of, groups }

// Returns the text of each missed place, after the number of its line or its change.
fn missed(pairs: [(Text, Text)], lines: [Text]) -> List<Text> {
  changes = changes_of(pairs)
  unchanged = lines.map(line => tokenize(line))
  condense(changes, unchanged).missed.map(miss => match miss.source {
    :unchanged(at) => "{at}: {unchanged[at][miss.start..miss.end].join("")}"
    :change(at) => "change {at}: {changes[at].after[miss.start..miss.end].join("")}"
  })
}

test "a forgotten call that goes on to the next line is missed" {
  end = each("", "\n")
  pairs = ["old(a)", "x = old(b, c)", "return old(d)"].map(line => {
    (line + end, line.replace("old", "new") + end)
  })

  lines = [
    "y = old(a,", "y = old(", "y = old(g(a),", "y = older(a,", "y = new(a,", "y = old",
    "z = old(k)",
  ]

  expect groups(pairs) == [[0, 1, 2]]
  expect missed(pairs, lines.map(line => line + end))
    == ["0: old(a,{end}", "1: old({end}", "2: old(g(a),{end}", "6: old(k)"]
}

test "a call that has a comma too many already isn't missed" {
  pairs: List<(Text, Text)> = [("eq(1, a)", "eq(a, 1)"), ("eq(g(x, y), b)", "eq(b, g(x, y))")]
  expect missed(pairs, ["eq(5,", "eq(a, b,"]) == ["0: eq(5,"]
}

test "a call whose wrap has begun isn't missed" {
  pairs: List<(Text, Text)> = [
    ("x = get(a)", "x = str(get(a))"),
    ("f(get(b))", "f(str(get(b)))"),
    ("return get(c)", "return str(get(c))"),
  ]

  expect missed(pairs, ["z = get(k,", "w = str(get(m,"]) == ["0: get(k,"]
}

test "a call is missed though its edit would go on a later line" {
  pairs: List<(Text, Text)> = [
    ("f(a)", "f(a, ctx)"),
    ("x = f(b, c)", "x = f(b, c, ctx)"),
    ("return f(d)", "return f(d, ctx)"),
  ]

  expect missed(pairs, ["y = f(a,", "y = g(a,", "y = f(a, ctx)"]) == ["0: f(a,"]
}
