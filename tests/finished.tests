// A place that has an edit isn't missed by a pattern that only makes that edit twice or more.
import random
import samechange { Source }
import ../src/drawn { one_of }
import ./outcome { Blanks, Told, few_of, groups, missed_sources, told }

test "lines with two awaits don't make those with one look missed" {
  pairs: List<(Text, Text)> = [
    ("x = get(a)", "x = await get(a)"),
    ("f(get(b))", "f(await get(b))"),
    ("return get(c)", "return await get(c)"),
    ("y = get(get(d))", "y = await get(await get(d))"),
    ("g(get(get(e), 1))", "g(await get(await get(e), 1))"),
  ]

  blanks = each(Blanks.all)
  expect groups(pairs, blanks) == [[0, 1, 2], [3, 4]]
  expect missed_sources(pairs, ["z = get(k)", "w = await get(m)"], blanks) == [Source.unchanged(0)]
}

test "a call that lacks the edit is missed, even if every change makes it twice" {
  pairs: List<(Text, Text)> = [
    ("y = get(get(d))", "y = await get(await get(d))"),
    ("g(get(load(e), 1))", "g(await get(await load(e), 1))"),
  ]

  blanks = each(Blanks.all)
  lacking = each("get(k)", "get(await get(k))", "await get(get(k))", "await get(load(k))")
  expect missed_sources(pairs, [lacking, "await get(m)"], blanks) == [Source.unchanged(0)]
}

test "a call that needs the edit in two places is missed if it has one" {
  pairs: List<(Text, Text)> = [("f(a, b)", "f(&a, &b)"), ("x = f(c, d)", "x = f(&c, &d)")]
  expect missed_sources(pairs, [each("f(&e, g)", "f(e, &g)"), "f(&e, &g)", "f(&h(i, j))"], :kept)
    == [Source.unchanged(0)]
}

test "a finished call isn't missed where the edit is made to several names" {
  pairs: List<(Text, Text)> = [
    ("y = get(load(d))", "y = await get(await load(d))"),
    ("g(load(get(e), 1))", "g(await load(await get(e), 1))"),
  ]

  expect missed_sources(pairs, ["load(k)", "await get(m)"], each(Blanks.all))
    == [Source.unchanged(0)]
}

// How a call begins and ends once it has an edit. It was `get(` and `)`.
const edits: List<(Text, Text)> = [
  ("await get(", ")"),
  ("self.get(", ")"),
  ("get(ctx, ", ")"),
  ("get(", ", ctx)"),
  ("get(", ").unwrap()"),
  ("str(get(", "))"),
]

// In these, < and > are the two ends of a call, @ is an expression, and # is the line's number.
const lines: List<Text> = ["x# = @", "f(#, @)", "return @;", "if a# and @:", "@"]

const with_several_calls: List<Text> = [
  "<<v#>>",
  "<<v#>, #>",
  "<k#, <v#>>",
  "<v#> + <w#>",
  "g(<v#>, h(#), <w#>)",
  "<<<v#>>>",
]

fn written(line: Str, ends: (Text, Text)) -> Text { line.replace("<", ends.0).replace(">", ends.1) }

// Each finished line is also passed as unchanged code, after the one that was forgotten.
test "where every call was edited, only a forgotten line is missed" (seed: u32) {
  var rng = random.new(seed)
  for ends in edits {
    shapes = few_of(with_several_calls, edit rng)
    some_lines = few_of(lines, edit rng)
    var marked = List.filled<Text>(rng.below(5), "<v#>")
    for _ in 0..2 + rng.below(4) { marked.push(one_of(shapes, edit rng)) }
    for at, edit line in marked {
      line = one_of(some_lines, edit rng).replace("@", line).replace("#", "{at}")
    }

    pairs = marked.map(line => (written(line, ("get(", ")")), written(line, ends)))
    finished = (marked + ["y = <m>", "f(<h(m), n>)"]).map(line => written(line, ends))
    blanks = one_of(Blanks.all, edit rng)
    expect missed_sources(pairs, finished, blanks).is_empty()

    for members in groups(pairs, blanks) {
      unchanged = [pairs[members[0]].0] + finished
      expect missed_sources(pairs, unchanged, blanks) == [Source.unchanged(0)]
    }
  }
}

test "a call that had no arguments isn't missed once a change has given it the new one" {
  pairs: List<(Text, Text)> = [
    ("print(a)", "print(a, file=out)"),
    ("if x: print(b, c)", "if x: print(b, c, file=out)"),
    ("print()", "print(file=out)"),
  ]

  expect missed_sources(pairs, ["print(d)"], each(Blanks.all)) == [Source.unchanged(0)]
}

// A call with the arguments A, and what it becomes with and without any.
const added_arguments: List<(Text, Text)> = [
  ("get(A, ctx)", "get(ctx)"),
  ("get(ctx, A)", "get(ctx)"),
  ("get(A, key=k.v)", "get(key=k.v)"),
  ("get(ctx, A, log)", "get(ctx, log)"),
]

const arguments: List<Text> = ["", "v#", "v#, w#", "h(#), ctx.v#"]

// What a formatter may put after an opening bracket, for a comma, and ahead of a closing bracket.
const layouts: List<(Text, Text, Text)> = [
  ("", ", ", ""),
  ("", ",", ""),
  (" ", " , ", " "),
  ("\n  ", ",\n  ", ",\n"),
]

fn laid_out(call: Str, layout: (Text, Text, Text)) -> Text {
  inside = call.trim_prefix("get(").trim_suffix(")").replace(", ", layout.1)
  "get({layout.0}{inside}{layout.2})"
}

test "a change that adds the argument isn't missed, however it's laid out, and others are" (
  seed: u32,
) {
  var rng = random.new(seed)
  for (with_others, alone) in added_arguments {
    var pairs =
      ["a", "b, c", "1"].map(passed => { ("get({passed})", with_others.replace("A", passed)) })

    var forgotten = List<Source>()
    for at in pairs.size..pairs.size + 1 + rng.below(4) {
      line = one_of(lines, edit rng).replace("#", "{at}")
      passed = one_of(arguments, edit rng).replace("#", "{at}")
      before = line.replace("@", "get({passed})")
      call = if passed.is_empty() { alone } else { with_others.replace("A", passed) }
      if rng.below(3) > 0 {
        pairs.push((before, line.replace("@", laid_out(call, one_of(layouts, edit rng)))))
      } else if not passed.is_empty() {
        forgotten.push(:change(at))
        pairs.push((before, before + " note{at}"))
      } else {
        pairs.push(("x{at}", "y{at}"))
      }
    }

    expect Set.of(missed_sources(pairs, [], one_of(Blanks.all, edit rng))) == Set.of(forgotten)
  }
}

test "a call whose one argument only happens to be the new one is still missed" {
  pairs: List<(Text, Text)> = [
    ("seek(a)", "seek(a, 0)"),
    ("x = seek(b)", "x = seek(b, 0)"),
    ("y = seek(0)", "z = seek(0)"),
  ]

  expect missed_sources(pairs, ["seek(0)"], each(Blanks.all))
    == [Source.unchanged(0), Source.change(2)]
}

test "a wrap isn't missed for closing on a later line" {
  pairs: List<(Text, Text)> = [
    ("return a;", "return Ok(a);"),
    ("return b + c;", "return Ok(b + c);"),
    ("return new(d,", "return Ok(new(d,"),
  ]

  expect missed_sources(pairs, ["return new(e,", "return Ok(new(e,"], each(Blanks.all))
    == [Source.unchanged(0)]
}

test "a wrap's own brackets don't pass for those that every change was made in" {
  pairs: List<(Text, Text)> = [
    ("f(get(a))", "f(str(get(a)))"),
    ("g(1, get(b))", "g(1, str(get(b)))"),
  ]
  expect missed_sources(pairs, ["h(get(c))", "x = str(get(c))"], each(Blanks.all))
    == [Source.unchanged(0)]
}

test "a place still has to have a closing bracket, or a second pair, that's all of the edit" {
  (before, after) = each(("f(A", "f(A)"), ("N(A)", "N((A))"))
  pairs = [("f", "a"), ("g", "b")].map(((name, held)) => {
    (before.replace("N", name).replace("A", held), after.replace("N", name).replace("A", held))
  })

  expect missed_sources(pairs, [pairs[0].0, pairs[0].1], :kept) == [Source.unchanged(0)]
}

// A is what varies, and the edit goes at the @ of a line.
const wraps: List<(Text, Text)> = [
  ("return A", "return Ok(A)"),
  ("return A", "return Ok(Some(A))"),
  ("yield A", "yield [A]"),
  ("print A", "print(A)"),
  ("get(A)", "str(get(A))"),
  ("get(A)", "[get(A)]"),
]

const wrapped_lines: List<Text> = ["@", "  @;", "f#(@)", "g#(#, @)", "h#[@, #]"]

// A call that's too long for its line is broken after an opening bracket.
test "a finished wrap isn't missed on any line, or where its line is broken" (seed: u32) {
  var rng = random.new(seed)
  for (before, after) in wraps {
    some_lines = few_of(wrapped_lines, edit rng)
    used_lines = List.filled_by(2 + rng.below(3), _ => one_of(some_lines, edit rng))
    pairs = List.filled_by(used_lines.size, at => {
      line = used_lines[at]
      sides = [before, after].map(side => {
        line.replace("@", side).replace("A", "v#").replace("#", "{at}")
      })

      (sides[0], sides[1])
    })

    // If every change was made after a `[`, then `[get(` may just as well begin a forgotten one.
    is_ambiguous = after == "[get(A)]" and used_lines.all(line => line.contains("[@"))
    var unchanged: List<Text> = [pairs[0].0], expected: List<Source> = [:unchanged(0)]
    for line in wrapped_lines {
      for held in ["v9", "q(v9, [w9, x9])"] {
        whole = line.replace("@", after.replace("A", held)).replace("#", "9")
        unchanged.push(whole)
        if whole.cut_text(one_of(["q(", "v9,", "w9,"], edit rng)) is (ahead, some(_)) {
          if is_ambiguous and not line.contains("[@") { expected.push(:unchanged(unchanged.size)) }
          unchanged.push(ahead)
        }
      }
    }

    expect missed_sources(pairs, unchanged, one_of(Blanks.all, edit rng)) == expected
  }
}

// Each is what stood between a call's arguments, and what stands there now.
const gaps: List<(Text, Text)> = [
  (",", ", "),
  (", ", " , "),
  (",", ",\n"),
  (" ", ", "),
  (" ", ","),
  ("; ", " , "),
  (", ", ", key="),
]

test "whatever an edit puts between arguments, only a forgotten call is missed" (seed: u32) {
  var rng = random.new(seed)
  for (was, now) in gaps {
    (count, line) = (2 + rng.below(3), one_of(lines, edit rng))
    pairs = List.filled_by(4, at => {
      passed = List.filled_by(count, nth => "v{at}_{nth}")
      sides = [was, now].map(gap => line.replace("#", "{at}").replace("@", "g({passed.join(gap)})"))
      (sides[0], sides[1])
    })

    expect missed_sources(pairs[1..], [pairs[0].0, pairs[0].1], :kept) == [Source.unchanged(0)]
  }
}

test "a place that has the wrap is finished, though it wraps no call" {
  pairs: List<(Text, Text)> = [
    ("return f(a)", "return Ok(f(a))"),
    ("return g(b, c)", "return Ok(g(b, c))"),
  ]

  unchanged: List<Text> = ["return Ok(0)", "return Ok(x + 1)", "return Ok(h(1))", "return h(1)"]
  expect told(pairs, unchanged, each(false, true))
    == Told { groups: [[0, 1]], missed: ["3: return h(1)"] }
}

// In these, A is what's wrapped.
const wrappers: List<Text> = [
  "Ok(A)",
  "Ok(Some(A))",
  "wrap(A, ctx)",
  "wrap(ctx, A)",
  "Result.Ok(A)",
  "Ok(A).into()",
  "await wrap(A)",
  "new Box(A)",
]

// All the changes of a group wrap one of these forms, so their pattern writes its brackets out.
const forms: List<Text> = ["p#(q#)", "p#[q#]", "p#.q#(r#)", "p#(q#).r#()", "new P#(q#)"]

test "whatever a wrap holds, only the place without it is missed" (seed: u32) {
  var rng = random.new(seed)
  for wrapper in wrappers {
    (line, form) = (one_of(lines, edit rng), one_of(forms, edit rng))
    wrapped = line.replace("@", wrapper)
    pairs = List.filled_by(3, at => {
      sides = [line.replace("@", form), wrapped.replace("A", form)]
      (sides[0].replace("#", "{at}"), sides[1].replace("#", "{at}"))
    })

    contents: List<Text> = ["0", "x + 1", "h(1)", "z.y", "z[0]", "h(1) + 2", "", form]
    finished = contents.map(held => wrapped.replace("A", held).replace("#", "9"))
    found = told(pairs, [pairs[0].0] + finished, combining: rng.below(2) == 0)
    expect found.groups == [[0, 1, 2]]
    expect not found.missed.is_empty() and found.missed.all(miss => miss.starts_with("0: "))
  }
}
