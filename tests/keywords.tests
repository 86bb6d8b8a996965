// The keyword rule: a pattern that would have no word on its before side gets the keyword that most
// of its changes have, and no other change is listed with them.
import samechange { condense }
import ./outcome { Told, changes_of, told }

fn shows(word: Str, pairs: [(Text, Text)], combining: Bool) -> Bool {
  condense(changes_of(pairs), combining: combining).groups[0].pattern.before.has(:token(word))
}

test "an edit to another statement is left over, and a forgotten one is missed" {
  pairs: List<(Text, Text)> = [
    ("except ValueError, e:", "except ValueError as e:"),
    ("except os.error, k:", "except os.error as k:"),
    ("except (A, B), why:", "except (A, B) as why:"),
    ("for i, x in y:", "for i as x in y:"),
  ]

  lines: List<Text> = [
    "except OSError, z:",
    "except OSError as z:",
    "except (C, D):",
    "for k, v in y:",
  ]

  combining = each(false, true)
  expect told(pairs, lines, combining)
    == Told { groups: [[0, 1, 2]], leftovers: [3], missed: ["0: except OSError,"] }
  expect shows("except", pairs, combining)
}

// `forgotten` is the place in the first of the lines.
data Example { keyword: Text, pairs: List<(Text, Text)>, lines: List<Text>, forgotten: Text }

const examples: List<Example> = [
  Example {
    keyword: "def",
    pairs: [
      ("def load(a):", "def load(a) -> None:"),
      ("def save(b, c):", "def save(b, c) -> None:"),
    ],
    lines: ["def stop(d):", "def go(e) -> None:", "if ready(e):"],
    forgotten: "def stop(d):",
  },
  Example {
    keyword: "func",
    pairs: [
      (`func Load(id int) {`, `func Load(ctx Context, id int) {`),
      (`func Save(r Row) {`, `func Save(ctx Context, r Row) {`),
    ],
    lines: [`func Drop(id int) {`, `func Keep(ctx Context, id int) {`, `if ready(id) {`],
    forgotten: `func Drop(id int) {`,
  },
  Example {
    keyword: "class",
    pairs: [("class A:", "class A(Base):"), ("class B:", "class B(Base):")],
    lines: ["class Z:", "class Y(Base):", "else:"],
    forgotten: "class Z:",
  },
  Example {
    keyword: "raise",
    pairs: [
      ("  raise A(x)", "  raise A(x) from None"),
      ("    raise B(y, 1)", "    raise B(y, 1) from None"),
    ],
    lines: ["      raise D(q)", "      raise E(r) from None", "      log(q)"],
    forgotten: "raise D(q)",
  },
]

test "a pattern shows the keyword ahead of a name that varies" {
  Example { keyword: word, pairs, lines, forgotten } = examples[each(0..examples.size)]
  combining = each(false, true)
  expect told(pairs, lines, combining) == Told { groups: [[0, 1]], missed: ["0: {forgotten}"] }
  expect shows(word, pairs, combining)
}
