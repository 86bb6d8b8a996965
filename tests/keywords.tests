// The keyword rule: a pattern that would have no word on its before side gets the keyword that most
// of its changes have, and no other change is listed with them.
import random
import samechange { Change, Group, Source, condense }
import ../src/drawn { Token, one_of, texts, up_to }
import ../src/model { is_word, keyword, spelled, way_of, written_out }
import ./outcome { Blanks, Told, changes_of, few_of, tokens_of, told, told_combining }

fn shows(word: Str, pairs: [(Text, Text)], combining: Bool) -> Bool {
  condense(changes_of(pairs), combining: combining).groups[0].pattern.before.has(:token(word))
}

test "an edit to another statement is left over, and a forgotten one is missed" {
  pairs: List<(Text, Text)> = [
    ("except ValueError, e:", "except ValueError as e:"),
    ("except os.error, k:", "except os.error as k:"),
    ("except (A, B), why:", "except (A, B) as why:"),
    ("for i, x in y:", "for i as x in y:"),
  ]

  lines: List<Text> = [
    "except OSError, z:",
    "except OSError as z:",
    "except (C, D):",
    "for k, v in y:",
  ]

  combining = each(false, true)
  expect told(pairs, lines, combining)
    == Told { groups: [[0, 1, 2]], leftovers: [3], missed: ["0: except OSError,"] }
  expect shows("except", pairs, combining)
}

// `forgotten` is the place in the first of the lines.
data Example { keyword: Text, pairs: List<(Text, Text)>, lines: List<Text>, forgotten: Text }

const examples: List<Example> = [
  Example {
    keyword: "def",
    pairs: [
      ("def load(a):", "def load(a) -> None:"),
      ("def save(b, c):", "def save(b, c) -> None:"),
    ],
    lines: ["def stop(d):", "def go(e) -> None:", "if ready(e):"],
    forgotten: "def stop(d):",
  },
  Example {
    keyword: "func",
    pairs: [
      (`func Load(id int) {`, `func Load(ctx Context, id int) {`),
      (`func Save(r Row) {`, `func Save(ctx Context, r Row) {`),
    ],
    lines: [`func Drop(id int) {`, `func Keep(ctx Context, id int) {`, `if ready(id) {`],
    forgotten: `func Drop(id int) {`,
  },
  Example {
    keyword: "class",
    pairs: [("class A:", "class A(Base):"), ("class B:", "class B(Base):")],
    lines: ["class Z:", "class Y(Base):", "else:"],
    forgotten: "class Z:",
  },
  Example {
    keyword: "raise",
    pairs: [
      ("  raise A(x)", "  raise A(x) from None"),
      ("    raise B(y, 1)", "    raise B(y, 1) from None"),
    ],
    lines: ["      raise D(q)", "      raise E(r) from None", "      log(q)"],
    forgotten: "raise D(q)",
  },
]

test "a pattern shows the keyword ahead of a name that varies" {
  Example { keyword: word, pairs, lines, forgotten } = examples[each(0..examples.size)]
  combining = each(false, true)
  expect told(pairs, lines, combining) == Told { groups: [[0, 1]], missed: ["0: {forgotten}"] }
  expect shows(word, pairs, combining)
}

// K is the keyword, O is an operand, and # is the change's number.
const statements: List<(Text, Text)> = [
  ("K O, e#:", "K O as e#:"),
  ("K O, e#", "K O(e#)"),
  ("K O(a#):", "K O(a#) -> None:"),
  (`K O(a# t#) {`, `K O(ctx Context, a# t#) {`),
  ("K O:", "K O(Base):"),
  ("K O(a#)", "K O(a#) from None"),
  ("K O = #", "K O: int = #"),
  ("K O;", "K O + 1;"),
  ("K O == b#", "K O === b#"),
]

const operands: List<Text> = ["N#", "m#.N#", "m#.n#.N#"]
const indents: List<Text> = ["", "  ", "\t", "p#; "]

fn written(statement: Str, word: Str, operand: Str, number: Size) -> Text {
  statement.replace("O", operand).replace("K", word).replace("#", "{number}")
}

test "the edits at one keyword are a group, and only it is missed" (seed: u32) {
  set_time_limit(120s)
  var rng = random.new(seed)
  (before, after) = one_of(statements, edit rng)
  var words = List.filled<Text>(3 + rng.below(4), "key")
  words.append(rng.sample<Text>(["other", "", "x ="], rng.below(3)))
  rng.shuffle(edit words)
  (forms, leads) = (few_of(operands, edit rng), few_of(indents, edit rng))
  pairs = List.filled_by(words.size, at => {
    (lead, operand) = (one_of(leads, edit rng), one_of(forms, edit rng))
    (written(lead + before, words[at], operand, at), written(lead + after, words[at], operand, at))
  })

  // In the last, the keyword and the edit's tokens are in different statements.
  unedited = written(before, "other", "N#", 99)
  finished = written(after, "key", "N#", 99)
  lines = [written(before, "key", "N#", 99), finished, unedited, finished + "\n" + unedited]

  blanks = one_of(Blanks.all, edit rng)
  unchanged = lines.map(line => tokens_of(line, blanks))
  summary = condense(changes_of(pairs, blanks), unchanged, combining: rng.below(2) == 0)
  right = List.filled_by(words.size, at => Size(at)).filter(at => words[at] == "key")
  expect summary.changes_using(0) == right
  expect summary.missed.filter(miss => miss.group == 0).map(miss => miss.source)
    == [Source.unchanged(0)]
}

const parts: List<List<Token>> = [
  [:a, :blank],
  [:a, :blank],
  [:a, :wide_blank],
  [:b, :blank],
  [:a, :line_break],
  [:b],
  [:c],
  [:c, :dot],
  [:open, :b, :close],
  [:plus],
]

// Returns each change's keyword, if the group's pattern has no word on its before side.
fn keywords_in(group: Group, changes: [Change]) -> List<Text> {
  side = group.pattern.before
  if written_out(side).any(token => is_word(token)) { return [] }
  first = side.find_where(piece => piece is :token(_)) else return []
  group.occurrences.filter_map(each => {
    keyword(changes[each.change].before, spelled(side[..first], way_of(each.fillings)).size)
  })
}

test "no pattern is left without a word, if most of its changes have one keyword" (seed: u32) {
  var rng = random.new(seed)
  for _ in 0..10 {
    some_parts = List.filled_by(4, _ => one_of(parts, edit rng))
    was = texts([one_of([Token.comma, Token.semicolon, Token.equals, Token.plus], edit rng)])
    now = texts(up_to(2, Token.all, edit rng))
    changes = List.filled_by(2 + rng.below(5), at => {
      ahead = up_to(3, some_parts, edit rng).flat_map(part => texts(part)) + ["v{at}"]
      Change { before: ahead + was + ["w{at}"], after: ahead + now + ["w{at}"] }
    })

    for group in condense(changes).groups {
      found = keywords_in(group, changes)
      expect found.all(word => 2 * found.count(other => other == word) <= group.occurrences.size)
    }
  }
}

fn with_keywords(leads: [Text]) -> List<(Text, Text)> {
  List.filled_by(leads.size, at => ("{leads[at]}E{at}, e{at}", "{leads[at]}E{at} as e{at}"))
}

test "half of the changes aren't enough, and a word on the line above isn't a keyword" {
  leads = each<List<Text>>(["a ", "a ", "b ", ""], ["a\n", "a\n", "a\n", ""])
  expect told(with_keywords(leads), [], each(false, true)) == Told { groups: [[0, 1, 2, 3]] }
}

test "the other changes may have a keyword of their own, or none" {
  other = each("for ", "")
  pairs = with_keywords(["except ", "except\t", "  except  ", other, other])
  expect told(pairs, [], each(false, true)) == Told { groups: [[0, 1, 2], [3, 4]] }
}

test "a call is still named if it has a majority among the changes with the keyword" {
  pairs = ["def load(a", "def load(b", "def save(c", "if h(d"].map(start => {
    ("{start}):", "{start}, ctx):")
  })

  expect told(pairs, [], each(false, true)).groups == [[0, 1], [2, 3]]
}

test "a step needs its pattern's keyword too" {
  others: List<(Text, Text)> = [
    ("x = self.a", "x = this.a"),
    ("f(self)", "f(this)"),
    ("except self.E, q:", "except this.E as q:"),
    ("except F as r:\n  self.i, j = y", "except F as r:\n  this.i as j = y"),
  ]

  expect told_combining(with_keywords(["except ", "except "]) + others)
    == Told { groups: [[0, 1], [2, 3]], combined: [(4, 2)], leftovers: [5] }
}

test "a pattern with no keyword doesn't replace one that has it" {
  lines: List<Text> = ["if a == 1", "if b == 2", "if c == 3", "d == 4", "e == 5"]
  expect told_combining(lines.map(line => (line, line.replace("==", "==="))))
    == Told { groups: [[0, 1, 2], [3, 4]] }
}
