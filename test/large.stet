// Condenses large and awkward inputs, checks each answer, and prints how long it took.
import random
import samechange { Change, Summary, change_of, tokenize }
import ./timed { Options, run }

fn main() {
  refactoring(600)
  refactoring(60_000)
  shuffles()
  one_offs_with_repeats()
  whole_files()
  one_word_many_times()
  deep_brackets()
  long_unchanged_stretch()
  embedded_image()
  slips(60_000)
  half_swaps(60_000)
  long_operands()
  many_arguments()
  whole_files_awaited()
  stray_calls(60_000)
  long_receivers()
  long_call_cut_short()
}

fn sizes(summary: Summary) -> List<Size> { summary.groups.map(group => group.occurrences.size) }

// Of each 100 changes, 90 are one substitution and 8 are another. One is the first with an extra
// edit, and one is unrelated. There are ten unchanged lines to a change, and one in 500 was missed.
fn refactoring(count: Size) {
  var rng = random.new(1), changes = List<Change>()
  for n in 0..count {
    (a, b) = (expression(edit rng), expression(edit rng))
    indent = "  ".repeat(rng.below(4))
    changes.push(match n % 100 {
      0 => change_of("{indent}same({a}, {n});", "{indent}that({n + 1}).is({a});")
      1 => change_of("{indent}limit{n} = {a};", "{indent}bound{n} = {b};")
      2..=9 => change_of("{indent}{a} = load({b});", "{indent}{a} = load({b}, db);")
      else => change_of("{indent}same({a}, {b});", "{indent}that({b}).is({a});")
    })
  }

  var unchanged = List<List<Text>>()
  for n in 0..10 * count {
    name = if n % 500 == 0 { "same" } else { "other" }
    unchanged.push(tokenize("{name}({expression(edit rng)}, {expression(edit rng)});"))
  }

  run("{count} changes", changes, Options { unchanged }, summary => {
    sizes(summary) == [count * 90 / 100, count * 8 / 100]
      and summary.groups[0].pattern.text() == "«0»same(«1», «2»); → «0»that(«2»).is(«1»);"
      and summary.leftovers.all(at => at % 100 < 2)
      and summary.missed.size == count / 50
  })
}

// allow(may-not-terminate): each call makes fewer than one more on average, and the seeds are fixed.
fn expression(edit rng: random.Rng) -> Text {
  match rng.below(6) {
    0 => "{rng.below(10)}"
    1 => "{expression(edit rng)}.size()"
    2 => "f({expression(edit rng)}, {expression(edit rng)})"
    3 => "rows[{expression(edit rng)}]"
    else => "v{rng.below(30)}"
  }
}

// Every change has the same tally, so every proposal is tried on every change.
fn shuffles() {
  var rng = random.new(2), changes = List<Change>()
  var words = List.filled_by(20, n => "w{n % 5}")
  for _ in 0..600 {
    before = words.join(" ")
    rng.shuffle(edit words)
    changes.push(change_of(before, words.join(" ")))
  }

  run("600 shuffles", changes, Options {}, _ => true)
}

fn one_offs_with_repeats() {
  var rng = random.new(3), changes = List<Change>()
  for _ in 0..6_000 {
    changes.push(change_of(expression(edit rng), expression(edit rng)))
  }

  run("6,000 random rewrites", changes, Options {}, _ => true)
}

fn whole_files() {
  var rng = random.new(4), changes = List<Change>()
  for _ in 0..2 {
    text = List.filled_by(5_000, n => "x{n} = old({expression(edit rng)});\n").join("")
    changes.push(change_of(text, text.replace("old", "new")))
  }

  run("2 changes of 5,000 lines", changes, Options {}, summary => sizes(summary) == [2])
}

fn one_word_many_times() {
  words = "a ".repeat(20_000)
  changes =
    ["x", "y"].map(name => change_of("{name} {words}old {words}", "{name} {words}new {words}"))
  run(
    "a word 40,000 times",
    changes,
    Options { unchanged: [tokenize(words)] },
    summary => sizes(summary) == [2],
  )
}

fn deep_brackets() {
  changes = ["x", "y"].map(name => {
    nest = "f(".repeat(10_000) + name + ")".repeat(10_000)
    change_of("g({nest})", "g({nest}, db)")
  })

  run("brackets 10,000 deep", changes, Options {}, summary => sizes(summary) == [2])
}

fn long_unchanged_stretch() {
  changes = [
    change_of("a = a + 1", "a += 1"),
    change_of("b.c = b.c + 2", "b.c += 2"),
    change_of("var p = 1", "let p := 1"),
    change_of("var q = 2", "let q := 2"),
  ]

  stretch = tokenize("n = n + 1; m = n + 1;\n".repeat(10_000) + "var z;\n".repeat(10_000))
  run(
    "a stretch of 20,000 lines",
    changes,
    Options { unchanged: [stretch] },
    summary => summary.missed.size == 10_000,
  )
}

fn embedded_image() {
  changes = [change_of("a = a + 1", "a += 1"), change_of("b.c = b.c + 2", "b.c += 2")]
  line =
    tokenize("logo = '{"iVBORw0KGgoAAAANSUhEUgAAABAAAA+AQCAYAAAAf8/9h".repeat(70_000)}'; n = n + 1")
  run(
    "a line with a 3 MB image",
    changes,
    Options { unchanged: [line] },
    summary => summary.missed.size == 1,
  )
}

// Of each 100 changes, one has a botched operand and one a botched comma. One has a third argument,
// and one has two calls. Nothing was missed.
fn slips(count: Size) {
  changes = List.filled_by(count, n => match n % 100 {
    0 => change_of("t = b{n} + v{n}.size();", "t = len(b{n} + v{n});")
    1 => change_of("eq(v{n}, {n}, why{n})", "assert v{n}, {n} == why{n}")
    2 => change_of("eq(v{n}, {n}, why{n})", "assert v{n} == {n}, why{n}")
    3 => change_of("x{n} = get(get(v{n}))", "x{n} = await get(await get(v{n}))")
    4..=19 => change_of("x{n} = get(v{n})", "x{n} = await get(v{n})")
    20..=49 => change_of("eq(v{n}, {n})", "assert v{n} == {n}")
    else => change_of("x{n} = self.v{n}.size();", "x{n} = len(self.v{n});")
  })

  run("{count} changes with slips", changes, Options {}, summary => {
    sizes(summary).sorted() == [1, 1, 1, 16, 30, 50].map(share => Size(count * share / 100))
      and summary.leftovers.all(at => at % 100 == 0)
      and summary.missed.is_empty()
  })
}

// Of each 100 swaps, one leaves a field behind and one a subtraction. Ten have a third argument.
fn half_swaps(count: Size) {
  changes = List.filled_by(count, n => {
    rest = match n % 100 {
      0 => ".f{n}"
      1 => " - {n}"
      2..=11 => ", why{n}"
      else => ""
    }

    change_of("eq(a{n}, b{n}{rest})", "eq(b{n}, a{n}{rest})")
  })

  run("{count} swaps with slips", changes, Options {}, summary => {
    sizes(summary) == [98, 1, 1].map(share => Size(count * share / 100))
  })
}

fn long_operands() {
  changes = ["x", "y"].map(name => {
    operand = "a.".repeat(10_000) + name
    change_of("n = {operand}.size();", "n = len({operand});")
  })

  run("operands of 10,000 names", changes, Options { unchanged: [changes[0].before] }, summary => {
    sizes(summary) == [2] and summary.missed.size == 1
  })
}

fn many_arguments() {
  changes = ["x", "y"].map(name => {
    rest = List.filled_by(10_000, n => "{name}{n}").join(", ")
    change_of("f({name}, {rest})", "g({rest}, {name})")
  })

  run("calls of 10,000 arguments", changes, Options { unchanged: [changes[0].before] }, summary => {
    sizes(summary) == [2] and summary.missed.size == 1
  })
}

fn whole_files_awaited() {
  var rng = random.new(5), changes = List<Change>()
  for _ in 0..2 {
    text = List.filled_by(5_000, n => "x{n} = get({expression(edit rng)});\n").join("")
    changes.push(change_of(text, text.replace("get", "await get")))
  }

  run("2 changes of 5,000 awaits", changes, Options {}, summary => {
    sizes(summary) == [2] and summary.missed.is_empty()
  })
}

// Of each 100 awaits, one is of the wrong method. Every forgotten call goes on to its next line.
fn stray_calls(count: Size) {
  changes = List.filled_by(count, n => {
    call = if n % 100 == 0 { "self.pay{n}" } else if n % 2 == 0 { "self.get" } else { "db{n}.get" }
    change_of("x{n} = {call}(v{n})", "x{n} = await {call}(v{n})")
  })

  unchanged = List.filled_by(count, n => tokenize("y{n} = {"await ".repeat(n % 2)}q.get(f(v{n}),"))
  run("{count} awaits with strays", changes, Options { unchanged }, summary => {
    sizes(summary) == [count * 99 / 100, count / 100]
      and summary.missed.count(miss => miss.group == 0 and miss.is_cut_short) == count / 2
  })
}

fn long_receivers() {
  changes = ["x", "y"].map(name => {
    call = "{name}.".repeat(10_000) + "get({name})"
    change_of("n = {call};", "n = await {call};")
  })

  run("receivers of 10,000 names", changes, Options { unchanged: [changes[0].before] }, summary => {
    sizes(summary) == [2] and summary.missed.size == 1
  })
}

fn long_call_cut_short() {
  changes = [change_of("f(a)", "f(a, ctx)"), change_of("x = f(b)", "x = f(b, ctx)")]
  stretch = tokenize("f(" + "f(k, ctx), g(n),\n".repeat(20_000))
  run("a call cut short after 20,000 lines", changes, Options { unchanged: [stretch] }, summary => {
    summary.missed.map(miss => miss.is_cut_short) == [true]
  })
}
