// With combining, a pattern that only adds punctuation is shown only by what makes it just once.
import random
import samechange { Change, condense, tokenize }
import ../src/drawn { one_of }
import ../src/model { gained, written_out }
import ./outcome { Told, told_combining }

test "both quotes stay one pattern, so a lone one is left over and a forgotten place is missed" {
  pairs: List<(Text, Text)> = [
    (`echo $a`, `echo "$a"`),
    (`rm $b;`, `rm "$b";`),
    (`cp $c x`, `cp "$c" x`),
    (`mv $e $f`, `mv "$e" "$f"`),
    (`cat $d`, `cat "$d`),
  ]

  expect told_combining(pairs, [`ls $g`, `ls "$h"`])
    == Told { groups: [[0, 1, 2]], combined: [(3, 2)], leftovers: [4], missed: ["0: $"] }
}

test "signs that are always added together stay one pattern" {
  expect told_combining([
    ("f(a, b)", "f(&a, &b)"),
    ("x = f(c, d)", "x = f(&c, &d)"),
    ("return f(e, g)", "return f(&e, &g)"),
    ("f(h, i)", "f(&h, i)"),
  ]) == Told { groups: [[0, 1, 2]], leftovers: [3], missed: ["change 3: f(&h, i)"] }
}

test "a sign that two changes add just once may be added any number of times" {
  twice = each("f(&c) + f(&d)", "f(&c, &d)")
  expect told_combining([
    ("f(a)", "f(&a)"),
    ("x = f(b)", "x = f(&b)"),
    (twice.replace("&", ""), twice),
  ]) == Told { groups: [[0, 1]], combined: [(2, 2)] }
}

test "changes that add a sign several times don't outvote those that add it once" {
  edited = [each("f(&a)", "h(&a)"), "g(&b)", "f(&c) + f(&d)", "f(&e) - f(&i) * f(&j)"]
  expect told_combining(edited.map(after => (after.replace("&", ""), "{after}")))
    == Told { groups: [[0, 1]], combined: [(2, 2), (3, 3)] }
}

const quotes: List<Text> = [`"`, "'", "|", "**", `\"`]

test "punctuation that's added at both ends is one edit, and half of it is a slip" (seed: u32) {
  set_time_limit(120s)
  var rng = random.new(seed)
  quote = one_of(quotes, edit rng)
  once = rng.sample<Text>(["echo @", "rm @;", "cp @ x", "ls -l @ y"], 2 + rng.below(3))
  times = List.filled_by(rng.below(4), _ => Size(2 + rng.below(2)))
  lines = once + times.map(count => "mv" + " @".repeat(count)) + ["cat @"]
  slip = lines.size - 1
  lacks_first = rng.below(2) == 0
  pairs = List.filled_by(lines.size, at => {
    name = "$v{at}"
    half = if lacks_first { name + quote } else { quote + name }
    edited = if at == slip { half } else { quote + name + quote }
    (lines[at].replace("@", name), lines[at].replace("@", edited))
  })

  expect told_combining(pairs, ["wc $f", "wc {quote}$g{quote}"]) == Told {
    groups: [List.filled_by(once.size, at => Size(at))],
    combined: List.filled_by(times.size, at => (Size(once.size + at), times[at])),
    leftovers: [slip],
    missed: if lacks_first { ["0: $", "change {slip}: $"] } else { ["0: $"] },
  }
}

test "two changes make each listed pattern just once, wherever signs are added" (seed: u32) {
  set_time_limit(120s)
  var rng = random.new(seed)
  changes = List.filled_by(2 + rng.below(4), at => {
    before =
      tokenize(one_of<Text>(["f(a#, b#)", "x = g(c#)", "d#.e#"], edit rng).replace("#", "{at}"))
    var after = copy before
    for _ in 0..1 + rng.below(3) { after.insert(rng.below(after.size + 1), "&") }
    Change { before, after }
  })

  for group in condense(changes, effort: 500, combining: true).groups {
    added = gained(written_out(group.pattern.before), written_out(group.pattern.after))
    expect changes.count(change => gained(change.before, change.after) == added) >= 2
  }
}
