// With combining, a pattern that only adds punctuation is shown only by what makes it just once.
import ./outcome { Told, told }

test "both quotes stay one pattern, so a lone one is left over and a forgotten place is missed" {
  pairs: List<(Text, Text)> = [
    (`echo $a`, `echo "$a"`),
    (`rm $b;`, `rm "$b";`),
    (`cp $c x`, `cp "$c" x`),
    (`mv $e $f`, `mv "$e" "$f"`),
    (`cat $d`, `cat "$d`),
  ]

  expect told(pairs, [`ls $g`, `ls "$h"`])
    == Told { groups: [[0, 1, 2]], combined: [(3, 2)], leftovers: [4], missed: ["0: $"] }
}

test "signs that are always added together stay one pattern" {
  expect told([
    ("f(a, b)", "f(&a, &b)"),
    ("x = f(c, d)", "x = f(&c, &d)"),
    ("return f(e, g)", "return f(&e, &g)"),
    ("f(h, i)", "f(&h, i)"),
  ]) == Told { groups: [[0, 1, 2]], leftovers: [3] }
}

test "a sign that two changes add just once may be added any number of times" {
  twice = each("f(&c) + f(&d)", "f(&c, &d)")
  expect told([("f(a)", "f(&a)"), ("x = f(b)", "x = f(&b)"), (twice.replace("&", ""), twice)])
    == Told { groups: [[0, 1]], combined: [(2, 2)] }
}
