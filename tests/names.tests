// A pattern that only adds or moves tokens gets the name that most of its changes share there.
import samechange { Source }
import ./outcome { Blanks, groups, missed_sources }

test "a call is named, though every change has it between brackets" {
  pairs: List<(Text, Text)> = [
    ("if (is_ready(a)) go();", "if (await is_ready(a)) go();"),
    ("while (is_ready(b, c)) wait();", "while (await is_ready(b, c)) wait();"),
    ("check(is_ready(d));", "check(await is_ready(d));"),
    ("log(other(e));", "log(await other(e));"),
  ]

  blanks = each(Blanks.all)
  expect groups(pairs, blanks) == [[0, 1, 2]]
  expect missed_sources(pairs, ["f(is_ready(q));", "if (x > 1) go();"], blanks)
    == [Source.unchanged(0)]
}

test "a blank that most changes share doesn't cost them their name" {
  expect groups([
    ("x = get(a)", "x = str(get(a))"),
    ("return get(b)", "return str(get(b))"),
    ("get(c) + 1", "str(get(c)) + 1"),
    ("y = put(d)", "y = str(put(d))"),
  ]) == [[0, 1, 2]]
}
