import system { FakeStdout }

const before: [u8] = embed "before.txt"
const after: [u8] = embed "after.txt"

test "the sample files give the report that README.md shows" {
  edits = edits_between(before.utf8_lossy(), after.utf8_lossy())
  var stdout = FakeStdout.new()
  with Console = edit stdout { print_summary(edits) }

  expect stdout.out.utf8_lossy().lines() == [
    "5 times: «0»self.assertEqual(«1», «2»)⏎ → «0»assert «1» == «2»⏎",
    "  at lines 3, 4, 5, 12, 16",
    "  missed at line 10: self.assertEqual(refund.state, DONE)",
    "5 times: «0»load_cart(«1»)«2» → «0»load_cart(«1», db)«2»",
    "  at lines 2, 8, 11, 16",
    "  missed at line 13: load_cart(\"cy\")",
    "once, at line 9:",
    "  -     self.assertEqual(refund.cents, 450)",
    "  +     assert refund.cents == 405",
  ]
}

test "a block whose lines can't be paired off is one change" {
  edits = edits_between("a\nb\nc\nd\n", "a\nx\nd\ne\n")
  expect edits.changes == [change_of("b\nc\n", "x\n"), change_of("", "e\n")]
  expect edits.change_lines == [2, 4] and edits.unchanged_lines == [1, 3]
}

test "a miss that's cut short says so" {
  edits = edits_between("old(a)\nold(b)\nold(c,\n  d)\n", "new(a)\nnew(b)\nold(c,\n  d)\n")
  expect condense(edits.changes, edits.unchanged).missed.map(miss => describe(miss, edits))
    == ["line 3: old(c,⏎ (cut short)"]
}

test "a step in a change of several lines is shown at its own line" {
  edits = edits_between(
    "old\nf(old)\nk\nlog()\nk\nlog()\nk\nold + 1\nlog()\nold + 2\n",
    "new\nf(new)\nk\nk\nk\nnew + 1\nnew + 2\n",
  )
  expect lines_by_group(condense(edits.changes, combining: true), edits).has([1, 2, 6, 7])
}
