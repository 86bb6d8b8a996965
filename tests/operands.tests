// The operand rule: what a pattern moves, wraps or unwraps ahead of a dot is the whole operand.
import ./outcome { Blanks, groups }

const right_edits: List<(Text, Text)> = [
  ("n = items.size();", "n = len(items);"),
  ("if (rows[0].size() > 1) stop();", "if (len(rows[0]) > 1) stop();"),
  ("k = 1 + self.q.size();", "k = 1 + len(self.q);"),
]

test "wrapping more or less than the operand is left over" {
  var pairs = right_edits
  pairs.push(("t = base + items.size();", "t = len(base + items);"))
  pairs.push(("k = self.q.size();", "k = self.len(q);"))
  expect groups(pairs, each(Blanks.all)) == [[0, 1, 2]]
}

test "unwrapping what isn't one operand is left over" {
  var pairs = right_edits.map(((before, after)) => (after, before))
  pairs.push(("t = len(a + b);", "t = a + b.size();"))
  expect groups(pairs, each(Blanks.all)) == [[0, 1, 2]]
}

test "two right edits are a group beside a botched one" {
  expect groups([
    ("n = a.size();", "n = len(a);"),
    ("m = b.size();", "m = len(b);"),
    ("t = base + c.size();", "t = len(base + c);"),
  ]) == [[0, 1]]
}
