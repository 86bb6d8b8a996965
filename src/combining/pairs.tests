import ../tokens { tokenize }

// A ; ends a line.
fn paired(before: Str, after: Str) -> List<Text> {
  change = Change {
    before: tokenize(before.replace(";", "\n")),
    after: tokenize(after.replace(";", "\n")),
  }

  edited_lines(change).map(pair => {
    "{pair.before.of(change.before).join("")}>{pair.after.of(change.after).join("")}".replace(
      "\n",
      "",
    )
  })
}

expect paired("a 1;b;c 1", "a 2;b;c 2") == ["a 1>a 2", "c 1>c 2"]
expect paired("x red;x green;", "x green;x blue;") == ["x red>x green", "x green>x blue"]
expect paired("p;q;a b 1;r;", "a b 2;") == ["p>", "q>", "a b 1>a b 2", "r>"]
expect paired("a b 1;c;", "p;a b 2;c;q;") == [">p", "a b 1>a b 2", ">q"]
