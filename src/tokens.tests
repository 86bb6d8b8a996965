import ./helpers { words }

expect tokenize("").is_empty()

expect tokenize("  a_1 !== f(x);\n")
  == ["  ", "a_1", " ", "!==", " ", "f", "(", "x", ")", ";", "\n"]

expect tokenize("größe.länge") == ["größe", ".", "länge"]

test "the tokens add up to the text" (text: Text) {
  tokens = tokenize(text)
  expect tokens.join("") == text
  expect not tokens.has("")
}

expect is_word("x") and is_word("42") and is_word("\"a b\"") and not is_word("->")
expect is_separator(",") and is_separator("\n") and not is_separator(".")

test "brackets are paired from the inside out, and a stray one has no partner" {
  expect partners(words(`} f ( [ ] ) {`), nesting) == [none, none, 5, 4, 3, 2, none]
}

expect with_brackets_closed(words(`) f ( ( a ) { [`)) == words(`) f ( ( a ) { [ ] } )`)
