import ./drawn { Token, texts }

test "it agrees with looking at every list" (lists: List<List<Token>>, wanted: List<Token>) {
  var index = Index(), expected = List<Size>()
  for at, list in lists {
    index.add(texts(list))
    if wanted.all(token => list.has(token)) { expected.push(at) }
  }

  expect index.with_all(texts(wanted)) == expected
}
