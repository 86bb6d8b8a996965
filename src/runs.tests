import ./helpers { change }

fn carried(before: Str, after: Str) -> List<Text> {
  edited = change(before, after)
  var taken = Taken(edited)
  carried_runs(edited, edit taken).map(run => run.before_span().of(edited.before).join(" "))
}

test "runs are found wherever they moved, longest first" {
  expect carried("same ( 1 , a . b ( ) ) ;", "that ( a . b ( ) ) . is ( 1 ) ;")
    == ["a . b ( )", "1"]
}

test "a run has a word, and no separator at its ends" {
  expect carried("a + , b ; c", "x + , b ; y") == ["+ , b"]
  expect carried("a + b", "c + d").is_empty()
}

test "no token is in two runs" {
  expect carried("a", "a + a") == ["a"]
  expect carried("a b c", "a b , b c") == ["a b", "c"]
}

expect carried("f ( a )", "f ( wrap ( a ) )") == ["f", "a"]
