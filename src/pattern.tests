import ./helpers { change, pattern_of, words }

test "a hole may be moved, repeated or left empty" {
  larger = pattern_of("$0 max ( $1 , $2 )", "$0 $2 > $1 ? $2 : $1")
  expect larger.fill([words(""), words("a . x"), words("b")])
    == change("max ( a . x , b )", "b > a . x ? b : a . x")
}

test "a pattern is written with its holes numbered" {
  rename = pattern_of("old ( $0 )", "new ( $0 )")
  expect rename.text() == "old(«0») → new(«0»)"
  expect rename.text(" ") == "old ( «0» ) → new ( «0» )"
}

expect pattern_of("«0»", "x").text() == "««0» → x"
