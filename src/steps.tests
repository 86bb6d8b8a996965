import ./helpers { pattern_of, words }

fn replayed_text(steps: [Step], before: Str) -> Text? {
  patterns = [pattern_of("len ( $0 )", "$0 . size ( )"), pattern_of("self", "this")]
  groups = patterns.map(pattern => Group { pattern, occurrences: [] })
  (try replay(groups, steps, words(before))).join(" ")
}

fn unwrap() -> Step {
  Step { group: 0, start: 1, end: 7, fillings: [words("self . q")] }
}

test "a step's place is among the tokens that the earlier steps left" {
  rename = Step { group: 1, start: 1, end: 2, fillings: [] }
  expect replayed_text([unwrap(), rename], "- len ( self . q ) ;") == "- this . q . size ( ) ;"
}

test "a step that doesn't fit its place isn't replayed" {
  step = each(
    Step { ..unwrap(), group: 2 },
    Step { ..unwrap(), start: 0 },
    Step { ..unwrap(), start: 8 },
    Step { ..unwrap(), end: 9 },
    Step { ..unwrap(), fillings: [] },
    Step { ..unwrap(), fillings: [words("self . p")] },
  )

  expect replayed_text([step], "- len ( self . q ) ;") is none
}
