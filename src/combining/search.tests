import ../helpers { pattern_of, words }

const edits: List<(Text, Text)> = [
  ("self", "this"),
  ("len ( $0 )", "$0 . size ( )"),
  ("f ( $0 )", "f ( $0 , ctx )"),
  ("eq ( $0 , $1 )", "eq ( $1 , $0 )"),
  ("->", "."),
  ("f", "g"),
  ("len (", ""),
  (")", ". size ( )"),
]

// Returns the numbers of the edits that make the change, sorted. A / is a line break.
fn used(before: Str, after: Str, effort: Size = 2_000) -> List<Size>? {
  rewrites = List.filled_by(edits.size, id => Rewrite(id, pattern_of(edits[id].0, edits[id].1)))
  change = Change { before: with_breaks(before), after: with_breaks(after) }
  var borrowed = List<read Rewrite>()
  for each in rewrites { borrowed.push(each) }
  steps = try steps_for(change, borrowed, effort)

  var tokens = copy change.before
  for step in steps {
    tokens.replace_range(step.span.start, step.span.end, step.tokens)
  }

  expect tokens == change.after
  steps.map(step => step.id).sorted()
}

fn with_breaks(text: Str) -> List<Text> { words(text).map(word => word.replace("/", "\n")) }

test "steps may be side by side, or one inside another" {
  expect used("self + self", "this + this") == [0, 0]
  expect used("len ( r [ len ( self ) ] )", "r [ this . size ( ) ] . size ( )") == [0, 1, 1]
  expect used("eq ( this . a , self . b )", "eq ( this . b , this . a )") == [0, 3]
}

test "a change with any other edit has no steps, and nor has one with no edit" {
  expect used("len ( self )", "this . size ( ) - 1") is none
  expect used("self - a", "a - this") is none
  expect used("self", "self") is none
}

test "a step may have to wait for one further on" {
  expect used("len ( p -> q -> r )", "p . q . r . size ( )") == [1, 4, 4]
}

test "a place may span lines" {
  expect used("a / f ( self , / b ) / self", "a / f ( this , / b , ctx ) / this") == [0, 0, 2]
  expect used("eq ( a , / / b ) / self", "eq ( / / b , a ) / this") == [0, 3]
  expect used("f ( a , / b )", "g ( a , / b , ctx )") == [2, 5]
}

test "the halves of an edit don't get an operand past its rule" {
  expect used("len ( a + b )", "a + b . size ( )") is none
  expect used("self )", "this . size ( )") == [0, 7]
}

test "effort bounds the search, and a long change needs no more for each token" {
  end = each("/", ";")
  (before, after) = ("len ( self ) {end} ".repeat(500), "this . size ( ) {end} ".repeat(500))
  expect used(before, after, 200)?.size == 1_000
  expect used(before, after, 2) is none
}
