import ../helpers { pattern_of, words }

fn rewrite_of(before: Str, after: Str, calls: Calls = :all_but(Set())) -> Rewrite {
  Rewrite(0, pattern_of("$8 {before} $9", "$8 {after} $9"), calls)
}

fn outcomes(rewrite: Rewrite, text: Marked) -> List<Marked> {
  var budget = Budget { left: 100_000 }, found = List<Marked>()
  for start in 0..=text.tokens.size {
    for site in rewrite.sites(text.tokens, start, edit budget) {
      var edited = copy text
      if rewrite.step(site, edit edited, []) is none {
        expect edited == text
      } else {
        found.push(edited)
      }
    }
  }

  found
}

// Returns all that a line can become by a step of each rewrite in turn.
fn made(rewrites: [Rewrite], line: Str) -> List<Text> {
  var texts: List<Marked> = [Marked(words(line))]
  for rewrite in rewrites { texts = texts.flat_map(text => outcomes(rewrite, text)) }
  Set.of(texts.map(text => text.tokens.join(" "))).keys()
}

test "a step keeps the operand rule, on either side" {
  expect made([rewrite_of("$0 . size", "len ( $0 )")], "a + b . q . size") == ["a + len ( b . q )"]

  unwrap = rewrite_of("len ( $0 )", "$0 . size")
  expect made([unwrap], "len ( a + b ) , c . len ( d ) , len ( e )")
    == ["len ( a + b ) , c . len ( d ) , e . size"]
}

test "a step keeps the argument rule" {
  swap = rewrite_of("eq ( $0 , $1 )", "eq ( $1 , $0 )")
  expect made([swap], "eq ( a , b , eq ( c , d ) )") == ["eq ( a , b , eq ( d , c ) )"]
}

test "a repeated hole holds the same tokens each time" {
  expect made([rewrite_of("$0 = $0 +", "$0 +=")], "a = b . c + 1 ; n = n + 1")
    == ["a = b . c + 1 ; n += 1"]
}

test "a step keeps the call rule, though its call began on an earlier line" {
  awaited = rewrite_of("f ( $0 )", "f ( await $0 )", :only("f"))
  expect made([awaited], "f ( g ( a ) ) + f ( b )") == ["f ( g ( a ) ) + f ( await b )"]

  elsewhere = rewrite_of(")", ", ctx )", :all_but(Set.of(words("f"))))
  for name, count in Map.of_pairs([("f", 0), ("g", 1)]) {
    expect outcomes(elsewhere, Marked([name, "(", "\n", "a", ")"])).size == count
  }
}

test "no step replaces or removes a word that an earlier one brought in" {
  first = rewrite_of("red", "green")
  expect made([first, rewrite_of("green", "blue")], "red green") == ["green blue"]
  expect made([first, rewrite_of("green", "")], "red").is_empty()
  expect made([first, first, rewrite_of("$0 = $0 +", "$0 +=")], "red = red + 1").is_empty()
}

test "a step may keep a word that an earlier one brought in" {
  added = Rewrite(1, pattern_of("new ( $0 )", "new ( $0 , ctx )"))
  expect made([rewrite_of("old", "new"), added], "old ( a )") == ["new ( a , ctx )"]
}

test "no edit is made twice at one place" {
  added = rewrite_of("f ( $0 )", "f ( $0 , ctx )")
  expect made([added, added], "f ( f ( a ) )") == ["f ( f ( a , ctx ) , ctx )"]

  inserted = Rewrite(1, pattern_of("f ( $0 , $1 )", "f ( $0 , ctx , $1 )"))
  expect made([added, inserted], "f ( a )").is_empty()

  wrap = rewrite_of("$0", "Ok ( $0 )")
  expect not made([wrap, wrap], "a").has("Ok ( Ok ( a ) )")
}

test "one call may have several places for an edit among its arguments" {
  borrow = rewrite_of("f ( $0 $1 )", "f ( $0 & $1 )")
  expect made([borrow, borrow], "f ( a , b )").has("f ( & a , & b )")
  expect not made([borrow, borrow], "f ( a , b )").has("f ( & & a , b )")
}

test "sites come shortest first, and there are none unless the budget covers the whole search" {
  swap = rewrite_of("x $0 ; $1 ;", "y $0 ; $1 ;")
  tokens = words("x a ; b ; ( c ) ; d")
  var budget = Budget { left: 1_000 }
  sites = swap.sites(tokens, 0, edit budget)
  expect sites.map(site => site.pieces[2].of(tokens).join(" ")) == ["a", "a", "a ; b"]
  expect sites.map(site => site.pieces[4].of(tokens).join(" ")) == ["b", "b ; ( c )", "( c )"]
  expect budget.left == 900

  var scant = Budget { left: each(0..=100) }
  expect swap.sites(tokens, 0, edit scant).is_empty() and scant.left == 0
}
