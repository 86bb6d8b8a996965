import ./helpers { pattern_of }

fn cut(pattern: Pattern, ends: Ends) -> Text { without_ends(pattern, ends).text() }

test "to fit changes, only the edit, its brackets and the repeated holes stay" {
  (before, after, kept) = each(
    ("$0 = a . old ( $1 ) ;", "$0 = a . new ( $1 ) ;", "old → new"),
    ("f ( $0 , a ) ;", "f ( $0 ) ;", ",a → "),
    ("f ( old ) . x ;", "f ( new ) . y ;", "(old).x → (new).y"),
    ("if $0 : $1 = $1 + 1", "if $0 : $1 += 1", "«1»=«1»+ → «1»+="),
  )

  pattern = pattern_of(before, after)
  expect cut(pattern, each(Ends.to_propose(pattern), Ends.to_widen(pattern))) == kept
}

test "a proposal also keeps the new partner of a bracket whose old one is deleted" {
  pattern = pattern_of("f ( g ( $0 ) x )", "f ( g ( $0 x )")
  expect cut(pattern, Ends.to_widen(pattern)) == "(«0») → («0»"
  expect cut(pattern, Ends.to_propose(pattern)) == "(«0»)x) → («0»x)"
}

test "for a missed place, the words and brackets stay, and so does what follows an insertion" {
  (before, after, kept) = each(
    ("$0 = a . old ( $1 ) ;", "$0 = a . new ( $1 ) ;", "a.old(«1») → a.new(«1»)"),
    ("$0 ; $1 = $1 + $2", "$0 ; $1 += $2", "«1»=«1»+ → «1»+="),
    ("return ;", "return nil ;", "return; → returnnil;"),
  )

  pattern = pattern_of(before, after)
  expect cut(pattern, Ends.padding(pattern)) == kept
}
