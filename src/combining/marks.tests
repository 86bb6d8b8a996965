import ../helpers { pattern_of, words }

// Applies a pattern at a place where each hole holds one token. A + marks a token that's new, and
// a ' one that the pattern wrote out but kept.
fn applied(before: Str, after: Str, line: Str, start: Size) -> Text {
  require start + words(before).size <= words(line).size

  effect = Effect(7, pattern_of(before, after))
  size = effect.pattern.before.size
  pieces = List.filled_by(size, at => Span { start: start + at, end: start + at + 1 })
  var text = Marked(words(line))
  _ = effect.apply(Site { span: Span { start, end: start + size }, pieces }, edit text)
  List
    .filled_by(text.tokens.size, at => {
      mark = text.marks[at]
      text.tokens[at] + if mark.is_new { "+" } else if mark.written_by == [7] { "'" } else { "" }
    })
    .join(" ")
}

expect applied("old ( $0 )", "new ( $0 , ctx )", "- old ( a ) ;", 1) == "- new+ (' a ,+ ctx+ )' ;"
expect applied("eq ( 1 , $0 )", "eq ( $0 , 1 )", "eq ( 1 , a )", 0) == "eq' (' a ,' 1' )'"
expect applied("P ( $0 )", "P ( $0 = $0 )", "P ( a )", 0) == "P' (' a =+ a )'"
expect applied("$0 = $0 +", "$0 +=", "a = a + 1", 0) == "a +=+ 1"
