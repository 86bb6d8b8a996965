import ./fit { Matcher }
import ./helpers { pattern_of }

fn widest(before: Str, after: Str) -> Text? {
  (try Matcher.of(wider_forms(pattern_of(before, after))[0])).pattern.text()
}

test "what only surrounds the edit is left off" {
  expect widest("$0 = self . $1 ;", "$0 = this . $1 ;") == "«0»self«1» → «0»this«1»"
  expect widest("x = old ( $0 ) ;", "x = new ( $0 , ctx ) ;")
    == "«0»old(«1»)«2» → «0»new(«1»,ctx)«2»"
  expect widest("$0 = $0 + 1 ;", "$0 += 1 ;") == "«0»«1»=«1»+«2» → «0»«1»+=«2»"
}

test "what the edit carries over is a hole, and an operand keeps its dot" {
  expect widest("len ( a )", "a . size ( )") == "«0»len(«1»)«2» → «0»«1».size()«2»"
  expect widest("$0 . q . size ( )", "len ( $0 . q )") == "«0»«1».size()«2» → «0»len(«1»)«2»"
}

test "an edit that only adds or moves tokens keeps its name" {
  expect widest("x = load ( $0 . id )", "x = load ( $0 . id , db )")
    == "«0»load(«1»)«2» → «0»load(«1»,db)«2»"
  expect widest("t . eq ( g ( 1 ) , $0 )", "t . eq ( $0 , g ( 1 ) )")
    == "«0»eq(«1»,«2»)«3» → «0»eq(«2»,«1»)«3»"
  expect widest("f ( get ( $0 , 1 ) )", "f ( str ( get ( $0 , 1 ) ) )")
    == "«0»get(«1»)«2» → «0»str(get(«1»))«2»"
  expect widest("x = get ( $0 )", "x = - get ( $0 )") == "«0»«1»get(«2»)«3» → «0»-«1»get(«2»)«3»"
}

test "one that has no name keeps its brackets" {
  expect widest("$0 ( $1 ) ;", "$0 ( $1 , ctx ) ;") == "«0»(«1»)«2» → «0»(«1»,ctx)«2»"
}
