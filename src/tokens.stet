// A simple tokenizer, and the little that the search knows about tokens, whoever made them.

const word_bytes = ascii_set_where(c => c.is_letter() or c.is_digit() or c == '_')
const operator_bytes = ascii_set("+-*/%=<>!&|^~:")
const blank_bytes = ascii_set(" \t")

// Splits text into words, runs of operator signs, runs of blanks and single other characters.
// Nothing is dropped, so an edit to spacing is still an edit. All that isn't ASCII counts as a
// letter.
pub fn tokenize(text: Str) -> List<Text> {
  var tokens = List<Text>(), start = 0
  for at in 1..=text.size {
    if at == text.size or not stay_together(text[at - 1], text[at]) {
      tokens.push(text[start..at])
      start = at
    }
  }

  tokens
}

fn stay_together(left: u8, right: u8) -> Bool {
  (is_word_byte(left) and is_word_byte(right))
    or (operator_bytes.has(left) and operator_bytes.has(right))
    or (blank_bytes.has(left) and blank_bytes.has(right))
}

fn is_word_byte(byte: u8) -> Bool { byte >= 0x80 or word_bytes.has(byte) }

// Whether a token is a name, a number or the like, as opposed to punctuation. A no-break space has
// the bytes of a word, but isn't one.
pub fn is_word(token: Str) -> Bool { token.bytes.any(is_word_byte) and not token.is_blank() }

// Whether a token only stands between things, as blanks and commas do.
pub fn is_separator(token: Str) -> Bool { token == "," or token == ";" or token.is_blank() }

// Returns 1 for an opening bracket, -1 for a closing one, and 0 for any other token.
pub fn nesting(token: Str) -> Int {
  if token.size != 1 { return 0 }

  match token[0] {
    '(' | '[' | '{' => 1
    ')' | ']' | '}' => -1
    else => 0
  }
}

pub proof fn word_is_no_mark(token: Text) {
  claim if is_word(token) { not is_separator(token) and nesting(token) == 0 }
}

// Returns the position of each bracket's partner. A change is only a fragment of a file, so a
// bracket may have none.
pub fn partners<T>(items: [T], nesting_of: pure fn(T) -> Int) -> List<Size?> {
  claim result.size == items.size
  claim every at, partner in result {
    if partner is some(other) {
      other < items.size and nesting_of(items[at]) != 0 and nesting_of(items[other]) != 0
    }
  }

  var found = List<Size?>.filled(items.size, none), open = List<Size>()
  for at, item in items {
    nests = nesting_of(item)
    if nests > 0 { open.push(at) }
    if nests < 0 and open.pop() is some(opening) {
      found[opening] = at
      found[at] = opening
    }
  }

  found
}

pub fn is_balanced(tokens: [Text]) -> Bool {
  tokens.count(token => nesting(token) != 0)
    == partners(tokens, nesting).count(partner => partner is not none)
}

// Returns the tokens, and then a closing bracket for each one that they leave open.
pub fn with_brackets_closed(tokens: [Text]) -> List<Text> {
  paired = partners(tokens, nesting)
  var closed = copy tokens
  for at, token in reverse tokens {
    if nesting(token) > 0 and paired[at] is none { closed.push(closing_bracket(token)) }
  }

  closed
}

pub table closing_bracket(opening: Str) -> Str {
  "("  => ")"
  "["  => "]"
  else => "}"
}

pub fn without_last_blanks(tokens: [Text]) -> [Text] {
  last = tokens.find_last_where(token => not token.is_blank()) else return []
  tokens[..last + 1]
}

pub fn without_last_breaks(tokens: [Text]) -> [Text] {
  claim result.size <= tokens.size and result == tokens[..result.size]

  last = tokens.find_last_where(token => not is_line_break(token) and token != "\r") else return []
  tokens[..last + 1]
}

pub fn is_line_break(token: Str) -> Bool { token.has('\n') and token.is_blank() }

// Whether a token is a blank within a line.
pub fn is_space(token: Str) -> Bool { token.is_blank() and not token.has('\n') }

// Returns the position of the last opening bracket that hasn't been closed.
pub fn innermost_open_bracket(tokens: [Text]) -> Size? {
  claim if result is some(at) { at < tokens.size }

  var depth = 0
  for at, token in reverse tokens {
    depth += nesting(token)
    if depth > 0 { return at }
  }

  none
}
