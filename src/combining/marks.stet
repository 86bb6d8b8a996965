// Follows each token through a change's steps, to tell what they brought in and where each pattern
// has been applied.

import ../holes { Span }
import ../pattern { Pattern, Piece }
import ../runs { unmoved_runs }
import ../tokens { is_word }

pub data Mark {
  is_new: Bool = false,         // A step brought the token in.
  written_by: List<Size> = [],  // The patterns that wrote it out, even if they only kept it.

  // For each step that only reordered and moved it, the piece of the pattern that it was in,
  // sorted.
  moves: List<Size> = [],
}

pub type Marked { pub readonly tokens: List<Text>, pub readonly marks: List<Mark> }
  claim @marks.size == @tokens.size

pub fn Marked.new(tokens: [Text]) -> Marked {
  claim result.tokens == tokens

  Marked { tokens, marks: List.filled(tokens.size, Mark {}) }
}

pub fn Marked.part(self, span: Span) -> Marked {
  proved require span.is_in(@tokens)
  claim result.tokens == span.of(@tokens)

  Marked { tokens: span.of(@tokens), marks: @marks[span.start..span.end] }
}

// Gives the patterns new numbers, and forgets those that have none.
pub fn Marked.renumbered(self, numbers: Map<Size, Size>) -> Marked {
  marks = @marks.map(mark => {
    Mark { ..mark, written_by: mark.written_by.filter_map(was => numbers.get(was)) }
  })

  Marked { tokens: @tokens, marks }
}

// Returns the token at a position, if a step brought it in.
pub fn Marked.new_token(self, at: Int) -> Str? {
  if (try @marks.get(at)).is_new { @tokens[at] } else { none }
}

// Returns the moves that a span's tokens all made together. Those that a step brought in only count
// if it has no others.
pub fn Marked.moves_of(self, span: Span) -> List<Size> {
  proved require span.is_in(@tokens)

  marks = @marks[span.start..span.end]
  first = marks.first_where(mark => not mark.is_new) else marks.first() else return []
  var shared = copy first.moves
  for mark in marks {
    if shared.is_empty() { break }
    if mark.is_new == first.is_new { shared = in_both(shared, mark.moves) }
  }

  shared
}

fn in_both(a: [Size], b: [Size]) -> List<Size> {
  var found = List<Size>(), rest = b
  for piece in a {
    at = rest.find(piece) else continue
    found.push(piece)
    rest = rest[at + 1..]
  }

  found
}

pub fn Marked.replace(edit self, span: Span, take other: Marked) {
  proved require span.is_in(@tokens)
  claim @tokens.size == old @tokens.size - (span.end - span.start) + old other.tokens.size

  Marked { tokens, marks } = take other
  @tokens.replace_range(span.start, span.end, tokens)
  @marks.replace_range(span.start, span.end, marks)
}

pub fn Marked.append(edit self, tokens: [Text]) {
  @replace(Span { start: @tokens.size, end: @tokens.size }, Marked(tokens))
}

// Does what `steps.read_ahead` does.
pub fn Marked.read_ahead(edit self, unread: [Text], size: Int) -> [Text] {
  from unread
  proved require size >= 0

  count = (size - @tokens.size).clamp(0, unread.size)
  @append(unread[..count])
  unread[count..]
}

// Where one side of a pattern is among some tokens, and where each of its pieces is.
pub data Site { span: Span, pieces: List<Span> }

pub spec fn Site.is_for(self, side: [Piece], tokens: [Text]) -> Bool {
  @pieces.size == side.size and @is_within(tokens.size)
}

pub spec fn Site.is_within(self, size: Int) -> Bool {
  @span.start <= @span.end <= size and every span in @pieces { span.start <= span.end <= size }
}

// A pattern, and what it keeps. For each piece of the after side, `origins` has the piece of the
// before side that it was. That's none for a token that's brought in, or an extra copy of a hole.
pub type Effect {
  pub readonly id: Size,
  pub readonly pattern: Pattern,
  pub readonly origins: List<Size?>,
  pub readonly is_kept: List<Bool>,

  // If the pattern only reorders, these are the pieces of its before side that change places.
  pub readonly moved: Set<Size>,
}
  claim @origins.size == @pattern.after.size and @is_kept.size == @pattern.before.size
  claim every origin in @origins {
    if origin is some(piece) { piece < @pattern.before.size }
  }

pub fn Effect.new(id: Size, take pattern: Pattern) -> Effect {
  claim result.pattern == old pattern

  var origins = List<Size?>.filled(pattern.after.size, none)
  var is_kept = List.filled(pattern.before.size, false)
  for run in unmoved_runs(pattern.sketch()) {
    for offset in 0..run.size {
      origins[run.after + offset] = run.before + offset
      is_kept[run.before + offset] = true
    }
  }

  // A piece that goes from one place and comes in at another has only moved.
  var gone = Map<Piece, List<Size>>()
  for at, piece in reverse pattern.before {
    invariant are_below(gone, pattern.before.size)

    if not is_kept[at] { gone.get_or_insert(piece, []).push(at) }
  }

  for at, piece in pattern.after {
    invariant are_below(gone, pattern.before.size)

    if origins[at] is none and gone.get_or_insert(piece, []).pop() is some(origin) {
      origins[at] = origin
      is_kept[origin] = true
    }
  }

  only_reorders = not is_kept.has(false) and not origins.has(none)
  moved = if only_reorders { out_of_order(origins, pattern) } else { Set() }
  Effect { id, pattern, origins, is_kept, moved }
}

// Returns the holes and words of the before side that pass another, or are passed by one.
fn out_of_order(origins: [Size?], pattern: Pattern) -> Set<Size> {
  parts = origins.filter_map(origin => match try pattern.before.get(try origin) {
    :token(token) if not is_word(token) => none
    else => origin
  })

  var moved = Set<Size>(), highest: Size = 0, lowest: Size = pattern.before.size
  for part in parts {
    if part < highest { moved.add(part) } else { highest = part }
  }

  for part in parts.reversed() {
    if part > lowest { moved.add(part) } else { lowest = part }
  }

  moved
}

spec fn are_below(positions: Map<Piece, List<Size>>, limit: Int) -> Bool {
  every _, each in positions {
    every at in each { at < limit }
  }
}

// Puts the after side in place of the before side at a site. Returns where the after side is.
pub fn Effect.apply(self, site: Site, edit text: Marked) -> Site {
  proved require site.is_for(@pattern.before, text.tokens)
  claim result.is_for(@pattern.after, text.tokens) and result.span.start == site.span.start
  claim text.tokens.size - result.span.end == old text.tokens.size - site.span.end

  var made = Marked([]), pieces = List<Span>()
  for at, piece in @pattern.after {
    invariant pieces.size == at
      and every each in pieces { each.start <= each.end <= made.tokens.size }

    end = made.tokens.size
    made.replace(Span { start: end, end }, @made_of(at, piece, site, text))
    pieces.push(Span { start: end, end: made.tokens.size })
  }

  start = site.span.start
  span = Span { start, end: start + made.tokens.size }
  text.replace(site.span, made)
  Site {
    span,
    pieces: pieces.map(each => Span { start: start + each.start, end: start + each.end }),
  }
}

// Returns the tokens that a piece of the after side stands for.
fn Effect.made_of(self, at: Size, piece: Piece, site: Site, text: Marked) -> Marked {
  proved require at < @origins.size and site.is_for(@pattern.before, text.tokens)

  if @origins[at] is some(origin) {
    var kept = text.part(site.pieces[origin])
    if piece is :token(_) {
      for edit mark in kept.marks { mark.written_by.push(@id) }
    }

    if @moved.has(origin) {
      for edit mark in kept.marks { mark.moves = (mark.moves + [origin]).sorted() }
    }

    return kept
  }

  match piece {
    :token(token) => {
      mark = Mark { is_new: true, written_by: [@id], moves: text.moves_of(site.span) }
      Marked { tokens: [token], marks: [mark] }
    }
    :hole(_) => text.part(site.pieces[@pattern.before.find(piece) else return Marked([])])
  }
}
