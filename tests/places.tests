// Compares the missed places of drawn patterns with a slow account of NOTES.md's rules for them,
// which tries every cut of every run of tokens.
import random
import samechange { Change, Group, Pattern, Piece, Source, Summary, condense }
import ../src/drawn { Token, alphabet, any_pattern, one_of, texts, up_to }
import ../src/model { Way, gained, spelled, ways_to_cut, written_out }

data Run { start: Size, end: Size, is_cut_short: Bool = false }

test "a line is missed wherever a pattern fits and its edit is lacking, and only where it fits" (
  seed: u32,
) {
  var rng = random.new(seed)
  for _ in 0..5 {
    (changes, lines) = changes_and_lines(edit rng)
    summary = condense(changes, lines)
    for number, group in summary.groups {
      for at, line in lines {
        reported = missed_runs(summary, number, :unchanged(at))
        fitting = fitting_runs(group, line)
        expect reported.all(run => fitting.has(run))

        // Of the runs that start at one token, only one is listed.
        for start, runs in fitting.group_by(run => run.start) {
          times = reported.count(run => run.start == start)
          expect times == 1
            or (times == 0 and runs.any(run => may_be_finished(group.pattern, line, run)))
            or (times == 0 and runs[0].is_cut_short and may_show_edit(group.pattern, line))
        }
      }
    }
  }
}

test "a line is missed alike in a change that left it alone, and not in one that wrote it" (
  seed: u32,
) {
  var rng = random.new(seed)
  for _ in 0..5 {
    (changes, lines) = changes_and_lines(edit rng)
    line = one_of(lines, edit rng)
    beside = Change { before: line + ["x"], after: line + ["y"] }
    writing = Change { before: ["z"], after: beside.after }
    summary = condense([beside, writing] + changes, [beside.after])
    for number, group in summary.groups {
      // A place that's cut short takes in the edited token, which may be part of a reordering.
      (sought, result) = looked_for(group.pattern)
      only_reorders = written_out(group.pattern.before[sought.start..sought.end]).sorted()
        == written_out(group.pattern.after[result.start..result.end]).sorted()
      expect missed_runs(summary, number, :change(0))
        == missed_runs(summary, number, :unchanged(0))
          .filter(run => not (only_reorders and run.is_cut_short))
      expect missed_runs(summary, number, :change(1)).is_empty()
    }
  }
}

// The changes are made from one pattern. The lines are both sides of two of them, as if one copy
// had been forgotten and one finished, and some others that are much like them. Each is also there
// with its end cut off.
fn changes_and_lines(edit rng: random.Rng) -> (List<Change>, List<List<Text>>) {
  tokens = alphabet(edit rng)
  var pattern = any_pattern(tokens, edit rng)
  if rng.below(3) == 0 {
    pattern = Pattern { before: in_call("a", pattern.before), after: in_call("b", pattern.after) }
  }

  if rng.below(3) == 0 {
    pattern.after = with_insertions(pattern.before, tokens, edit rng)
  }

  made = List.filled_by(6, _ => {
    pattern.fill(List.filled_by(3, _ => texts(up_to(2, tokens + [Token.b, Token.c], edit rng))))
  })

  var lines = made[..2].map(change => change.before) + made[..2].map(change => change.after)
  for other in made[4..] {
    lines.push(texts(up_to(2, tokens, edit rng)) + other.before + texts(up_to(2, tokens, edit rng)))
  }

  (made[..4], lines + lines.map(line => copy line[..rng.below(line.size + 1)]))
}

fn in_call(name: Str, side: [Piece]) -> List<Piece> {
  [Piece.token(name), Piece.token("(")] + side + [Piece.token(")")]
}

fn with_insertions(take side: List<Piece>, tokens: [Token], edit rng: random.Rng) -> List<Piece> {
  added = one_of(tokens, edit rng).written
  for _ in 0..1 + rng.below(2) { side.insert(rng.below(side.size + 1), :token(added)) }
  side
}

fn missed_runs(summary: Summary, group: Size, source: Source) -> List<Run> {
  summary.missed
    .filter(miss => miss.group == group and miss.source == source)
    .map(miss => Run { start: miss.start, end: miss.end, is_cut_short: miss.is_cut_short })
}

fn fitting_runs(group: Group, line: [Text]) -> List<Run> {
  pattern = group.pattern
  (sought, _) = looked_for(pattern)
  pieces = pattern.before[sought.start..sought.end]
  if written_out(pieces).all(token => is_separator(token)) { return [] }

  leads = group.occurrences.map(each => {
    copy spelled(pattern.before[..sought.start], model.way_of(each.fillings)).last_items(1)
  })

  whole = runs_in(line).filter(run => {
    lead = line[..run.start]
    (not is_vague(pattern) or leads.has(lead.last_items(1)))
      and ways_to_cut(pieces, line[run.start..run.end])
        .any(way => keeps_rules(pattern, pieces, way, lead))
  })

  cut_short = runs_in(line).filter(run => {
    run.end == line.size
      and not whole.any(other => other.start == run.start)
      and with_and_without_breaks(line[run.start..])
        .flat_map(tokens => ways_to_go_on(pieces, tokens))
        .any(way => keeps_rules(pattern, pieces, way, line[..run.start]))
  })

  whole + cut_short.map(run => Run { ..run, is_cut_short: true })
}

fn with_and_without_breaks(tokens: [Text]) -> List<List<Text>> {
  if tokens.last() != "\n" { return [copy tokens] }
  with_and_without_breaks(tokens[..tokens.size - 1]) + [copy tokens]
}

fn keeps_rules(pattern: Pattern, pieces: [Piece], way: Way, lead: [Text]) -> Bool {
  way.all((hole, held) => model.may_hold(pattern, hole, held, :missing))
    and model.has_whole_operands(pattern, pieces, way, lead, :missing)
}

// Returns ways to fill the pieces that give these tokens and then more. The tokens have to end
// inside a pair of the pieces' brackets, and after all of their words, of which there's one at
// least.
fn ways_to_go_on(pieces: [Piece], tokens: [Text]) -> List<Way> {
  var ways = List<Way>()
  for end in 1..pieces.size {
    if not has_word(pieces[..end]) or has_word(pieces[end..]) { continue }
    if not model.is_between_pair(pieces[..end] + [Piece.hole(0)] + pieces[end..], end) { continue }
    ways.append(ways_to_begin(pieces[..end], tokens))
  }

  for edit way in ways {
    for piece in pieces {
      if piece is :hole(hole) and not way.has(hole) { way[hole] = ["c"] }
    }
  }

  ways
}

// Returns ways to fill the pieces that give the tokens. A last hole may go on, to close its
// brackets or to finish what it repeats.
fn ways_to_begin(pieces: [Piece], tokens: [Text]) -> List<Way> {
  last = pieces[pieces.size - 1]
  if last is :token(_) { return ways_to_cut(pieces, tokens) }

  most_open = tokens.count(token => model.opens(token))
  var endings = List.filled_by(most_open + 1, count => List.filled<Text>(count, ")"))
  if pieces.count(piece => piece == last) > 1 {
    endings.append(runs_in(tokens).map(run => copy tokens[run.start..run.end]))
  }

  endings
    .flat_map(ending => ways_to_cut(pieces, tokens + ending))
    .filter(way => spelled(pieces[..pieces.size - 1], way).size <= tokens.size)
}

fn has_word(pieces: [Piece]) -> Bool { written_out(pieces).any(token => model.is_word(token)) }

// Whether the line may be read as having what the pattern adds. This is generous, and
// finished.tests says exactly which places of a real refactoring are finished.
fn may_be_finished(pattern: Pattern, line: [Text], place: Run) -> Bool {
  added = gained(written_out(pattern.before), written_out(pattern.after))
  deleted = gained(written_out(pattern.after), written_out(pattern.before))
  if added.size <= deleted.size { return false }

  repeats_insertion =
    deleted.is_empty() and added.all(token => added.count(other => other == token) >= 2)
  if repeats_insertion and added.all(token => model.closes(token) or line.has(token)) {
    return true
  }

  (sought, result) = looked_for(pattern)
  whole = pattern.after[result.start..result.end]

  // It may have any number of arguments, unless their separators are all that's added.
  [was, now] = [pattern.before[sought.start..sought.end], whole].map(with_rows_joined) else never
  sides = if written_out(now).size > written_out(was).size {
    [copy whole, now][..]
  } else {
    [copy whole][..]
  }

  is_wrap = added.any(token => model.opens(token))
  bare = if is_wrap and deleted.is_empty() { with_anything_wrapped(whole, added) } else { [] }
  runs_in(line).any(run => {
    wraps = if is_wrap { [copy whole] + bare } else { [] }
    forms = wraps.flat_map(wrap => forms_of_wrap(wrap, run.end == line.size))
    run.start < place.end and place.start < run.end and (forms + sides + bare).any(form => {
      not ways_to_cut(form, line[run.start..run.end]).is_empty()
    })
  })
}

// Returns the ways to put a hole for some pieces behind an opening bracket, and still have all the
// tokens that were added.
fn with_anything_wrapped(side: [Piece], added: [Text]) -> List<List<Piece>> {
  runs_in(side.map(_ => Text()))
    .filter(run => written_out(side[..run.start]).any(token => model.opens(token)))
    .map(run => side[..run.start] + [Piece.hole(9)] + side[run.end..])
    .filter(form => gained(written_out(form), added).is_empty())
}

// Leaves one hole for each row of holes that have only a comma and blanks between them.
fn with_rows_joined(side: [Piece]) -> List<Piece> {
  for run in runs_in(side.map(_ => Text())) {
    row = side[run.start..run.end]
    visible = row.filter(piece => not (piece is :token(token) and token.is_blank()))
    if row is [:hole(_), ..] and row.last() is some(:hole(_)) and visible is [_, :token(","), _] {
      return with_rows_joined(side[..run.start + 1] + side[run.end..])
    }
  }

  side
}

// Whether a line that's cut short may be read as showing the edit, with any number of arguments.
fn may_show_edit(pattern: Pattern, line: [Text]) -> Bool {
  (sought, result) = looked_for(pattern)
  before = pattern.before[sought.start..sought.end]
  after = pattern.after[result.start..result.end]
  has_start(before, after, line)
    or has_start(with_rows_joined(before), with_rows_joined(after), line)
}

// Whether the line has a start of `side` that `before` doesn't begin with, and what's still to come
// is only how `before` ends.
fn has_start(before: [Piece], side: [Piece], line: [Text]) -> Bool {
  for end in 1..=side.size {
    (shown, to_come) = (shape(side[..end]), marks(side[end..]))
    if side[end - 1] is :hole(_) or shape(before).first_items(end) == shown { continue }
    if marks(before).last_items(to_come.size) != to_come { continue }
    if runs_in(line).any(run => not ways_to_cut(side[..end], line[run.start..run.end]).is_empty()) {
      return true
    }
  }

  false
}

fn shape(pieces: [Piece]) -> List<Piece> {
  pieces.map(piece => if piece is :hole(_) { Piece.hole(0) } else { piece })
}

fn marks(pieces: [Piece]) -> List<Text> {
  written_out(pieces).filter(token => not token.is_blank() and not model.closes(token))
}

// A wrap may lack the brackets around it, and a line may end ahead of one of its closing brackets.
fn forms_of_wrap(side: [Piece], ends_line: Bool) -> List<List<Piece>> {
  var forms = List<List<Piece>>()
  for end in 1..side.size {
    if not (side[end] is :token(token) and model.closes(token)) { continue }
    if side[0] is :token(first) and model.opens(first) { forms.push(side[1..end]) }
    if ends_line { forms.push(side[..end]) }
  }

  forms
}

// Returns the pieces of each side that are left without the surroundings that both sides have, and
// without the holes at the ends, which could hold anything.
fn looked_for(pattern: Pattern) -> (Run, Run) {
  var before = copy pattern.before, after = copy pattern.after, dropped: Size = 0
  while before.first() is some(piece)
      and after.first() == piece
      and is_surrounding(piece, pattern) {
    before.remove(0)
    after.remove(0)
    dropped += 1
  }

  // The piece where the sides first differ stays, even if it only follows an insertion. What
  // both sides start with isn't their end too, so all of a deletion stays.
  while not before.is_empty()
      and after.first_items(before.size - 1) != before[..before.size - 1]
      and before.first_items(after.size) != after
      and before.last() is some(piece)
      and after.last() == piece
      and is_surrounding(piece, pattern) {
    _ = before.pop()
    _ = after.pop()
  }

  (
    without_end_holes(pattern.before, Run { start: dropped, end: dropped + before.size }),
    without_end_holes(pattern.after, Run { start: dropped, end: dropped + after.size }),
  )
}

fn without_end_holes(side: [Piece], run: Run) -> Run {
  telling = List
    .filled_by(run.end - run.start, n => run.start + n)
    .filter(at => side[at] is :token(_) or side.count(piece => piece == side[at]) > 1)
  first = telling.first() else return Run { start: 0, end: 0 }
  Run { start: first, end: telling[telling.size - 1] + 1 }
}

fn is_surrounding(piece: Piece, pattern: Pattern) -> Bool {
  match piece {
    :token(token) => is_separator(token) or token == "="
    :hole(_) => not model.is_repeated(pattern, piece)
  }
}

// The pattern has no word on its before side, and deletes only brackets and separators.
fn is_vague(pattern: Pattern) -> Bool {
  before = written_out(pattern.before)
  not before.any(token => model.is_word(token)) and before.all(token => {
    pattern.after.has(:token(token))
      or is_separator(token)
      or model.opens(token)
      or model.closes(token)
  })
}

fn is_separator(token: Str) -> Bool { token is "," | ";" or token.is_blank() }

fn runs_in(line: [Text]) -> List<Run> {
  var runs = List<Run>()
  for start in 0..line.size {
    for end in start + 1..=line.size { runs.push(Run { start, end }) }
  }

  runs
}
