// Sorts out the fits that break the argument rule. Calls with more arguments than their pattern has
// holes for get a pattern of their own, and so do edits that stop partway through an argument.

part proofs/arguments

import ./draft { Draft, Fit, is_recut, replacing_keeps_right }
import ./edges { Edges }
import ./filling { covered, filled_join, held, other_spans_are_ignored, tokens_fill_as_themselves }
import ./holes { Span, argument_holes, enclosed_holes }
import ./operands { operand_holes }
import ./pattern { Change, Piece }
import ./runs { common_prefix }
import ./tighten { SharedToken, with_written }
import ./tokens { nesting }

// Returns a draft for each way that the fits spread their arguments over the holes. Every fit keeps
// the argument rule in its draft.
pub fn by_argument_count(draft: Draft, changes: [Change]) -> List<Draft> {
  proved require draft.is_sound(changes)
  claim never panics
  claim terminates
  claim every each in result { each.is_sound(changes) }

  holes = holes_to_split(draft, changes)
  var fits_by_counts = Map<List<Int>, List<Fit>>()
  for nth, fit in draft.fits {
    invariant every key, fits in fits_by_counts {
      fits.size > 0 and fits.all_distinct(each => each.change) and every each in fits {
        draft.fits[..nth].has(each) and has_counts(each, holes, key, changes)
      }
    }

    counts = holes.map(hole => arguments_in(fit, hole, changes).size)
    prove has_counts(fit, holes, counts, changes)
    prove every earlier in draft.fits[..nth] { earlier.change != fit.change }
    fits_by_counts.get_or_insert(counts, []).push(fit)
  }

  var drafts = List<Draft>()
  for counts, fits in fits_by_counts {
    invariant every each in drafts { each.is_sound(changes) }

    drafts.push(
      with_holes_split(Draft { pattern: copy draft.pattern, fits }, holes, counts, changes)
    )
  }

  drafts
}

fn with_holes_split(draft: Draft, holes: [Size], counts: [Int], changes: [Change]) -> Draft {
  require counts.size == holes.size
  proved require draft.is_sound(changes) and draft.fits.size > 0
  proved require every fit in draft.fits { has_counts(fit, holes, counts, changes) }
  claim result.is_sound(changes)

  var split = copy draft, replacements = Map<Size, List<Piece>>()
  for nth, hole in holes {
    invariant split.pattern == draft.pattern and split.fits.size == draft.fits.size
    invariant every at, fit in split.fits {
      fit.spans.size == split.fits[0].spans.size
        and is_recut(draft.fits[at], fit, replacements, changes)
    }

    arguments = draft.fits.map(fit => arguments_in(fit, hole, changes))
    spec had = split.fits
    spec replaced = replacements
    replacements[hole] = add_holes(edit split.fits, arguments, counts[nth], changes)
    prove every at, fit in split.fits { is_recut(draft.fits[at], fit, replacements, changes) } by {
      more_spans_keep_recut(draft.fits[at], had[at], fit, replaced, changes)
    }
  }

  split.replace_holes(replacements)
  proof replacing_keeps_right(draft, split, replacements, changes, split.fits[0].spans.size)
  split.renumber(proof_only(changes))
  split
}

// If no fit has a whole operand, it may be the last of several arguments, as in `eq(3, a.size())` →
// `has_size(3, a)`.
fn holes_to_split(draft: Draft, changes: [Change]) -> List<Size> {
  proved require draft.is_sound(changes)
  claim every hole in result { hole < draft.pattern.holes() }

  var holes = Set.of(argument_holes(draft.pattern))
  if not draft.has_a_whole_operand(changes) {
    in_calls =
      enclosed_holes(draft.pattern.before).intersection(enclosed_holes(draft.pattern.after))
    holes.extend(operand_holes(draft.pattern).filter(hole => in_calls.has(hole)))
  }

  holes.keys()
}

// Returns the parts of a filling that lie between the commas outside its own brackets.
fn arguments_in(fit: Fit, hole: Size, changes: [Change]) -> List<Span> {
  proved require fit.is_in(changes) and hole < fit.spans.size

  spec source = changes[fit.change].before

  claim are_between_commas(result, source) and extent(result) == fit.spans[hole]
  claim result.size == 1 + outer_commas(covered(fit.spans[hole], source))

  whole = fit.spans[hole]
  filling = fit.filling(changes, hole)
  var arguments = List<Span>(), start = whole.start, open = 0
  for at, token in filling {
    invariant open == open_brackets(filling[..at]) and arguments.size == outer_commas(filling[..at])

    open = max(open + nesting(token), 0)
    if token == "," and open == 0 {
      arguments.push(Span { start, end: whole.start + at })
      start = whole.start + at + 1
    }
  }

  arguments.push(Span { start, end: whole.end })
  arguments
}

// Gives each fit a new hole for each of its `arguments`. Returns those holes, with the commas
// between them and the blanks that all the fits have after a comma.
fn add_holes(
  edit fits: List<Fit>,
  arguments: [List<Span>],
  count: Int,
  changes: [Change],
) -> List<Piece> {
  proved require are_arguments_of(fits, arguments, count, changes)
  claim fits.size == old fits.size
  claim every at, fit in fits {
    has_more_spans((old fits)[at], fit, changes)
      and fit.spans.size == fits[0].spans.size
      and fit.spells(result, extent(arguments[at]), changes)
  }

  var pieces = List<Piece>()
  for nth in 0..count {
    invariant are_arguments_of(fits, arguments, count, changes)
    invariant every at, fit in fits {
      has_more_spans((old fits)[at], fit, changes)
        and fit.spells(pieces, first_few(arguments[at], nth), changes)
    }

    hole = fits[0].spans.size
    gap = if nth == 0 { [] } else { shared_gap(fits, arguments, nth, changes) }
    written = gap.map(token => Piece.token(token))
    spec had = fits
    for at, spans in arguments {
      invariant fits.size == had.size and every later in at..fits.size { fits[later] == had[later] }
      invariant every done in 0..at {
        has_more_spans(had[done], fits[done], changes)
          and fits[done].spans.size == hole + 1
          and fits[done].spells(
            pieces + written + [Piece.hole(hole)],
            first_few(arguments[done], nth + 1),
            changes,
          )
      }

      fits[at].spans.push(Span {
        start: with_gap(spans, nth).start + gap.size,
        end: spans[nth].end,
      })

      proof spells_one_more(had[at], fits[at], pieces, written, gap, first_few(spans, nth), changes)
    }

    pieces.append(written)
    pieces.push(:hole(hole))
  }

  pieces
}

// Returns the nth argument, with the comma ahead of it if there is one.
fn with_gap(spans: [Span], nth: Size) -> Span {
  require nth < spans.size

  if nth == 0 { spans[0] } else { Span { start: spans[nth - 1].end, end: spans[nth].end } }
}

// Returns the comma ahead of the nth argument, and the blanks that every fit has after it.
fn shared_gap(fits: [Fit], arguments: [List<Span>], nth: Size, changes: [Change]) -> List<Text> {
  proved require arguments.size > 0
    and 0 < nth < arguments[0].size
    and are_arguments_of(fits, arguments, arguments[0].size, changes)
  claim every at, fit in fits {
    result.is_prefix_of(with_gap(arguments[at], nth).of(changes[fit.change].before))
  }

  first = with_gap(arguments[0], nth).of(changes[fits[0].change].before)
  var size = 1 + (first[1..].find_where(token => not token.is_blank()) else (first.size - 1))
  for at, fit in fits {
    size = common_prefix(first[..size], with_gap(arguments[at], nth).of(changes[fit.change].before))
  }

  first[..size]
}

// Returns a draft for each token that two or more fits stop short at, with that token written out.
// Fits that stop at it outside brackets come along.
pub fn by_stop(draft: Draft, changes: [Change]) -> List<Draft> {
  proved require draft.is_ready(changes)
  claim every each in result { each.is_sound(changes) }

  edges = Edges.of(draft.pattern)
  var stop_by_change = Map<Size, (Size, Text)>()
  var places_by_stop = Map<(Size, Text), Map<Size, Size>>()
  for fit in draft.fits {
    invariant every key, places in places_by_stop {
      SharedToken { hole: key.0, token: key.1, places }.suits(draft.fits, changes)
    }

    change = changes[fit.change]
    for stop in fit.stops(edges, draft.pattern, change) {
      hole = fit.spans.find_where(span => span.start <= stop.at < span.end) else continue
      key = (hole, change.before[stop.at])
      places_by_stop.get_or_insert(key, Map())[fit.change] = stop.at
      if stop.is_in_brackets { stop_by_change[fit.change] = key }
    }
  }

  // A fit that stops short several times is mended one token at a time.
  needed = Set.of(stop_by_change.values())
  places_by_stop.retain((key, places) => needed.has(key) and places.size >= 2)
  places_by_stop.map((key, places) => {
    with_written(draft, SharedToken { hole: key.0, token: key.1, places }, changes, :keep_operands)
  })
}
