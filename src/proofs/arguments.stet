// Why a draft stays sound when its holes are split at their commas.
part of arguments

// The fit has `counts[n]` arguments in `holes[n]`.
spec fn has_counts(fit: Fit, holes: [Size], counts: [Int], changes: [Change]) -> Bool {
  fit.is_in(changes) and counts.size == holes.size and every nth, hole in holes {
    hole < fit.spans.size
      and counts[nth] == 1 + outer_commas(covered(fit.spans[hole], changes[fit.change].before))
  }
}

spec fn open_brackets(tokens: [Text]) -> Int {
  claim 0 <= result <= tokens.size

  last = tokens.last() else return 0
  max(open_brackets(tokens[..tokens.size - 1]) + nesting(last), 0)
}

spec fn outer_commas(tokens: [Text]) -> Int {
  last = tokens.last() else return 0
  outer_commas(tokens[..tokens.size - 1]) + Int(last == "," and open_brackets(tokens) == 0)
}

spec fn are_between_commas(spans: [Span], tokens: [Text]) -> Bool {
  spans.size > 0 and every at, span in spans {
    span.is_in(tokens)
      and (at == 0 or (span.start == spans[at - 1].end + 1 and tokens[span.start - 1] == ","))
  }
}

// The run from the first span to the last.
spec fn extent(spans: [Span]) -> Span {
  Span { start: spans.first()?.start else 0, end: spans.last()?.end else 0 }
}

spec fn has_more_spans(was: Fit, now: Fit, changes: [Change]) -> Bool {
  now.change == was.change and now.is_in(changes) and was.spans.is_prefix_of(now.spans)
}

proof fn more_spans_keep_recut(
  first: Fit,
  was: Fit,
  now: Fit,
  replacements: Map<Size, List<Piece>>,
  changes: [Change],
) {
  require is_recut(first, was, replacements, changes), has_more_spans(was, now, changes)
  claim is_recut(first, now, replacements, changes)

  prove every hole, pieces in replacements {
    if hole < first.spans.size { now.spells(pieces, first.spans[hole], changes) }
  } by {
    other_spans_are_ignored(pieces, was.spans, now.spans, changes[now.change].before)
  }
}

proof fn spells_one_more(
  was: Fit,
  now: Fit,
  pieces: [Piece],
  written: [Piece],
  gap: [Text],
  done: Span,
  changes: [Change],
) {
  require has_more_spans(was, now, changes), now.spans.size == was.spans.size + 1

  spec source = changes[now.change].before
  spec added = now.spans[was.spans.size]

  require was.spells(pieces, done, changes),
    done.start <= done.end <= added.start,
    source[done.end..added.start] == gap
  require written == gap.map(token => Piece.token(token))

  claim now.spells(
    pieces + written + [Piece.hole(was.spans.size)],
    Span { start: done.start, end: added.end },
    changes,
  )

  other_spans_are_ignored(pieces, was.spans, now.spans, source)
  tokens_fill_as_themselves(written, gap, held(now.spans, source))
  filled_join(pieces, written, held(now.spans, source))
}

// The run of the first `count` spans.
spec fn first_few(spans: [Span], count: Int) -> Span {
  Span { start: extent(spans).start, end: spans.get(count - 1)?.end else extent(spans).start }
}

spec fn are_arguments_of(
  fits: [Fit],
  arguments: [List<Span>],
  count: Int,
  changes: [Change],
) -> Bool {
  fits.size > 0 and fits.size == arguments.size and every at, fit in fits {
    fit.is_in(changes)
      and fit.spans.size == fits[0].spans.size
      and arguments[at].size == count
      and are_between_commas(arguments[at], changes[fit.change].before)
  }
}
