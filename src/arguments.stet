// Gives calls with more arguments than their pattern has holes for a pattern of their own.
import ./draft { Draft, Fit }
import ./holes { Rule, Span, argument_holes, enclosed_holes, shape_rules_of }
import ./operands { operand_holes }
import ./pattern { Change, Piece }

// Returns a draft for each way that the fits spread their arguments over the holes. Every fit keeps
// the argument rule in its draft.
pub fn by_argument_count(draft: Draft, changes: [Change]) -> List<Draft> {
  holes = holes_to_split(draft, changes)
  rules = shape_rules_of(draft.pattern)
  var fits_by_counts = Map<List<Int>, List<Fit>>()
  for fit in draft.fits {
    counts = holes.map(hole => arguments_in(fit, hole, rules[hole], changes).size)
    fits_by_counts.get_or_insert(counts, []).push(fit)
  }

  var drafts = List<Draft>()
  for _, fits in fits_by_counts {
    var alike = Draft { pattern: draft.pattern, fits }, replacements = Map<Size, List<Piece>>()
    for hole in holes {
      arguments = fits.map(fit => arguments_in(fit, hole, rules[hole], changes))
      replacements[hole] = add_holes(edit alike.fits, arguments, changes)
    }

    alike.replace_holes(replacements)
    alike.renumber(proof_only(changes))
    drafts.push(alike)
  }

  drafts
}

// If no fit has a whole operand, it may be the last of several arguments, as in `eq(3, a.size())` →
// `has_size(3, a)`.
fn holes_to_split(draft: Draft, changes: [Change]) -> List<Size> {
  var holes = Set.of(argument_holes(draft.pattern))
  if not draft.has_a_whole_operand(changes) {
    in_calls =
      enclosed_holes(draft.pattern.before).intersection(enclosed_holes(draft.pattern.after))
    holes.extend(operand_holes(draft.pattern).filter(hole => in_calls.has(hole)))
  }

  holes.keys()
}

// Returns the parts of a filling that lie between the commas outside its own brackets.
fn arguments_in(fit: Fit, hole: Size, shape: Rule, changes: [Change]) -> List<Span> {
  rule = Rule { ..shape, is_argument: true }
  tokens = changes[fit.change].before[..fit.spans[hole].end]
  var arguments = List<Span>(), start = fit.spans[hole].start
  while start <= tokens.size {
    var end = start
    while rule.next_end(tokens, start, end) is some(further) { end = further }
    arguments.push(Span { start, end })
    start = end + 1
  }

  arguments
}

// Gives each fit a new hole for each of its `arguments`. Returns those holes, with the commas
// between them and the blanks that all the fits have after a comma.
fn add_holes(edit fits: List<Fit>, arguments: [List<Span>], changes: [Change]) -> List<Piece> {
  var pieces = List<Piece>()
  for nth in 0..arguments[0].size {
    hole = fits[0].spans.size
    for at, spans in arguments { fits[at].spans.push(spans[nth]) }

    if nth > 0 { pieces.push(:token(",")) }
    while nth > 0 and shared_blank(fits, hole, changes) is some(blank) {
      pieces.push(:token(blank))
      for edit fit in fits { fit.spans[hole].start += 1 }
    }

    pieces.push(:hole(hole))
  }

  pieces
}

// Returns the blank that every filling of a hole begins with.
fn shared_blank(fits: [Fit], hole: Size, changes: [Change]) -> Text? {
  first = try fits[0].filling(changes, hole).first()
  is_shared = fits.all(fit => fit.filling(changes, hole).first() == first)
  if first.is_blank() and is_shared { first } else { none }
}
