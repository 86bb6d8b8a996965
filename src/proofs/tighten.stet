// Why a draft stays sound, and keeps two changes, as tokens are written out.
part of tighten

spec fn has_token_at(fit: Fit, hole: Size, at: Size, token: Text, changes: [Change]) -> Bool {
  fit.spans.get(hole) is some(span)
    and span.start <= at < span.end
    and changes.get(fit.change) is some(change)
    and change.before.get(at) == token
}

proof fn three_pieces(pieces: [Piece], fillings: [List<Text>]) {
  require pieces.size == 3
  claim filled(pieces, fillings)
    == given(pieces[0], fillings) + given(pieces[1], fillings) + given(pieces[2], fillings)
}

spec fn are_constants(constants: Map<Size, List<Piece>>, draft: Draft, changes: [Change]) -> Bool {
  every hole, pieces in constants {
    every fit in draft.fits {
      hole < fit.spans.size and fit.spells(pieces, fit.spans[hole], changes)
    }
  }
}

proof fn two_places_keep_two_fits(fits: [Fit], kept: [Fit], places: Map<Size, Size>) {
  require places.size >= 2,
    every change, _ in places {
      any fit in fits { fit.change == change }
    }

  require kept == fits.filter(fit => places.has(fit.change))
  claim kept.size >= 2

  spec keys = places.keys()
  prove keys[0] != keys[1] and places.has(keys[0]) and places.has(keys[1])
}
