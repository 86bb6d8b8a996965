// Short ways to give `condense` some changes, and to read where it put them.
import samechange { Change, condense, tokenize }

pub type Blanks = kept | dropped

pub fn tokens_of(text: Str, blanks: Blanks) -> List<Text> {
  tokenize(text).filter(token => blanks == :kept or not token.is_blank())
}

pub fn changes_of(pairs: [(Text, Text)], blanks: Blanks = :kept) -> List<Change> {
  pairs.map(((before, after)) => Change {
    before: tokens_of(before, blanks),
    after: tokens_of(after, blanks),
  })
}

// Returns the changes in each group, sorted. The others are leftovers.
pub fn groups(pairs: [(Text, Text)], blanks: Blanks = :kept) -> List<List<Size>> {
  summary = condense(changes_of(pairs, blanks))
  summary.groups.map(group => group.occurrences.map(each => each.change)).sorted()
}
