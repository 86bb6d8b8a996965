// Short ways to give `condense` some changes, and to read where it put them. Like `condense`,
// they don't combine unless a name or an argument says so.
import random
import samechange { Change, Miss, Source, condense, tokenize }
import ../src/drawn { one_of }
import ../src/helpers { members }

pub type Blanks = kept | dropped

pub fn tokens_of(text: Str, blanks: Blanks) -> List<Text> {
  tokenize(text).filter(token => blanks == :kept or not token.is_blank())
}

pub fn changes_of(pairs: [(Text, Text)], blanks: Blanks = :kept) -> List<Change> {
  pairs.map(((before, after)) => Change {
    before: tokens_of(before, blanks),
    after: tokens_of(after, blanks),
  })
}

// Returns the changes in each group, sorted. The others are leftovers.
pub fn groups(pairs: [(Text, Text)], blanks: Blanks = :kept) -> List<List<Size>> {
  members(condense(changes_of(pairs, blanks))).sorted()
}

// Returns the patterns' texts, in the order that they were picked.
pub fn patterns(pairs: [(Text, Text)], combining: Bool = false) -> List<Text> {
  condense(changes_of(pairs), combining: combining).groups.map(group => group.pattern.text())
}

// Returns each missed place, as `described` does.
pub fn missed(pairs: [(Text, Text)], lines: [Text]) -> List<Text> { told(pairs, lines).missed }

// Returns the lines and changes that have a missed place, once each.
pub fn missed_sources(pairs: [(Text, Text)], lines: [Text], blanks: Blanks) -> List<Source> {
  summary = condense(changes_of(pairs, blanks), lines.map(line => tokens_of(line, blanks)))
  Set.of(summary.missed.map(miss => miss.source)).keys()
}

// Returns the text of a missed place, after the number of its line or its change. One that's cut
// short ends in "…".
fn described(miss: Miss, changes: [Change], unchanged: [List<Text>]) -> Text {
  text = match miss.source {
    :unchanged(at) => "{at}: {unchanged[at][miss.start..miss.end].join("")}"
    :change(at) => "change {at}: {changes[at].after[miss.start..miss.end].join("")}"
  }

  if miss.is_cut_short { text + "…" } else { text }
}

// The changes under each pattern, sorted, and each combined change with its number of steps.
pub data Told {
  groups: List<List<Size>>,
  combined: List<(Size, Size)> = [],
  leftovers: List<Size> = [],
  missed: List<Text> = [],
}

pub fn told(
  pairs: [(Text, Text)],
  lines: [Text] = [],
  combining: Bool = false,
  least: Int = 2,
) -> Told {
  changes = changes_of(pairs)
  unchanged = lines.map(line => tokenize(line))
  summary = condense(changes, unchanged, combining: combining, least_changes: least)
  for each in summary.combined {
    expect summary.replay(each.steps, changes[each.change].before) == changes[each.change].after
  }

  Told {
    groups: members(summary).sorted(),
    combined: summary.combined.map(each => (each.change, each.steps.size)),
    leftovers: summary.leftovers,
    missed: summary.missed.map(miss => described(miss, changes, unchanged)),
  }
}

pub fn told_combining(pairs: [(Text, Text)], lines: [Text] = [], least: Int = 2) -> Told {
  told(pairs, lines, combining: true, least: least)
}

// Changes that are drawn from only a few forms often share tokens by chance. A pattern writes those
// out, and then has other holes than it began with.
pub fn few_of<T: Copy>(items: [T], edit rng: random.Rng) -> List<T> {
  List.filled_by(1 + rng.below(3), _ => one_of(items, edit rng))
}
