// Finds the patterns that two changes show by themselves, and that aren't a mixture of others.

import ../budget { Budget }
import ../calls { call_name }
import ../choose { group_changes }
import ../edges { written_stops }
import ../filling { reproduces }
import ../fit { Matcher }
import ../holes { Rule, Span, enclosed_holes, leading_context, loosest, rules_of, trailing_context }
import ../keywords { written_keyword }
import ../pattern { Change, Pattern, Tally }
import ../summary { Group }
import ../unpaired { Pairing, edit_of }
import ../widen { wider_forms }
import ./rewrite { Calls, Rewrite }
import ./samples { Origin, Samples }
import ./search { direct_steps, steps_for }

pub data Learned {
  shown: Pattern,  // It writes out all that its samples share.
  wide: Matcher,
  rewrite: Rewrite,  // It has the wide pattern, and its id is the order that it was picked in.

  // Samples that are outside brackets fit a wide pattern without the tokens that their holes stop
  // at, such as the `in` of `for k, v in d`. A step in brackets needs this form, which has them.
  with_stops: Rewrite?,

  samples: List<Size>,
  may_be_half: Bool,  // Fewer than two changes show it as a whole edit.
  pairing: Pairing,   // Two of the changes that show it have brackets that pair this well.

  // The fillings of `shown`, for each change that's one of its samples as it stands.
  fitted: Map<Size, List<List<Text>>>,
}

// Returns the simplest first.
pub fn learn(changes: [Change], samples: Samples, effort: Size) -> List<Learned> {
  claim every each in result { each.is_from(samples) }

  var learned = List<Learned>()
  for candidate in take candidates(changes, samples, effort) {
    if is_shown_twice(candidate, learned, samples, effort) { learned.push(candidate) }
  }

  learned
}

pub spec fn Learned.is_from(self, samples: Samples) -> Bool {
  every at in @samples { at < samples.changes.size }
}

// Returns the rewrites that may make a pattern's changes in its place. One that makes the same edit
// but says less of where may not, or the edits to the right call would be lost among the strays.
// Nor may one that it takes an unpaired bracket to show, since that one checks less.
pub fn stand_ins(pattern: Learned, learned: [Learned]) -> List<read Rewrite> {
  from learned

  rewrite = pattern.rewrite
  own = vagueness(rewrite.pattern())
  looser = learned.filter_map(other => {
    if other.pairing.is_worse_than(pattern.pairing) { some(other.rewrite.id()) } else { none }
  })

  rewrites_of(learned).filter(other => {
    other.id() != rewrite.id()
      and not (other.tally == rewrite.tally and vagueness(other.pattern()) > own)
      and not looser.has(other.id())
  })
}

// How little a pattern says of where it applies.
fn vagueness(pattern: Pattern) -> Int {
  if pattern.is_vague() { 2 } else { Int(written_keyword(pattern) is none) }
}

pub fn rewrites_of(learned: [Learned]) -> List<read Rewrite> {
  var rewrites = List<read Rewrite>()
  for each in learned {
    rewrites.push(each.rewrite)
    if each.with_stops is some(narrower) { rewrites.push(narrower) }
  }

  rewrites
}

// A change that has been grouped shouldn't be lost for want of effort when its pattern is reworded.
const least_effort_to_refit = 100

pub fn refit(matcher: Matcher, change: Change, effort: Size) -> List<Span>? {
  claim if result is some(spans) {
    spans.size == matcher.pattern.holes() and reproduces(matcher.pattern, spans, change)
  }

  var budget = Budget(change.reading(), max(effort, least_effort_to_refit))
  matcher.fit(change, edit budget)
}

// A sample that the simpler patterns can make is a mixture, and shows nothing new.
fn is_shown_twice(candidate: Learned, simpler: [Learned], samples: Samples, effort: Size) -> Bool {
  proved require candidate.is_from(samples)

  others = stand_ins(candidate, simpler)

  // Otherwise `a` → `"a"` would show a lone quote, twice. In a sketch, a hole is a word.
  must_be_once = candidate.shown.sketch().only_adds_punctuation()
  var first_owner: Size? = none, unmade = Set<Size?>()
  for at in candidate.samples {
    Origin { owner, part_of, .. } = samples.origins[at]
    if (must_be_once and part_of is not none) or unmade.has(part_of) { continue }
    if owner == first_owner or steps_for(samples.changes[at], others, effort) is not none {
      continue
    }

    // `f(i, ctx) + pay(j, ctx)` adds the same tokens twice, but shows neither call's pattern alone.
    // A long line has thousands of parts, so it's only searched for the first of them.
    if part_of is some(whole) and not candidate.makes(samples.changes[whole], effort) {
      unmade.add(part_of)
      continue
    }

    if first_owner is not none { return true }
    first_owner = owner
  }

  false
}

fn Learned.makes(self, change: Change, effort: Size) -> Bool {
  var budget = Budget(change.reading(), effort)
  direct_steps(change, @rewrite, edit budget) is not none
}

fn candidates(changes: [Change], samples: Samples, effort: Size) -> List<Learned> {
  claim every each in result { each.is_from(samples) }

  groups = group_changes(samples.changes, effort).groups
  named = named_calls(groups, samples)
  pairings = changes.map(change => Pairing.of(change))
  var found = List<Learned>()
  for id, group in groups {
    (wide, narrower) = forms_of(group, samples, effort) else continue
    calls = calls_for(group, samples, named)
    found.push(Learned {
      shown: group.pattern,
      rewrite: Rewrite(id, wide.pattern, calls),
      with_stops: if narrower is some(form) { Rewrite(id, form, calls) } else { none },
      wide,
      samples: group.occurrences.map(each => each.change),
      may_be_half: owners_of(group, samples, origin => not origin.may_be_half).size < 2,
      pairing: second_best(owners_of(group, samples, _ => true), pairings),
      fitted: fitted_changes(group, samples, changes),
    })
  }

  found.sorted_by(each => each.complexity())
}

// The group's changes are positions among the samples.
spec fn is_of_samples(group: Group, samples: Samples) -> Bool {
  every each in group.occurrences { each.change < samples.changes.size }
}

// Returns the changes that a group's samples were cut from, for the samples that count.
fn owners_of(group: Group, samples: Samples, counts: pure fn(Origin) -> Bool) -> Set<Size> {
  proved require is_of_samples(group, samples)

  origins = group.occurrences.map(each => samples.origins[each.change])
  Set.of(origins.filter(origin => counts(origin)).map(origin => origin.owner))
}

// Returns how well the brackets pair in the best two of these changes.
fn second_best(owners: Set<Size>, pairings: [Pairing]) -> Pairing {
  shown_with = owners.keys().filter_map(owner => pairings.get(owner))
  shown_with.sorted_by(pairing => Int(pairing)).get(1) else :open_at_edit
}

fn fitted_changes(
  group: Group,
  samples: Samples,
  changes: [Change],
) -> Map<Size, List<List<Text>>> {
  proved require is_of_samples(group, samples)

  var fitted = Map<Size, List<List<Text>>>()
  for each in group.occurrences {
    owner = samples.origins[each.change].owner
    if changes.get(owner) == samples.changes[each.change] { fitted[owner] = each.fillings }
  }

  fitted
}

// Returns the widest form that fits all of a group's samples. If it leaves off a token that a hole
// stops at, this also returns the widest that doesn't.
fn forms_of(group: Group, samples: Samples, effort: Size) -> (Matcher, Pattern?)? {
  proved require is_of_samples(group, samples)

  stops = written_stops(group.pattern)
  with_stops = if stops.is_empty() { none } else { widest(group, stops, samples, effort) }
  wide = try (widest(group, [], samples, effort) else with_stops else Matcher.of(group.pattern))
  narrower: Pattern? = if with_stops is some(form) and form.pattern != wide.pattern {
    form.pattern
  } else {
    none
  }

  (wide, narrower)
}

fn widest(group: Group, stops: [Size], samples: Samples, effort: Size) -> Matcher? {
  proved require is_of_samples(group, samples)
  proved require every at in stops { at < group.pattern.before.size }

  for form in take wider_forms(group.pattern, stops) {
    matcher = Matcher.of(form) else continue
    if moves_any_distance(matcher.pattern) { continue }
    if group.occurrences.all(
      each => refit(matcher, samples.changes[each.change], effort) is not none
    ) {
      return matcher
    }
  }

  none
}

// Whether a pattern only reorders, and one of its holes could hold any number of the parts between
// commas. Without its surroundings, `"«0»","«1»" → "«1»","«0»"` doesn't say where a column goes.
fn moves_any_distance(pattern: Pattern) -> Bool {
  written = pattern.tokens()
  has_columns = not Rule { ..loosest, is_argument: true }.allows(written.before)
  if not (has_columns and written.tally().is_empty()) { return false }

  contexts = [leading_context(pattern), trailing_context(pattern)]
  enclosed = enclosed_holes(pattern.before)
  for hole, rule in rules_of(pattern) {
    holds_one = rule.is_argument or rule.is_operand or rule.is_receiver
    if not (holds_one or enclosed.has(hole) or contexts.has(hole)) { return true }
  }

  false
}

fn called_in(group: Group, samples: Samples) -> Set<Text?> {
  proved require is_of_samples(group, samples)

  Set.of(group.occurrences.map(each => call_name(samples.changes[each.change])))
}

// Returns the calls that have a pattern of their own, for each edit.
fn named_calls(groups: [Group], samples: Samples) -> Map<Tally, Set<Text>> {
  proved require every group in groups { is_of_samples(group, samples) }

  var named = Map<Tally, Set<Text>>()
  for group in groups {
    is_shared = owners_of(group, samples, _ => true).size >= 2
    if is_shared and called_in(group, samples).keys() is [some(name)] {
      named.get_or_insert(edit_of(group.pattern), Set()).add(name)
    }
  }

  named
}

// The call rule keeps a pattern that's in `named` to its call, and keeps the pattern for the other
// calls away from it.
fn calls_for(group: Group, samples: Samples, named: Map<Tally, Set<Text>>) -> Calls {
  proved require is_of_samples(group, samples)

  called = called_in(group, samples)
  if called.keys() is [some(name)] { return :only(name) }

  taken = named.get(edit_of(group.pattern)) else return :all_but(Set())
  :all_but(Set.of(taken.keys().filter(name => not called.has(name))))
}

// A mixture edits more tokens than its parts do, and so comes after them. But a whole edit comes
// ahead of its halves.
fn Learned.complexity(self) -> (Bool, i128, Int, Int) {
  pattern = @wide.pattern
  edited = @rewrite.tally.sum(((_, count)) => i128(count).abs())
  (@may_be_half, edited, vagueness(pattern), pattern.before.size + pattern.after.size)
}
