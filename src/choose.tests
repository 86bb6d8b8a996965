import random
import ./drawn { Token, alphabet, any_pattern, texts, up_to }
import ./helpers { change, members }
import ./model
import ./tokens { nesting, partners }

fn tokens_in(changes: [Change], positions: [Size]) -> Int {
  positions.sum(at => changes[at].before.size + changes[at].after.size)
}

// `old new → new new` can be read as the rename `old → new`, or as the move `old «0» → «0» new`.
// The move has two more pieces to read. The changes' lengths vary, so the most changes needn't win.
test "a change that fits two patterns goes to the one that saves more" (seed: u32) {
  var rng = random.new(seed), changes: List<Change> = [change("old new", "new new")]
  var renames = List<Size>(), moves = List<Size>()
  var are_renames = List.filled(2 + rng.below(3), true) + List.filled(2 + rng.below(3), false)
  rng.shuffle(edit are_renames)
  for is_rename in are_renames {
    at = changes.size
    lead = "w{at} ".repeat(rng.below(8))
    edited = if is_rename { "new v{at}" } else { "v{at} new" }
    changes.push(change("{lead} old v{at}", "{lead} {edited}"))
    if is_rename { renames.push(at) } else { moves.push(at) }
  }

  // A tie goes to the pattern that more changes proposed, and the first change proposes the rename.
  renames_win = (tokens_in(changes, renames) - 2, renames.size + 1)
    >= (tokens_in(changes, moves) - 4, moves.size)
  var expected = if renames_win { [renames, moves] } else { [moves, renames] }
  expected[0].insert(0, 0)
  expect members(group_changes(changes, 2_000)) == expected
}

// A proposal, with the changes that it fits and that have no group yet. If two that it fits have
// calls of one name, the call rule may split it, or leave them over.
data Rival { pattern: Pattern, changes: List<Size>, has_call: Bool }

fn Rival.of(pattern: Pattern, changes: [Change]) -> Rival {
  fitting =
    List.filled_by(changes.size, at => Size(at)).filter(at => model.fits(pattern, changes[at]))
  names = fitting.filter_map(at => model.call_name(changes[at]))
  Rival { pattern, changes: fitting, has_call: Set.of(names).size < names.size }
}

fn Rival.saving(self, changes: [Change]) -> Int {
  tokens_in(changes, @changes)
    - (@pattern.before + @pattern.after).count(piece => not model.surrounds_edit(@pattern, piece))
}

// A pattern that names nothing may leave a minority out.
fn Rival.went_into(self, group: [Size]) -> Bool {
  has_name = model.written_out(@pattern.before).any(token => model.is_word(token))
  taken = @changes.count(at => group.has(at))
  if @has_call { return taken >= 2 }
  if has_name { taken == @changes.size } else { 2 * taken > @changes.size }
}

test "each group comes from the proposal that saves the most on the changes that are left" (
  seed: u32,
) {
  var rng = random.new(seed)
  for _ in 0..5 {
    changes = contested_changes(edit rng)
    all = List.filled_by(changes.size, at => Size(at))
    var rivals =
      all.flat_map(at => proposals(changes, at)).map(draft => Rival.of(draft.pattern, changes))

    for group in members(group_changes(changes, 1_000_000)) {
      rivals.retain(rival => rival.changes.size >= 2)
      sure = rivals.filter(rival => not rival.has_call).map(rival => rival.saving(changes))
      expect rivals.any(rival => {
        sure.all(other => other <= rival.saving(changes)) and rival.went_into(group)
      })

      for edit rival in rivals { rival.changes.retain(at => not group.has(at)) }
    }

    expect rivals.all(rival => rival.changes.size < 2 or rival.has_call)
  }
}

// Three patterns over the same few tokens often fit each other's changes. There's no dot or comma,
// since the operand rule and the argument rule would split a proposal before it's picked. Nor
// is there an unpaired bracket, which would make its change wait for the others.
fn contested_changes(edit rng: random.Rng) -> List<Change> {
  tokens = up_to(2, Token.all, edit rng) + [Token.a, Token.b]
  var changes = List<Change>()
  for _ in 0..3 {
    pattern = any_pattern(tokens, edit rng)
    for _ in 0..2 + rng.below(3) {
      made = pattern.fill(List.filled_by(3, _ => texts(up_to(2, tokens, edit rng))))
      changes.push(Change { before: plain(made.before), after: plain(made.after) })
    }
  }

  changes
}

fn plain(tokens: [Text]) -> List<Text> {
  paired = partners(tokens, nesting)
  List
    .filled_by(tokens.size, at => at)
    .filter(
      at => tokens[at] is not ("." | ",") and (nesting(tokens[at]) == 0 or paired[at] is not none)
    )
    .map(at => tokens[at])
}
