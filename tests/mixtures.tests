// Draws refactorings that make several substitutions at once, with forgotten places and slips
// planted among them, and expects exactly the answer that they were drawn from.
import random
import samechange { Change, Summary, change_of, condense, tokenize }
import ../src/drawn { one_of }
import ./thinned { thinned }

// A and B are expressions, and O is an operand. A slip comes with a right edit to `self`.
table Edit | before: Str | after: Str     | slip_before: Str | slip_after: Str {
  rename   | "self.v#"   | "this.v#"      | "self.v#"        | "that.v#"
  unwrap   | "len(O)"    | "O.size()"     | "len(v# + O)"    | "v# + O.size()"
  wrap     | "O.empty()" | "none(O)"      | "v#.w#.empty()"  | "v#.none(w#)"
  extend   | "f(A)"      | "f(A, ctx)"    | "f(A)"           | "f(A, ctx, ctx)"
  swap     | "eq(A, B)"  | "eq(B, A)"     | "eq(A, B, #)"    | "eq(B, #, A)"
  replace  | "old(A)"    | "new(A, db)"   | "old(A)"         | "new(A)"
  wait     | "get(A)"    | "await get(A)" | "pay(A)"         | "await pay(A)"
  convert  | "load(A)"   | "str(load(A))" | "load(A)"        | "str(str(load(A)))"
}

data Code {
  before: Text,
  after: Text,
  edits: Size = 0,
  forgotten: Size = 0,
  has_slip: Bool = false,
}

data Drawer { rng: random.Rng, edits: List<Edit>, names: Int = 0 }

fn joined(parts: [Code]) -> Code {
  Code {
    before: parts.map(part => part.before).join(""),
    after: parts.map(part => part.after).join(""),
    edits: parts.sum(part => part.edits),
    forgotten: parts.sum(part => part.forgotten),
    has_slip: parts.any(part => part.has_slip),
  }
}

// Fills in both sides of a form. A # is a number that no other form has.
// allow(may-not-terminate): `expression` draws a plain name at depth 0.
fn Drawer.filled(edit self, before: Str, after: Str, depth: Int) -> Code {
  @names += 1
  var code = Code { before: before.replace("#", "{@names}"), after: after.replace("#", "{@names}") }
  for slot in ["A", "B", "O"] {
    if not before.contains(slot) { continue }
    inner = @expression(depth, is_operand: slot == "O")
    code = Code {
      ..joined([code, inner]),
      before: code.before.replace(slot, inner.before),
      after: code.after.replace(slot, inner.after),
    }
  }

  code
}

fn Drawer.expression(edit self, depth: Int, is_operand: Bool) -> Code {
  if depth <= 0 { return @filled("v#", "v#", 0) }

  chosen = one_of(@edits, edit @rng)
  if @rng.below(3) == 0 or (is_operand and chosen == :wait) {
    form = one_of(["v#", "r#[A]", "g#(A, B)", if is_operand { "O.p#" } else { "A + B" }], edit @rng)
    return @filled(form, form, depth - 1)
  }

  is_forgotten = @rng.below(8) == 0
  var code =
    @filled(chosen.before, if is_forgotten { chosen.before } else { chosen.after }, depth - 1)
  if is_forgotten { code.forgotten += 1 } else { code.edits += 1 }
  code
}

// The first two changes for each edit show it by itself. No two slips are of the same kind.
fn refactoring(seed: u32, most_lines: Size) -> (Size, List<Code>) {
  var rng = random.new(seed)
  edits = [Edit.rename] + rng.sample(Edit.all[1..], 1 + rng.below(4))
  var drawer = Drawer { rng, edits }, drawn = List<Code>()
  for each in edits {
    for line in ["@\n", "x# = [@, #]\n"] {
      shown = drawer.filled(line.replace("@", each.before), line.replace("@", each.after), 0)
      drawn.push(Code { ..shown, edits: 1 })
    }
  }

  for at in 0..8 {
    var lines = List.filled_by(1 + drawer.rng.below(most_lines), _ => {
      line = one_of(["A\n", "y# = A;\n", "if A and B:\n", "k#(A,\n  B)\n"], edit drawer.rng)
      drawer.filled(line, line, 3)
    })

    if edits.get(at) is some(each) and drawer.rng.below(2) == 0 {
      slip = drawer.filled("self.s# = {each.slip_before}\n", "this.s# = {each.slip_after}\n", 0)
      lines.insert(drawer.rng.below(lines.size + 1), Code { ..slip, has_slip: true })
    }

    drawn.push(joined(lines))
  }

  (edits.size, drawn.filter(code => code.before != code.after))
}

fn steps_in(summary: Summary, change: Size) -> Size {
  summary.combined.first_where(each => each.change == change)?.steps.size else 1
}

test "each substitution gives one pattern, each slip a leftover, and each forgotten place a miss" (
  seed: u32,
) {
  set_time_limit(120s)
  (patterns, drawn) = refactoring(seed, if seed % 2 == 0 { 1 } else { 4 })
  summary = condense(drawn.map(code => change_of(code.before, code.after)), combining: true)
  expect summary.groups.size == patterns
  for at, code in drawn {
    expect summary.leftovers.has(at) == code.has_slip
    if code.has_slip { continue }
    expect steps_in(summary, at) == code.edits
    expect summary.missed.count(miss => miss.source == :change(at)) == code.forgotten
  }
}

// No substitution here can stand in for another, so the slow account is exact.
test "a least takes out the rare patterns and their changes, and alters nothing else" (seed: u32) {
  set_time_limit(120s)
  (_, drawn) = refactoring(seed, if seed % 2 == 0 { 1 } else { 2 })
  changes = drawn.map(code => change_of(code.before, code.after))
  unchanged = drawn.map(code => tokenize(code.before))
  usual = condense(changes, unchanged, combining: true)

  // It's just enough for one of the patterns, or one too many.
  var rng = random.new(seed)
  least = usual.changes_using(rng.below(usual.groups.size)).size + rng.below(2)
  expect condense(changes, unchanged, combining: true, least_changes: least)
    == thinned(usual, least)
}
