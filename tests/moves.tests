// With combining, one move isn't told as a chain of swaps.
import random
import samechange { Change, condense, tokenize }
import ../src/drawn { one_of }
import ./outcome { Told, told, told_combining }

const moves: List<(Text, Text)> = [("a,b,c", "b,c,a"), ("d,e,f", "e,f,d"), ("j,k,l", "k,l,j")]
const swaps: List<(Text, Text)> = [("g,h,i", "h,g,i"), ("m,n,o", "n,m,o")]

test "a column that's moved to the wrong place is left over, or grouped apart" {
  combining = each(false, true)
  expect told(moves + swaps[..1], [], combining) == Told { groups: [[0, 1, 2]], leftovers: [3] }
  expect told(moves + swaps, [], combining) == Told { groups: [[0, 1, 2], [3, 4]] }
}

test "a column that stops short isn't two steps of three" {
  pairs: List<(Text, Text)> = [
    ("a, b, c, d", "b, c, d, a"),
    ("e, f, g, h", "f, g, h, e"),
    ("i, j, k, l", "j, k, l, i"),
    ("m, n, o, p", "n, o, m, p"),
  ]

  expect told(pairs, [], each(false, true)) == Told { groups: [[0, 1, 2]], leftovers: [3] }
}

test "a swap inside another is still two steps" {
  expect told_combining([
    ("eq(1, a)", "eq(a, 1)"),
    ("eq(n, d)", "eq(d, n)"),
    ("eq(eq(p, q), r)", "eq(r, eq(q, p))"),
  ]) == Told { groups: [[0, 1]], combined: [(2, 2)] }
}

// Each row is a line. `moved` has the column that moves in it, and where that goes.
fn table_of(line: Str, gap: Str, width: Size, moved: [(Int, Int)], name: Str) -> (Text, Text) {
  var before = "", after = ""
  for row, (from, to) in moved {
    var cells = List.filled_by(width, column => "{name}{row}_{column}")
    before.add(line.replace("@", cells.join(gap)))
    cell = cells.remove(from)
    cells.insert(to, cell)
    after.add(line.replace("@", cells.join(gap)))
  }

  (before, after)
}

test "a move is one step however far it goes, whatever shorter moves are shown" (seed: u32) {
  set_time_limit(120s)
  var rng = random.new(seed)
  width = 3 + rng.below(5)
  line = one_of(["@\n", "f(@)\n", "[@],\n", "x = @;\n"], edit rng)
  gap = one_of([",", ", "], edit rng)
  (from, step) = one_of([(0, 1), (width - 1, -1)], edit rng)
  right = (from, width - 1 - from)
  short = (from, from + step * (1 + rng.below(width - 2)))

  // Changes 0 and 1 make the move once, and change 2 in several rows.
  rows = 2 + rng.below(3)
  slips = 1 + rng.below(2)
  tables = [1, 1, rows].map(count => List.filled(count, right)) + List.filled(slips, [short])
  pairs = List.filled_by(tables.size, at => table_of(line, gap, width, tables[at], "t{at}_"))
  expect told_combining(pairs) is Told { groups, combined, leftovers, .. }
    and groups == [[0, 1], [3, 4]].first_items(slips).map(members => members.map(at => Size(at)))
    and combined == [(2, rows)]
    and leftovers == List.filled(2 - slips, Size(3))
}

test "no step swaps a cell that another has swapped" (seed: u32) {
  set_time_limit(120s)
  var rng = random.new(seed)
  width = 3 + rng.below(3)
  changes = List.filled_by(6, row => {
    var cells = List.filled_by(width, column => "v{row}_{column}")
    before = tokenize(cells.join(","))
    for _ in 0..1 + row / 2 {
      at = rng.below(width - 1)
      cells.swap(at, at + 1)
    }

    Change { before, after: tokenize(cells.join(",")) }
  })

  for each in condense(changes, combining: true).combined {
    swapped = each.steps.flat_map(step => step.fillings.flat_map(tokens => tokens))
    expect Set.of(swapped).size == swapped.size
  }
}

test "another edit to the column doesn't let its move pass as swaps" {
  shown: List<(Text, Text)> = [("self", "this"), ("(self)", "(this)")]
  (before, after) = each(("self,p,q", "p,q,this"), ("self.r,p,q", "p,q,this.r"))
  expect told_combining(swaps + shown + [("{before}", "{after}")]).leftovers == [4]
}

test "a column that's the same in every row doesn't go any distance" {
  pairs: List<(Text, Text)> = [
    ("a,b,c,K", "a,K,b,c"),
    ("d,e,f,K", "d,K,e,f"),
    ("g,h,i,K", "g,h,K,i"),
  ]
  expect told(pairs, [], each(false, true)) == Told { groups: [[0, 1]], leftovers: [2] }
}
