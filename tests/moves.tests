// With combining, one move isn't told as a chain of swaps.
import ./outcome { Told, told }

const moves: List<(Text, Text)> = [("a,b,c", "b,c,a"), ("d,e,f", "e,f,d"), ("j,k,l", "k,l,j")]
const swaps: List<(Text, Text)> = [("g,h,i", "h,g,i"), ("m,n,o", "n,m,o")]

test "a column that's moved to the wrong place is left over, or grouped apart" {
  combining = each(false, true)
  expect told(moves + swaps[..1], [], combining) == Told { groups: [[0, 1, 2]], leftovers: [3] }
  expect told(moves + swaps, [], combining) == Told { groups: [[0, 1, 2], [3, 4]] }
}

test "a column that stops short isn't two steps of three" {
  pairs: List<(Text, Text)> = [
    ("a, b, c, d", "b, c, d, a"),
    ("e, f, g, h", "f, g, h, e"),
    ("i, j, k, l", "j, k, l, i"),
    ("m, n, o, p", "n, o, m, p"),
  ]

  expect told(pairs, [], each(false, true)) == Told { groups: [[0, 1, 2]], leftovers: [3] }
}

test "a swap inside another is still two steps" {
  expect told([
    ("eq(1, a)", "eq(a, 1)"),
    ("eq(n, d)", "eq(d, n)"),
    ("eq(eq(p, q), r)", "eq(r, eq(q, p))"),
  ]) == Told { groups: [[0, 1]], combined: [(2, 2)] }
}
