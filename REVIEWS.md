# Reviews

## 2027-01-08, of 403fc22
I called `condense` from a program that isn't committed, and tried:
- Some 55 refactorings with known answers on lines of Python's standard library. About 20 were also tried in
  hunks, and 15 were mixed, with forgotten places planted and with a lexer that drops blanks.
- Four real diffs between Python versions, of up to 8,000 changes. The slowest took 14 s.
- `least_changes` of 3 and 4 on 8,000 drawn reviews, and of 5 on those diffs, against the answer without it.
- 20,000 inputs of odd tokens, with no effort or little, and with the smallest and largest least.
- Reindented and requoted files, tables of numbers, README.md's two programs, and the demo on odd files.

Nothing panicked or took minutes, and I found no fault in `least_changes`.

### Bugs
Both are the same with and without combining.

**1. Where a varying name stands between a keyword and the edit, forgotten places go unreported, and an
edit to the wrong statement hides in the group.**

    except ValueError, e:  →  except ValueError as e:
    except KeyError, k:    →  except KeyError as k:
    unchanged: except OSError, z:

- Right: the pattern shows `except`, and the unchanged line is missed. Rule 6 says that I'm told of the places
  where a pattern could have applied, and README.md that a pattern writes out what all its changes share.
- Seen: the pattern is `«0», «1» → «0» as «1»`, and nothing is missed, here or in the demo. With 599 such
  changes and the slip `for i, x in y:` → `for i as x in y:`, one group has all 600, and nothing is left over.
- The same, with nothing missed:

  | Changes, each with another name | Pattern | Forgotten |
  |-|-|-|
  | `def load(a):` → `def load(a) -> None:` | `«0»(«1»): → «0»(«1») -> None:` | `def stop(d):` |
  | `func Load(id int) {` → `func Load(ctx Context, id int) {` | `«0»(«1») { → «0»(ctx Context, «1») {` | `func Drop(id int) {` |
  | `class A:` → `class A(Base):` | `«0»: → «0»(Base):` | `class Z:` |
  | `raise KeyError, k` → `raise KeyError(k)` | `«0», «1» → «0»(«1»)` | `raise OSError, z` |

- NOTES.md does say that a pattern with no word on its before side is missed in few places, or none. But every
  one of these changes has the word, and nothing in the answer shows that forgotten places weren't sought.

**2. A finished wrap is reported as missed, if the changes all wrapped calls.**

    return f(a)     →  return Ok(f(a))
    return g(b, c)  →  return Ok(g(b, c))
    unchanged: return Ok(0)

- Right: nothing is missed. NOTES.md says that a place that already has the tokens that a pattern adds isn't.
- Seen: `return Ok(0)` is missed for `return «0»(«1») → return Ok(«0»(«1»))`, though `return Ok(h(1))` isn't.
  It came up in 5 of 250 reviews of three to eight real `return` lines.

### Gaps, for the owner to decide
I ran each of these. README.md or NOTES.md allows them, but they could hurt a reviewer.

Slips that are listed among right changes:
- `p->items.size()` → `p->len(items)`, among `a.size()` → `len(a)`.
- `self.n = n + 1` → `self.n += 1`, among `a = a + 1` → `a += 1`.
- `(int)r + 1` → `static_cast<int>(r + 1)`, among `(int)q + 1` → `static_cast<int>(q) + 1`.
- `f(b.c)` → `f(b, ctx.c)`, among `f(a)` → `f(a, ctx)`.
- `f(i, 1 + j)` → `f(i, 1 + str(j))`, among `f(a, b)` → `f(a, str(b))`.
- `return h, i.j` → `return i, h.j`, among swaps outside brackets.
- `assertEqual(paid, 9, 5)` → `assert paid, 9 == 5`, if every call ends in 5.
- One `s.close()` → `close(s)`, among 599 of `a.next()` → `next(a)`. The pattern then loses the word `next`.
- `h(e)` → `h(e, ctx)`, among two such changes to `f` and two to `g`.
- `old(e)` → `new(e)` without its new argument, if the other calls' lines are separate changes.
- With combining, `+` → `*` if `+ → -` and `- → *` are patterns, and `g("c")` → `g(c")` among `"a"` → `a`.

Forgotten places that aren't reported:
- `load(n)`, if every change to `load` passes an `.id`.
- `f(p, q, r)`, after 599 of `f(a, b, None)` → `f(None, a, b)` and one `f(e, g, "")` → `f("", e, g)`. That one is
  left over. NOTES.md only expects this of two or three changes.
- Any, for a pattern that has no word to look for: `"./a"` → `"./a.js"`, a semicolon that's added or dropped, or
  a tab that becomes spaces. README.md's limits don't mention this.
- With combining, `ls $q` after `$a` → `"$a"`, if two other changes each add a lone quote.

Places that are reported, where the pages disagree:
- `f(a, ctx, b)` is missed for `f(«0») → f(«0», ctx)`. One line of NOTES.md says that it isn't, "however many
  arguments stand around them", and the line on `f(a, ctx,` implies that it is.
- `eq(q, a, b)` is missed after two swaps such as `eq(c, d)` → `eq(d, c)`, if `eq(e, x, y)` → `eq(x, y, e)` is
  left over beside them, but only with combining. The pattern is then `eq(«0», «1»«2» → eq(«1», «0»«2»`.
  README.md says that a call with the wrong number of arguments isn't missed.
