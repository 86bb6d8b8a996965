# Reviews

## 2027-01-08, of 403fc22
I called `condense` from a program that isn't committed, and tried:
- Some 55 refactorings with known answers on lines of Python's standard library. About 20 were also tried in
  hunks, and 15 were mixed, with forgotten places planted and with a lexer that drops blanks.
- Four real diffs between Python versions, of up to 8,000 changes. The slowest took 14 s.
- `least_changes` of 3 and 4 on 8,000 drawn reviews, and of 5 on those diffs, against the answer without it.
- 20,000 inputs of odd tokens, with no effort or little, and with the smallest and largest least.
- Reindented and requoted files, tables of numbers, README.md's two programs, and the demo on odd files.

Nothing panicked or took minutes, and I found no fault in `least_changes`.

### Bugs
Both are the same with and without combining.

**1. Where a varying name stands between a keyword and the edit, forgotten places go unreported, and an
edit to the wrong statement hides in the group.**

    except ValueError, e:  →  except ValueError as e:
    except KeyError, k:    →  except KeyError as k:
    unchanged: except OSError, z:

- Right: the pattern shows `except`, and the unchanged line is missed. Rule 6 says that I'm told of the places
  where a pattern could have applied, and README.md that a pattern writes out what all its changes share.
- Seen: the pattern is `«0», «1» → «0» as «1»`, and nothing is missed, here or in the demo. With 599 such
  changes and the slip `for i, x in y:` → `for i as x in y:`, one group has all 600, and nothing is left over.
- The same, with nothing missed:

  | Changes, each with another name | Pattern | Forgotten |
  |-|-|-|
  | `def load(a):` → `def load(a) -> None:` | `«0»(«1»): → «0»(«1») -> None:` | `def stop(d):` |
  | `func Load(id int) {` → `func Load(ctx Context, id int) {` | `«0»(«1») { → «0»(ctx Context, «1») {` | `func Drop(id int) {` |
  | `class A:` → `class A(Base):` | `«0»: → «0»(Base):` | `class Z:` |
  | `raise KeyError, k` → `raise KeyError(k)` | `«0», «1» → «0»(«1»)` | `raise OSError, z` |

- NOTES.md does say that a pattern with no word on its before side is missed in few places, or none. But every
  one of these changes has the word, and nothing in the answer shows that forgotten places weren't sought.

**2. A finished wrap is reported as missed, if the changes all wrapped calls.**

    return f(a)     →  return Ok(f(a))
    return g(b, c)  →  return Ok(g(b, c))
    unchanged: return Ok(0)

- Right: nothing is missed. NOTES.md says that a place that already has the tokens that a pattern adds isn't.
- Seen: `return Ok(0)` is missed for `return «0»(«1») → return Ok(«0»(«1»))`, though `return Ok(h(1))` isn't.
  It came up in 5 of 250 reviews of three to eight real `return` lines.

### Gaps, for the owner to decide
I ran each of these. README.md or NOTES.md allows them, but they could hurt a reviewer.

Slips that are listed among right changes:
- `p->items.size()` → `p->len(items)`, among `a.size()` → `len(a)`.
- `self.n = n + 1` → `self.n += 1`, among `a = a + 1` → `a += 1`.
- `(int)r + 1` → `static_cast<int>(r + 1)`, among `(int)q + 1` → `static_cast<int>(q) + 1`.
- `f(b.c)` → `f(b, ctx.c)`, among `f(a)` → `f(a, ctx)`.
- `f(i, 1 + j)` → `f(i, 1 + str(j))`, among `f(a, b)` → `f(a, str(b))`.
- `return h, i.j` → `return i, h.j`, among swaps outside brackets.
- `assertEqual(paid, 9, 5)` → `assert paid, 9 == 5`, if every call ends in 5.
- One `s.close()` → `close(s)`, among 599 of `a.next()` → `next(a)`. The pattern then loses the word `next`.
- `h(e)` → `h(e, ctx)`, among two such changes to `f` and two to `g`.
- `old(e)` → `new(e)` without its new argument, if the other calls' lines are separate changes.
- With combining, `+` → `*` if `+ → -` and `- → *` are patterns, and `g("c")` → `g(c")` among `"a"` → `a`.

Forgotten places that aren't reported:
- `load(n)`, if every change to `load` passes an `.id`.
- `f(p, q, r)`, after 599 of `f(a, b, None)` → `f(None, a, b)` and one `f(e, g, "")` → `f("", e, g)`. That one is
  left over. NOTES.md only expects this of two or three changes.
- Any, for a pattern that has no word to look for: `"./a"` → `"./a.js"`, a semicolon that's added or dropped, or
  a tab that becomes spaces. README.md's limits don't mention this.
- With combining, `ls $q` after `$a` → `"$a"`, if two other changes each add a lone quote.

Places that are reported, where the pages disagree:
- `f(a, ctx, b)` is missed for `f(«0») → f(«0», ctx)`. One line of NOTES.md says that it isn't, "however many
  arguments stand around them", and the line on `f(a, ctx,` implies that it is.
- `eq(q, a, b)` is missed after two swaps such as `eq(c, d)` → `eq(d, c)`, if `eq(e, x, y)` → `eq(x, y, e)` is
  left over beside them, but only with combining. The pattern is then `eq(«0», «1»«2» → eq(«1», «0»«2»`.
  README.md says that a call with the wrong number of arguments isn't missed.

## 2027-01-08, of 424b133
The code is as the review above saw it, so its two bugs are still open. I looked where it didn't, with a caller
that isn't committed, and tried:
- 36 rewrites that `gofmt -r` made to Go's standard library, with forgotten and finished places planted, and 24
  mixtures of five of them, in hunks.
- 25 refactorings of 30 changes each, before and after adding one or two right changes that look odd: a bracket or
  a comma in a string, a call that spans lines, a lambda, a negative number.
- Some 60 small reviews in other languages, HTML and prose, with CRLF, a byte order mark and text that isn't ASCII.
- Lines of up to 230 KB, and 29 whole files through the demo: JSON, tables with a column moved, and rewrapped prose.

Nothing panicked.

### Bugs

**1. With combining, a column that's moved to the wrong place hides among the right ones.**

    a,b,c  →  b,c,a
    d,e,f  →  e,f,d
    g,h,i  →  h,g,i      (the slip)

- Right: the first two share `«0»,«1»,«2» → «1»,«2»,«0»`, and the slip is left over. That's the answer without
  combining. Rule 12 says that no slip passes as a step, and README.md that only a change that no one pattern fits
  is told as steps. Its limit on edits "whose parts are alike" is about quotes, and here one thing moves once.
- Seen: the only pattern is `«0»«1»,«2»«3» → «0»«2»,«1»«3»`. The slip is its one occurrence, and the right changes are
  two steps each. Nothing is left over or missed, and nothing says where the column went.
- It's the same with 599 right rows, and with `, ` between the fields. Among 599 of `a,b,c,d` → `b,c,d,a`, each of the
  slips `b,c,a,d`, `a,b,d,c` and `b,a,d,c` passes. The first takes two steps, and is listed as combined like the rest.
  In a call, as in `f(a, b, c)` → `f(b, c, a)`, a lone slip is left over.

**2. One right change with a `(` in a string stops forgotten calls from being reported, and lets slips into the
group.** It's the same with and without combining.

    x = append(a, b)       →  x = a.push(b)
    return append(c.d, 1)  →  return c.d.push(1)
    y = append(buf, '(')   →  y = buf.push('(')
    unchanged: append(*p, q)    append(p + r, q)    append(p,    append(p, q, r)

- Right: the first three unchanged lines are missed, and the fourth isn't. That's the answer without the third
  change. README.md says that a forgotten call is missed though its operand needs editing by hand, or though it's
  cut short, and that a call with the wrong number of arguments isn't. The tokenizer "knows nothing of strings",
  which may cost that one change its group, but no page says that it can cost the other calls their checks.
- Seen: the pattern is `«0» append(«1», «2» → «0» «1».push(«2»`. Only the fourth line is missed. It's the same with 599
  ordinary changes, or if the odd one is the first line of a long call, `y = append(buf, T{`.
- Among 599 of `assertEqual(a, b);` → `expect(a).toBe(b);`, the slip `assertEqual(p, q, "msg");` →
  `expect(p).toBe(q, "msg");` is left over. Add the right change to `assertEqual(face, ":(");`, and one group has all
  601, though README.md says that calls with more arguments get a pattern of their own.
- It came up by itself in Go's library, where a forgotten `strings.HasPrefix("Gopher", "Go")` went unreported for
  `strings.HasPrefix(«1», «2» → «1».startsWith(«2»`. It's reported if the four changes with a `"["` are taken out.

**3. With combining, taking the spaces out of one line of JSON takes minutes.** There's just one change. In Python,
its sides are `json.dumps(rows)` and `json.dumps(rows, separators=(",", ":"))`, each with a line break, where `rows` is
`[{"id": i, "name": f"user{i}", "ok": True} for i in range(n)]`.

| n | Size | Without combining | With it |
|-|-|-|-|
| 500 | 22 KB | 0.1 s | 6 s |
| 1,000 | 44 KB | 0.2 s | 23 s |
| 2,000 | 90 KB | 0.4 s | 109 s |
| 4,000 | 182 KB | 0.8 s | stopped at 400 s |

- Right: it's left over in seconds, since one change can't have a pattern. README.md says that large changes cost
  more, but gives about 1 s for 20,000 changed lines with combining, and says that `effort` bounds the search.
- Seen: it's left over after those times. An `effort` of 200 still takes 107 s for 2,000 rows. The demo takes 109 s on
  them, and took over seven minutes on a like file of 232 KB.
- Rewrapping prose is slow too, perhaps for another reason. 443 paragraphs of Python's `pydoc_data.topics`, about 200 KB,
  rewrapped from 72 columns to 100, take 1 s without combining and 92 s with it.

### Gaps, for the owner to decide
I ran each of these. README.md or NOTES.md allows them, but they could hurt a reviewer.

Slips that are listed among right changes:
- The slip of bug 1, even without combining, if blanks, tabs, `|` or `/` stand between the fields. So `cp g h i` →
  `cp h g i` joins `cp a b c` → `cp b c a`. The argument rule only knows commas.
- `if not f and x in g:` → `if f and x not in g:`, among `if not a in b:` → `if a not in b:`.
- `try!(a + b);` → `a + b?;`, among `try!(f(x))` → `f(x)?`.
- `if (q.h && h.i)` → `if (q.h?.i)`, among `a && a.b` → `a?.b`.

Forgotten places that aren't reported:
- `“colour”`, `colour’s` and `colour—and`, after `colour` → `color`, since `tokenize` joins whatever isn't ASCII to the
  word beside it. For the same reason, `import old` isn't reported after a byte order mark. README.md doesn't say so.
- `eq(z, "hello, world")`, after swaps of two arguments.
- A third of the forgotten lines in Go's library after `a[i]` → `a.At(i)`, and a sixth after `a[:n]` → `a[0:n]`. These
  patterns have no word to look for.

Places that are reported, though they're finished:
- With combining, two of `eq(d, "x, y")` → `eq("x, y", d)` get a pattern of their own, and each is also missed for the
  plain swap. A reviewer who acts on that swaps them back.
- `f(d, -1)` → `f(d, n=-1)` among `f(a, b)` → `f(a, n=b)`, since `=-` is one token. It's left over, and missed as well.
- `log("1) x")` → `log("1) x", ctx)` among `log(a)` → `log(a, ctx)`, likewise.
- With combining, `f(p, h(s))?` after three changes like `f(a)` → `f(a)?` and two like `f(d, ')')` → `f(d, ')')?`. The
  pattern is then `f«1») → f«1»)?`, and a forgotten `f(p,` is no longer reported.
