# samechange
This package is for a reviewer who faces six hundred changes, nearly all of them the same mechanical
substitution. It condenses them into a few patterns, and lists the one-off edits and the places that were missed.

A **change** is a piece of code before and after an edit. A **pattern** stands for several changes. It writes out
what they share, and has a numbered **hole** for each part that varies. So `old(«0») → new(«0»)` stands for both
`old(a)` → `new(a)` and `old(b + 1)` → `new(b + 1)`. A change that fits no pattern is a **leftover**, which you
read by itself. A place where a pattern could have applied, and didn't, is **missed**.

## How to use it
Add the package to your program with `stet add PATH/TO/THIS/FOLDER local/samechange`. That repeats some of the
proofs, which takes a few minutes the first time. Then give `condense` the changes, and the lines that didn't change:

```stet
import local/samechange { change_of, condense, tokenize }

fn main() {
  changes = [
    change_of("n = items.size();", "n = len(items);"),
    change_of("if (rows[0].size() > 1) stop();", "if (len(rows[0]) > 1) stop();"),
    change_of("last = names.size() - 1;", "last = len(names) - 2;"),
  ]

  summary = condense(changes, unchanged: [tokenize("x = 0;"), tokenize("return queue.size();")])
  for group in summary.groups {
    Console.print("{group.occurrences.size} times: {group.pattern.text()}")
  }

  for at in summary.leftovers { Console.print("once: {changes[at].after.join("")}") }
  for miss in summary.missed { Console.print("missed: {miss.source}") }
}
```
```text
2 times: «0»«1».size()«2» → «0»len(«1»)«2»
once: last = len(names) - 2;
missed: unchanged(1)
```

Here `«1»` holds `items` or `rows[0]`, and the other two holes hold the rest of the line. The third change is left
over because it also turns a 1 into a 2, and `queue.size()` was forgotten.

Changes of one line or one statement group best, but pass a call that spans lines as one change. There are two
options that you're likely to want:
- With `combining: true`, a change that makes several substitutions is **combined**. It's listed as **steps**,
  each of which applies one pattern at one place.
- With `least_changes: 5`, a pattern is only listed if five changes use it. Otherwise two are enough, so in a
  large review, a mistake that's made twice gets a pattern of its own.

demo/main.stet is a fuller program, which compares two versions of a file, with combining. Run it from this folder:

    stet build demo/main.stet -o tmp/demo
    tmp/demo demo/before.txt demo/after.txt

```text
5 times: «0»self.assertEqual(«1», «2»)⏎ → «0»assert «1» == «2»⏎
  at lines 3, 4, 5, 12, 16
  missed at line 10: self.assertEqual(refund.state, DONE)
5 times: «0»load_cart(«1»)«2» → «0»load_cart(«1», db)«2»
  at lines 2, 8, 11, 16
  missed at line 13: load_cart("cy")
once, at line 9:
  -     self.assertEqual(refund.cents, 450)
  +     assert refund.cents == 405
```

## What's proved, and what's only tested
**These are proved** of `condense`, for any input and any options:
- It returns. It can't loop forever, and it can't panic unless Stet's `diff` library is at fault. That library
  isn't proved, so what's needed of its answer is checked on every call.
- Every change is listed exactly once: under one pattern, as combined, or among the leftovers. Nothing is combined
  unless you ask for that.
- At least two changes use every pattern, and no fewer than `least_changes`. Equal changes count separately.
- Each hole is on both sides of its pattern, and filling the holes gives back each change under it exactly.
- Replaying a combined change's steps gives its after side exactly. This is checked on every call, and a change
  that failed the check would be left over.
- If a change that isn't left over has a token on one side and nowhere on the other, that side of its pattern, or
  of one of its steps' patterns, writes the token out.
- A pattern with two or more changes under it writes out at most half as many tokens as they have together.
- A missed place is a run of your tokens that isn't empty. It has every token that its pattern's before side
  writes out, though perhaps not the blanks, commas, semicolons and `=`. If it's cut short by the end of the code
  that you passed, it runs to that end, and has all of that side's words, of which there's at least one.

The proofs set no limit on time or memory. Leaving every change over, and reporting nothing as missed, would
satisfy them all, so an empty list of misses doesn't prove that nothing was forgotten. Nor is an edit right just
because it fills a pattern exactly. `stet add` reports a few guards that could panic and loops that may not end,
and the first point above rules those out for `condense`.

**These are only tested.** The slow models that the tests use share no logic with the search.
- A leftover fits no pattern, unless the call rule keeps it out, and each group and each step keeps the
  [rules](#the-rules) for its holes. Each group keeps the call and keyword rules. Slow models check these.
- A missed place fits its pattern, holes and all, and a place that fits is listed unless it may be finished or
  its pattern has no word. A slow model tries every run of tokens. Generated refactorings test exactly which
  places are finished.
- The proposed pattern that saves the most is picked each time. That's tested on changes with no dot, comma or
  unpaired bracket. Examples test which patterns are proposed, and how they're worded.
- A botched change doesn't join or split the right ones, and a change with an unpaired bracket doesn't cost the
  others their checks. Generated reviews test these.
- Combining finds the steps, gives each substitution one pattern, leaves botched changes over and lists each
  forgotten place once. Generated refactorings, tables and quotings test this, and examples test its other rules.
- `least_changes` takes out no more than it has to, and leaves the other patterns as they were. With combining, the
  slow model for that is only compared where the patterns can't stand in for each other.
- Examples test what `tokenize` and `text()` return.

## What goes in and comes out
| Name | What it is |
|-|-|
| `condense(changes, unchanged, effort, combining, least_changes)` | It returns a `Summary`, and only `changes` is required. Pass `unchanged` in stretches of about the size of your changes, since a missed place never spans two. `effort`, which is 2,000 by default, limits the work for each of a change's tokens. |
| `Change { before, after }` | These are two lists of tokens, from any lexer. |
| `tokenize(text)`, `change_of(before, after)` | These use a simple lexer that drops nothing, not even spaces. |
| `Summary { groups, leftovers, missed, combined }` | Groups come in the order they were picked, and leftovers are positions in `changes`. |
| `Group { pattern, occurrences }` | A pattern has two or more occurrences. With combining it may have fewer, as steps count too. |
| `Occurrence { change, fillings }` | This has a position in `changes`, and the tokens in each hole there. |
| `Pattern { before, after }` | These are lists of `:token(text)` and `:hole(number)`. `fill(fillings)` returns a Change, and panics if you give it too few. `text()` is for people, and `text(" ")` suits tokens that have no spaces among them. |
| `Miss { group, source, start, end, is_cut_short }` | This is a run of tokens in `:unchanged(n)`, or in the after side of `:change(n)`, which may have missed something too. |
| `Combined { change, steps }` | This has a position in `changes`, and the steps that make it, in order. |
| `Step { group, start, end, fillings }` | The tokens in `start..end`, as the earlier steps left them, are the pattern's before side with these fillings, and become its after side. The holes for what surrounds the edit are empty. |
| `summary.replay(steps, before)` | It returns the tokens that the steps give, or none if one doesn't fit. |
| `summary.changes_using(group)` | It returns every change that uses a pattern, alone or in a step. |

## The rules
Each change proposes up to three patterns, and the one that saves the most reading is picked, again and again. A
hole holds tokens that the change carries over, and it may move or repeat. So changes that each add or delete
something different are leftovers.

A **slip** is a botched edit, which might fill the same pattern as the right ones. The first four rules keep slips
out of a group. NOTES.md has the finer points.

**The operand rule.** An operand is a chain of words, dots and bracketed pairs, such as `self.rows[i].get(a + b)`.
Where a pattern moves, wraps or unwraps a hole that stands just ahead of a dot, on either side, the hole holds the
whole operand there, and no more. So `len(base + items)` and `self.len(q)` don't join the group in the first example.

**The argument rule.** Where a pattern's before side has two holes with only a comma and blanks between them, each
holds one argument. So calls with more arguments get a pattern of their own, and a call with the wrong number isn't
missed. Inside brackets, each of the two reaches the far edge of its argument, or else a token that the pattern
writes out. So `eq(paid, total - fee)` → `eq(total, paid - fee)` doesn't join the right swaps.

**The call rule** is for changes that only add tokens at one point. Such a change is about the call that follows
those tokens, or else the one around them, so it's about `get` in both `await self.get(a)` and `get(a.id, db)`.
Where more than half of a group's changes, and at least two, are about calls of one name, they get a pattern that
writes that name out. The others are grouped apart or left over.

**The keyword rule** does the same for a pattern that would have no word on its before side, such as
`«0», «1» → «0» as «1»` or `«0» == «1» → «0» === «1»`. A change's keyword is the word ahead of the operand where
the pattern begins, so it's `except` in `except os.error, k:`.

**Unpaired brackets.** A change with an unpaired bracket at or around its edit, such as `append(buf, '(')` or the
first line of a long call, waits until the other changes have their groups. It joins one if it has all of that
pattern's edit and name, with their brackets. Otherwise it's grouped apart or left over.

**Missed places.** A place isn't missed if it's finished, as `f(a, ctx)` is for `f(«0») → f(«0», ctx)`. It is
missed if its stretch ends inside the pattern's brackets and it could go on to fit, so a forgotten `old(a,` is
reported for `old(«0») → new(«0»)`, with `is_cut_short` set.

**Combining.** A change that no one pattern fits is told as steps of several, so five substitutions give five
patterns, in lines or in hunks. A pattern needs two changes that show it by itself, as the only edit in the change
or on one of its lines. A change with any edit that no step makes is left over, whole.

```stet
changes = [
  change_of("x = self.a", "x = this.a"),
  change_of("f(self)", "f(this)"),
  change_of("n = len(a)", "n = a.size()"),
  change_of("g(len(b.c), 1)", "g(b.c.size(), 1)"),
  change_of("k = len(self.q)", "k = this.q.size()"),
  change_of("m = len(self.p)", "m = this.p.size() - 1"),
]

summary = condense(changes, combining: true)
for number, group in summary.groups {
  Console.print("{group.pattern.text()} in {summary.changes_using(number)}")
}

Console.print("left over: {summary.leftovers}")
```
```text
«0»len(«1»)«2» → «0»«1».size()«2» in [2, 3, 4]
«0»self«1» → «0»this«1» in [0, 1, 4]
left over: [5]
```

**The least number of changes.** A change counts once toward `least_changes`, however many of a pattern's steps it
has, and a number below 2 is the same as 2. The changes of a rarer pattern are left over, unless the remaining
patterns can make them. Those patterns keep their order, their wording and their missed places.

## Limits
**Some slips join the right changes.**
- Nothing knows how operators bind, so `try!(a + b)` → `a + b?` joins `try!(f(x))` → `f(x)?`.
- A name that's moved can go into a hole, so one `s.close()` → `close(s)` joins changes like `a.next()` → `next(a)`.
- The operand rule doesn't reach beyond a dot, so `self.n = n + 1` → `self.n += 1` joins `a = a + 1` → `a += 1`.
  Nor does it know other kinds of operand. The slip `p->items.size()` → `p->len(items)` joins `a.size()` → `len(a)`,
  while the right edit there is left out.
- The argument rule doesn't look for an edge outside brackets, so `return h, i.j` → `return i, h.j` joins right
  swaps. In bare rows, a swap of the wrong two neighboring columns joins the right swaps, as `g,h,i` → `h,g,i`
  does `a,b,c` → `a,c,b`.
- It doesn't reach a call's only argument, so `f(b.c)` → `f(b, ctx.c)` joins `f(a)` → `f(a, ctx)`. Nor does it
  reach one that's written out, so if every call ends in 5, `assertEqual(paid, 9, 5)` → `assert paid, 9 == 5` joins
  `assertEqual(«0», 5) → assert «0» == 5`.
- It needs a comma in the pattern, with holes right beside it. So `f(i, 1 + j)` → `f(i, 1 + str(j))` joins
  `f(a, b)` → `f(a, str(b))`. A misplaced column can hide too, if blanks or `|` part the columns or all are in quotes.
- Where no call's name has a majority, an edit to the wrong call can join a group.
- If a call's lines are separate changes, `e, g.h)` → `g, e.h)` joins right swaps. And the halves of an edit become
  patterns, such as `old( → new(` and `) → , ctx)`, so a call that only got its new name is listed under the first.
- Several changes with unpaired brackets can get a pattern such as `append(«0», «1»`. A slip with an extra argument
  fits that, and `append(p, q, r)` is missed for it. Such changes may also cost one another their checks.

**Some forgotten places aren't reported, and some that are reported weren't forgotten.**
- A pattern with no word, as for `"./a"` → `"./a.js"`, has few forgotten places reported, or none.
- A pattern writes out what all its changes share. If every change to `load` passes an `.id`, the pattern has
  `load(«0».id)`, and a forgotten `load(n)` isn't reported.
- The keyword rule can take a chance word for a keyword. If two of three changes from `==` to `===` follow an
  `if`, the pattern shows the `if`, the third is left over, and a forgotten `while e == 4:` isn't reported.
- A pattern that has any word gets no keyword, so if most `except` lines end in `, e:`, it shows the `e` instead.
- A real substitution that's made fewer than `least_changes` times has no forgotten places reported.
- A place that's cut short may have its edit on a later line, as `f(a,` may for `f(«0») → f(«0», ctx)`, or it may
  turn out not to fit.

**Some right changes are left over.**
- Tokens can't settle which call an edit is about. If two of three changes from `.size` to `.size()` stand in a
  `print(…)`, those two get a pattern with `print`, and the third is left over.
- A pattern has at most three repeated holes, so changes like `P(a, b, c, d)` → `P(a=a, b=b, c=c, d=d)` are leftovers.
- The search is greedy, and doesn't promise the best set of patterns. A change that runs out of `effort` may be
  left over although a pattern fits it, but it's never put in a wrong group.

**`tokenize` is simple,** so a lexer for your language will serve better.
- It knows nothing of strings or comments, so a comma in a string counts as an argument's edge. A forgotten
  `eq(z, "hello, world")` isn't reported for a swap of two arguments.
- It joins whatever isn't ASCII to the word beside it, so `“colour”` isn't missed for `colour → color`.
- A run of signs is one token, so `x==-1` has no `==`.

**Combining has limits of its own.**
- A substitution that's never seen by itself gets no pattern of its own, though a mixture with it may.
- A slip that two changes show by itself is a pattern too. If it's a mixture, such as `pay(self.a)` →
  `pay(this.a, ctx)` and the same at `send`, right changes that it fits are listed under it.
- Two changes that each add a lone quote show that pattern. Changes that add both quotes may then be told as two
  steps of it, and forgotten places go unreported.
- `"a"` → `a` is two steps that each delete a quote, so a change that deletes just one is listed under that
  pattern, with its other quote missed.
- A step may replace a sign that an earlier one wrote, so `+` → `*` passes if `+ → -` and `- → *` are patterns.
- A change can run out of `effort` with about a hundred steps inside one another, with patterns that name nothing
  and so fit anywhere, or now and then with a thousand steps on one line.

**Large inputs take time,** and `effort` doesn't limit the search for missed places.

| Input | Combining | Time |
|-|-|-|
| 600 changes among 6,000 unchanged lines | no | about 10 ms |
| A hundred times as many | no | about 1.5 s |
| 600 changes of 200 lines each | no | it can be a minute |
| 24,000 reordered import lists, which have many patterns | no | over a minute |
| Two substitutions in 200 changes of 100 lines | yes | about 1 s |
| Five substitutions in 30,000 lines of real code | yes | about 7 s |
| The same in generated lines, in hunks of 100 | yes | about 5 s |
| The spaces taken out of one 180 KB line of JSON | yes | about 3 s, and twice that for twice the line |
| 200 KB of prose rewrapped | yes | from 3 s to over 10 s, if paragraphs repeat |
| 500 patterns that `least_changes` takes out one after another | yes | about 3 s |
