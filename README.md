# samechange
Condenses a large set of edits into a few repeated patterns with variable parts, leaving the one-off
edits and the places that were missed. It's for a reviewer who faces six hundred changes, nearly all
of them the same mechanical substitution.

Add it to a program with `stet add PATH/TO/THIS/FOLDER local/samechange`, and then:

```stet
import local/samechange { change_of, condense, tokenize }

fn main() {
  changes = [
    change_of("n = items.size();", "n = len(items);"),
    change_of("if (rows[0].size() > 1) stop();", "if (len(rows[0]) > 1) stop();"),
    change_of("last = names.size() - 1;", "last = len(names) - 2;"),
  ]

  summary = condense(changes, unchanged: [tokenize("x = 0;"), tokenize("return queue.size();")])
  for group in summary.groups {
    Console.print("{group.occurrences.size} times: {group.pattern.text()}")
  }

  for at in summary.leftovers { Console.print("once: {changes[at].after.join("")}") }
  for miss in summary.missed { Console.print("missed: {miss.source}") }
}
```
```text
2 times: «0»«1».size()«2» → «0»len(«1»)«2»
once: last = len(names) - 2;
missed: unchanged(1)
```

demo/main.stet is a fuller program, which compares two versions of a file. It combines, and shows under
each pattern the lines that use it:

    stet build demo/main.stet -o tmp/demo
    tmp/demo demo/before.txt demo/after.txt

## What goes in and comes out
| Name | What it is |
|-|-|
| `condense(changes, unchanged, effort, combining, least_changes)` | Returns a `Summary`. Only `changes` is required. |
| `Change { before, after }` | Two lists of tokens, from any lexer. Changes of a line or a statement group best. |
| `tokenize(text)`, `change_of(before, after)` | A simple lexer that drops nothing, not even spaces. It knows nothing of strings or comments, and a run of signs is one token, so `x==-1` has no `==`. |
| `Summary { groups, leftovers, missed, combined }` | Groups come in the order they were picked. Leftovers are positions in `changes`. `combined` is empty without [combining](#combining). |
| `Group { pattern, occurrences }` | A pattern, and two or more occurrences of it. With combining there may be fewer, as steps count too. |
| `Occurrence { change, fillings }` | A position in `changes`, and the tokens in each hole there. |
| `Pattern { before, after }` | Two lists of `:token(text)` and `:hole(number)`. `fill(fillings)` returns a Change. `text()` is for people, and `text(" ")` suits tokens that have no spaces among them. |
| `Miss { group, source, start, end, is_cut_short }` | A run of tokens in `:unchanged(n)`, or in the after side of `:change(n)`, which may have missed something too. |

**Pass a call that spans lines as one change.** Otherwise two kinds of slip can hide. A line that lacks the
call's opening bracket isn't held to the edges of its arguments, so `e, g.h)` → `g, e.h)` joins right swaps.
And the halves of an edit become patterns, such as `old( → new(` and `) → , ctx)`, so a call that got its
new name but not its new argument is listed under the first.

**A change with an unpaired bracket** at its edit or around it, such as `append(buf, '(')` or the first line
of a long call, waits until the other changes have their groups. It joins one if it has all of that pattern's
edit and name, with their brackets. Otherwise it's grouped apart or left over. So it takes no forgotten call's
report from the changes whose brackets pair. A `{` that opens a block after the edit doesn't count.

One such change lets no slip in, and gets no call with the wrong number of arguments reported. **Several may.**
They can get a pattern with no closing bracket, such as `append(«0», «1»`. A slip with an extra argument fits
that, and `append(p, q, r)` is missed for it. They can also cost one another their checks.

Pass `unchanged` in stretches of about the size of your changes. A missed place never spans two. One that
already has an edit isn't missed for a pattern that only makes that edit twice or more. Nor is one that has
a pattern's wrap, whatever it wraps, as `return Ok(0)` has that of `return «0»(«1») → return Ok(«0»(«1»))`.

**A place that's cut short** is missed too, so a forgotten `old(a,` is reported for `old(«0») → new(«0»)`.
Its stretch ends inside a pair of brackets of the pattern's before side, it has all of that side's words,
of which there's at least one, and some continuation would make it fit. The miss runs to the end of the
stretch, and has `is_cut_short` set. A place that already shows the edit isn't missed. The limit is that
such a place may have its edit on a later line, as `f(a,` may for `f(«0») → f(«0», ctx)`, or turn out not
to fit, as `eq(5,` does if two more arguments follow. A stretch that ends in a line break is cut short
wherever it would be without the break.

A hole holds a run of tokens that the change carries over, so it's always on both sides. It may move
or repeat. Changes that each add or delete something different are leftovers.

**The operand rule.** An operand is a chain of words, dots and bracketed pairs, such as
`self.rows[i].get(a + b)`. Outside its brackets, any other token breaks the chain, and so do two words
in a row. Where a pattern moves, wraps or unwraps a hole that stands just ahead of a dot, on either
side, the hole holds the whole operand there, and no more. So `len(base + items)` and `self.len(q)`
don't join the group above. The limit is that a right edit to an operand of another form, such as
`p->items`, isn't grouped with the rest, while the wrong `p->len(items)` is. For a hole that's between
brackets on the before side, the rule only decides grouping. So a forgotten `len(a + b)` or
`len(p->items)` is missed for `len(«0») → «0».size()`, and needs editing by hand.

**The argument rule.** Where a pattern's before side has two holes with only a comma and blanks between
them, each holds one argument, with no comma outside its own brackets. Calls with more arguments,
changed alike, get a pattern of their own, and a call with the wrong number isn't a missed place. A hole
that's alone between brackets may hold all the arguments, and one that begins or ends both sides holds
whatever surrounds the edit.

Inside brackets that the change opens, each of the two holes reaches the far edge of its argument, blanks
aside: a comma, the enclosing bracket or the end of the change. It may stop short only where the pattern
writes out the next token that isn't a blank, as in `eq(«0», «1».size())`. So `eq(paid, total - fee)` →
`eq(total, paid - fee)` doesn't join the right swaps. It's left over, or if there are two like it, they get
a pattern that shows the `-`.

**The call rule** is for changes that only add tokens at one point. If the added tokens have no comma, and
an operand with round brackets begins right after them, the change's call is at the first of those
brackets. Otherwise it's at the innermost round brackets around the point. The call's name is the word
just ahead of its opening bracket, if there is one. So it's `get` in both `await self.get(a)` and
`get(a.id, db)`. Where more than half of a group's changes, and at least two, have calls of one name, they
get a pattern that writes that name out. The others are grouped apart or left over, and no other shared
word stands in for the name.

The limit is that tokens can't settle what an edit is about. If two of three changes from `.size` to
`.size()` stand in a `print(…)`, those two get a pattern with `print`, and the third is left over. The
call of `await open(url).get(k)` is `open`, and that of `f(a, key=g(b))` is `g`. And where no name has a
majority, an edit to the wrong call can still join a group.

**The keyword rule** is for a pattern that would have no word on its before side, such as
`«0», «1» → «0» as «1»`. Take the operand that the first token written out there is in, or directly follows.
A change's keyword is the word ahead of that operand, with only a blank between, so it's `except` in
`except os.error, k:`. Where more than half of the changes, and at least two, have one keyword, they get a
pattern that writes it out, and forgotten places are reported for it. The others are grouped apart or left over.

The limit is that a chance word, such as `return`, can be taken for a keyword. If two of three changes from
`p->a` to `p.a` follow a `return`, the third is left over, and a forgotten `y = s->d` isn't reported. And a
pattern that has any word gets no keyword, so if most of those `except` lines end in `, e:`, it shows the `e`.

**Other limits**
- The argument rule doesn't look for an argument's edge outside brackets, so the slip `return h, i.j` →
  `return i, h.j` joins right swaps. Nor does it reach a call's only argument, so `f(b.c)` → `f(b, ctx.c)`
  joins `f(a)` → `f(a, ctx)`.
- The argument rule needs its comma in the pattern. The slip `f(i, 1 + j)` → `f(i, 1 + str(j))` isn't
  beside the comma, and joins `f(a, b)` → `f(a, str(b))` under a pattern that has none.
- The argument rule doesn't reach an argument that's written out. If every call ends in 5, the slip
  `assertEqual(paid, 9, 5)` → `assert paid, 9 == 5` joins `assertEqual(«0», 5) → assert «0» == 5`.
- The argument rule only knows commas, with holes right beside them. A column that's moved to the wrong place
  can join the right ones if blanks or `|` part the columns, or if every one is in quotes.
- The operand rule doesn't reach beyond a dot. The slip `self.n = n + 1` → `self.n += 1` joins right edits
  such as `a = a + 1` → `a += 1`.
- A pattern writes out what all its changes share, so it can be narrow. If every change to `load` passes
  an `.id`, the pattern has `load(«0».id)`, and a forgotten `load(n)` isn't reported.
- A pattern has at most three repeated holes, so changes like `P(a, b, c, d)` → `P(a=a, b=b, c=c, d=d)`
  are leftovers.

The search is greedy: each change proposes up to three patterns, and the one that saves the most
reading is picked, again and again, first for the changes whose brackets pair and then for the rest. It
doesn't promise the best possible set. Matching can take exponential time, so `effort` (2,000 by default)
limits the steps for each of a change's tokens. A change that runs out may be left over although a pattern
fits it, but is never put in a wrong group.

600 changes among 6,000 unchanged lines take about 10 ms, and a hundred times as many take about 1.5 s.
Large changes cost more, and `effort` doesn't limit the search for missed places. 600 changes of 200 lines
each can take a minute. Many different patterns cost time too: 24,000 reordered import lists take over a
minute.

## Combining
Substitutions often meet in one change. With `combining: true`, a change that no one pattern fits is told
as steps of several, so five substitutions give five patterns, in lines or in hunks.

```stet
changes = [
  change_of("x = self.a", "x = this.a"),
  change_of("f(self)", "f(this)"),
  change_of("n = len(a)", "n = a.size()"),
  change_of("g(len(b.c), 1)", "g(b.c.size(), 1)"),
  change_of("k = len(self.q)", "k = this.q.size()"),
  change_of("m = len(self.p)", "m = this.p.size() - 1"),
]

summary = condense(changes, combining: true)
for number, group in summary.groups {
  Console.print("{group.pattern.text()} in {summary.changes_using(number)}")
}

Console.print("left over: {summary.leftovers}")
```
```text
«0»len(«1»)«2» → «0»«1».size()«2» in [2, 3, 4]
«0»self«1» → «0»this«1» in [0, 1, 4]
left over: [5]
```

| Name | What it is |
|-|-|
| `Combined { change, steps }` | A position in `changes`, and steps that make it, in order. |
| `Step { group, start, end, fillings }` | The tokens in `start..end`, as the earlier steps left them, are the pattern's before side with these fillings, and become its after side. The holes for what surrounds the edit are empty. |
| `summary.replay(steps, before)` | The tokens that the steps give, or none if one doesn't fit. |
| `summary.changes_using(group)` | Every change that uses a pattern, alone or in a step. |

**Patterns.** A pattern needs two changes that show it by itself: it's their only edit, or the only edit on
one of their lines, made once or more. No pattern is listed if the others can make all its changes, or all
but one, though one that names nothing never replaces one that names its call or its keyword. Nor does one
that it takes an unpaired bracket to show replace one that it doesn't. A pattern writes out only what its steps
share too.

A pattern that only adds tokens, with no word among them, is shown only by changes or lines that make it
just once. So `$a` → `"$a"` is one pattern that adds both quotes, and a change that adds just one is left
over. Once such a pattern is listed, steps may use it any number of times.

**Slips.** A change with any edit that no step makes is left over, whole. Each step keeps the operand,
argument and call rules, judged in the whole change. No step replaces or removes a word that an earlier
one brought in, and no edit is made twice at one place. One move isn't told as a chain of swaps, so `a,b,c` →
`b,c,a` needs a pattern of its own, even where other changes show the swap. A swap inside another is two steps.

**Missed places.** In a combined change, or one under a pattern, a place is missed if its pattern wasn't
applied there, even if another edited inside it. What a pattern wrote isn't missed.

**Limits**
- A substitution that's never seen by itself gets no pattern of its own, though a mixture with it may.
- A slip that two changes show by itself is a pattern too. If it's a mixture, such as `pay(self.a)` →
  `pay(this.a, ctx)` and the same at `send`, right changes that it fits are listed under it.
- Two changes that each add a lone quote do show that pattern. Changes that add both may then be told as
  two steps of it, and forgotten places go unreported.
- Any other edit whose parts are alike is one edit made twice. So `"a"` → `a` is two steps that each delete
  a quote, and a change that deletes just one is listed under that pattern, with its other quote missed.
- Only words are kept from later steps, so `+` → `*` passes if `+ → -` and `- → *` are patterns.
- `effort` bounds each search for a change's steps, and one that runs out is left over. That takes
  something like a hundred steps inside one another, or patterns that name nothing and so fit anywhere, or
  now and then a line with a thousand steps.

200 changes of 100 lines with two substitutions take about 1 s. Five substitutions in 30,000 changed lines
take about 3 s as single lines, and 5 s in hunks of 100. Taking the spaces out of one 180 KB line of JSON takes
about 3 s, and twice the line takes about twice as long. Rewrapping 200 KB of prose takes 3 to 10 s, and
is slowest where paragraphs repeat.

## How many changes make a pattern
Two are enough, unless you ask for more. In a large review, a slip that's made a few times gets a pattern of
its own, and unrelated edits share patterns by chance. To read those among the leftovers, give a least
number, with or without combining:

```stet
summary = condense(changes, unchanged, least_changes: 5)
```

A pattern is then listed only if at least that many changes use it. A change counts once, whether it's under
the pattern or has any number of its steps, and equal changes count separately. The changes of a rarer
pattern are left over, and no place is missed for it. The other patterns keep their order, their wording and
their missed places. A number below 2 is the same as 2, and one above the count of changes leaves them all
over.

**The price** is that a real substitution that's made too seldom has no forgotten places reported.

- A leftover still fits no listed pattern. So if the remaining patterns can make a rare one's change, it's
  listed under one of them or combined, and isn't missed where it then has a step.
- With combining, a change that needs a rare pattern for one step is left over whole, and no longer counts
  for its other patterns. Those go too if they then have too few changes, or if the rest can make all their
  changes, or all but one. Each such round lists the changes again, so 500 patterns that bring one another
  down in turn take about 3 s.

## What's proved, and what isn't
**Proved** of `condense`, for any tokens, any `effort` and any `least_changes`:
- It returns. It can't loop forever, and it can't panic unless Stet's `diff` library is at fault.
- Every change is listed exactly once, under one pattern, as combined or among the leftovers.
- At least two changes use every pattern, and no fewer than `least_changes`. Equal changes count separately.
- Without combining, nothing is combined, so the changes that use a pattern are its occurrences.
- Each hole is on both sides of its pattern. An occurrence has a filling for every hole, and filling them in
  reproduces its change exactly.
- Replaying a combined change's steps on its before side gives its after side, token for token. This is
  checked on every call, and a change whose steps failed the check would be left over.
- If a grouped or combined change has a token on one side and nowhere on the other, that token is written
  out on the same side of its pattern, or of one of its steps' patterns (proved.stet).
- A pattern with two or more occurrences writes out at most half as many tokens as they have together.
- A miss's group and source exist, and `start..end` is a run of that source's tokens that isn't empty.
- A whole miss has every token that the pattern's before side writes out, though perhaps not its blanks,
  commas, semicolons and `=`. One that's cut short runs to the end of its source, and has all of that side's
  words, of which there's at least one.

**Where the proofs stop:**
- They set no limit on time or memory.
- `diff.items` isn't proved. What the search needs of its answer is checked on every call, which panics
  if it's wrong.
- `Pattern.fill` checks that it has enough fillings, and panics if you give it too few.
- Filling exactly doesn't make an edit right. What a change moves or copies is only kept in bounds by the
  rules for holes, which are only tested. The limits above name slips that those let into a group.
- Leaving every change over, and reporting no misses, would satisfy all of the above. So an empty list of
  misses doesn't prove that nothing was forgotten.

`stet add` repeats some of the proofs, which takes a minute or two the first time. It then reports a few guards
that could panic and loops that may not end. The first point under **Proved** rules those out for `condense`.

**Only tested.** The slow models here are written from the rules, and share no logic with the search.
- That a leftover fits no pattern unless the call rule keeps it out, and that each filling keeps the
  rules for its hole, against a model that tries every way to cut a change.
- That a missed place fits its pattern in order, holes and all, or could go on to if it's cut short, and
  that such a place is listed unless it may have the edit already, against a model that tries every run
  of tokens. Exactly which places have it already is tested on generated refactorings, whole and broken
  at every token, and so is that a change isn't missed in what it wrote. The exception is a pattern that has
  no word on its before side and deletes no more than brackets, commas, semicolons and blanks, such as
  `«0», «1» → «0» as «1»` where no keyword has a majority. Few of its forgotten places are listed, or none (NOTES.md).
- That of the patterns proposed, the one that saves the most is picked each time, on generated changes
  with no dot, comma or unpaired bracket, unless the call rule splits it. Which patterns are proposed, and
  how they're worded, is tested by examples.
- That changes with unpaired brackets cost the others no group and no report, and that one lets no slip in,
  by comparing generated reviews with and without them.
- That a botched change doesn't join or split the right ones, on generated substitutions with slips
  planted among them, such as the wrong operand, comma or name, or half an argument.
- That every group keeps the call rule, against a model that tries every point, and the keyword rule,
  against a model and on generated statements with slips among them.
- That combining finds the steps, gives each substitution one pattern, leaves slips over and lists each
  forgotten place once, on generated refactorings whose answers are known. That each step keeps the rules
  for its holes, against the model. The call rule for steps, the rules on words and on edits made twice,
  and that two changes show each pattern, are tested by examples and by the slips in those refactorings.
- That a place which has a wrap isn't missed for it, on generated wraps with other things inside them.
- That a move is one step and that no part is swapped twice, on generated tables.
- That punctuation which is added together stays one pattern, on generated quotings, and that two changes
  make such a pattern just once, on changes that add signs at random.
- That `least_changes` leaves the answer alone if every pattern has enough, and that the patterns which
  remain keep their order, wording and missed places, on generated changes. That it takes out no more than
  it has to, against a model that takes out one pattern at a time. With combining, that model is only
  compared on refactorings whose patterns can't stand in for each other.
- What the tokenizer and `text()` return, and which tokens count as words.
