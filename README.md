# samechange
Condenses a large set of edits into a few repeated patterns with variable parts, leaving the one-off
edits and the places that were missed. It's for a reviewer who faces six hundred changes, nearly all
of them the same mechanical substitution.

Add it to a program with `stet add PATH/TO/THIS/FOLDER local/samechange`, and then:

```stet
import local/samechange { change_of, condense, tokenize }

fn main() {
  changes = [
    change_of("n = items.size();", "n = len(items);"),
    change_of("if (rows[0].size() > 1) stop();", "if (len(rows[0]) > 1) stop();"),
    change_of("last = names.size() - 1;", "last = len(names) - 2;"),
  ]

  summary = condense(changes, unchanged: [tokenize("x = 0;"), tokenize("return queue.size();")])
  for group in summary.groups {
    Console.print("{group.occurrences.size} times: {group.pattern.text()}")
  }

  for at in summary.leftovers { Console.print("once: {changes[at].after.join("")}") }
  for miss in summary.missed { Console.print("missed: {miss.source}") }
}
```
```text
2 times: «0»«1».size()«2» → «0»len(«1»)«2»
once: last = len(names) - 2;
missed: unchanged(1)
```

demo/main.stet is a fuller program, which compares two versions of a file:

    stet build demo/main.stet -o tmp/demo
    tmp/demo demo/before.txt demo/after.txt

## What goes in and comes out
| Name | What it is |
|-|-|
| `condense(changes, unchanged, effort)` | Returns a `Summary`. Only `changes` is required. |
| `Change { before, after }` | Two lists of tokens, from any lexer. Changes of a line or a statement group best. |
| `tokenize(text)`, `change_of(before, after)` | A simple lexer that drops nothing, not even spaces. It knows nothing of strings or comments. |
| `Summary { groups, leftovers, missed }` | Groups come in the order they were picked. Leftovers are positions in `changes`. |
| `Group { pattern, occurrences }` | A pattern, and two or more occurrences of it. |
| `Occurrence { change, fillings }` | A position in `changes`, and the tokens in each hole there. |
| `Pattern { before, after }` | Two lists of `:token(text)` and `:hole(number)`. `fill(fillings)` returns a Change. `text()` is for people, and `text(" ")` suits tokens that have no spaces among them. |
| `Miss { group, source, start, end }` | A run of tokens in `:unchanged(n)`, or in the after side of `:change(n)`, which may have missed something too. |

Pass `unchanged` in stretches of about the size of your changes. A missed place never spans two. One that
already has an edit isn't missed for a pattern that only makes that edit twice or more.

A hole holds a run of tokens that the change carries over, so it's always on both sides. It may move
or repeat. Changes that each add or delete something different are leftovers.

**The operand rule.** An operand is a chain of words, dots and bracketed pairs, such as
`self.rows[i].get(a + b)`. Outside its brackets, any other token breaks the chain, and so do two words
in a row. Where a pattern moves, wraps or unwraps a hole that stands just ahead of a dot, on either
side, the hole holds the whole operand there, and no more. So `len(base + items)` and `self.len(q)`
don't join the group above. The limit is that a right edit to an operand of another form, such as
`p->items`, isn't grouped with the rest, while the wrong `p->len(items)` is.

**The argument rule.** Where a pattern's before side has two holes with only a comma and blanks between
them, each holds one argument, with no comma outside its own brackets. Calls with more arguments,
changed alike, get a pattern of their own, and a call with the wrong number isn't a missed place. A hole
that's alone between brackets may hold all the arguments, and one that begins or ends both sides holds
whatever surrounds the edit.

The search is greedy: each change proposes up to three patterns, and the one that saves the most
reading is picked, again and again. It doesn't promise the best possible set. Matching can take
exponential time, so `effort` (2,000 by default) limits the steps for each of a change's tokens. A
change that runs out may be left over although a pattern fits it, but is never put in a wrong group.

600 changes among 6,000 unchanged lines take about 10 ms, and a hundred times as many take about 1.3 s.

## What's proved, and what isn't
**Proved,** for every call that returns:
- Every change is listed exactly once, under one pattern or among the leftovers.

**Checked on every call,** which panics if the check fails. It's proved that no result gets past the
check, and only tested that the search always passes it:
- Every pattern has at least two occurrences, and each of its holes is on both sides.
- Filling a pattern's holes reproduces each of its changes exactly.
- From those it's proved that a token which is on just one side of a grouped change is written out on
  that side of its pattern (proved.stet).

**Only tested:**
- Which patterns are found and picked, and how they're worded. Leaving every change over would satisfy
  all of the above.
- That a leftover fits no pattern, against a model that tries every way to cut a change.
- That no grouped change breaks the operand rule or the argument rule, and that a botched change doesn't
  split the right ones, on generated substitutions with slips planted among them.
- The missed places, the tokenizer and `text()`.
