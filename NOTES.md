# Notes

## Open questions
- **May one rare answer change, to mend a clash of hole numbers?** With combining, a pattern that has a repeated
  hole, and many holes ahead of its edit, can stay narrower than it should. Two changes from
  `q[a0][a1]…[a17]; max(a, a, z)` to `…; least(z, a)` take no step in `max(n, n, y)`, though they do with one index
  more or fewer. Here that's kept, since no answer was to change. The cure is for `middle` in src/widen.stet to
  return its pattern `renumbered`.

## Rules that must always hold
README.md defines the operand, argument, call and keyword rules.

1. `condense` returns, whatever the tokens are, and every position in its result is in range.
2. I see every change exactly once: under one pattern, as combined, or among the leftovers.
3. No extra edit hides in a group. Filling a pattern's holes, or replaying a combined change's steps, gives back
   the change token for token, and whatever it adds or deletes is written in a pattern.
4. At least two different changes use each pattern, and no fewer than the least that I asked for, which changes
   nothing if every pattern has that many anyway. A pattern has fewer tokens to read than its uses do.
5. No slip is listed with right changes, under a pattern or as a step.
   - Each use of a pattern keeps the operand, argument and call rules, judged in the whole change.
   - Where the call rule or the keyword rule finds a majority, the pattern writes that name out, and a change
     that has another isn't listed with them.
   - No step replaces or removes a word that an earlier one brought in, no edit is made twice at one place, and
     one move isn't told as a chain of swaps.
6. Changes that make one substitution are grouped, and a botched one among them doesn't split them. A leftover
   fits none of the patterns, and with combining they can't make it in steps. Only rules 4, 5 and 8, the limit of
   three repeated holes and running out of `effort` make exceptions.
7. I'm told of the places where a pattern could have applied, even if they're cut short, and of no others.
   - A missed place fits its pattern, or could go on to. That leaves aside the spacing and separators around it,
     a line break that ends its stretch, the operand rule between brackets, and how far a hole reaches in its
     argument.
   - A finished place isn't missed. That's so for a wrap, whatever it wraps, and for a place that has an edit
     which the pattern's changes only make twice or more.
8. Adding right changes with unpaired brackets never stops a forgotten call from being reported for the changes
   whose brackets pair. One such change lets no slip in, and gets no call with the wrong number of arguments
   reported.
9. With combining, two changes show each pattern by itself. If it only adds tokens, with no word among them, each
   of the two makes it just once, or has a line that does. No pattern is listed if the others can make all its
   changes in steps, or all but one, which is then left over. A pattern that names nothing doesn't count among
   those others for one that makes the same edit and names its call or its keyword. Nor does one that it takes an
   unpaired bracket to show count for one that it doesn't.

## Other rules that a user would notice

### Choosing and wording patterns
- A pattern saves the tokens of its changes, less its own tokens and holes. Fillings count as none, and
  so does what surrounds the edit. It's weighed before what its changes share is written out. A tie goes
  to the pattern that more changes proposed, and then to the earlier one.
- A pattern is only found if a change proposes it. Two or three changes may each propose another, as
  when an argument has no word in it or repeats a neighbor, and are then leftovers.
- A change whose sides are equal proposes no pattern, and nor does one that only shuffles its parts
  with no token to write out. Such changes are usually leftovers.
- A pattern fits a whole change. Without combining, one that makes a substitution twice belongs to
  another pattern than one that makes it once.
- Between brackets that it has written out, a pattern only writes out more while it lacks a name, and only
  beside the edit or at the name of a call.
- A majority's name outranks the largest saving. If no call has a majority, but a pattern only adds or
  moves tokens and names nothing, and more than half of its changes share a word there, they get a
  pattern with that word. The others are grouped apart or left over.
- Changes are grouped in three rounds: those with no unpaired bracket at or around the edit, then those whose
  edit is at a whole call inside such a bracket, as in `log(len(a),`, and then the rest. Each round also takes
  what the earlier ones left over, and its groups are listed after theirs. A `{` that opens a block after the
  edit doesn't count as unpaired.
- One change with an unpaired bracket makes no group with an earlier round's leftovers, if the pattern would
  have a lone bracket or make an earlier pattern's edit. So `old(a)` → `new(a)` and `old(b,` → `new(b,` are
  both left over.

### What a hole may hold
- `( ) [ ] { }` are brackets, and any opening one pairs with any closing one. A hole between a pair
  holds only whole pairs.
- A token of only Unicode spaces, such as a no-break space, is a blank and not a word.
- A hole that touches another hole, or an end of the pattern, holds whole pairs and is never empty. The
  exception is a hole that begins or ends both sides, which holds whatever surrounds the edit.
- A repeated hole holds one expression, with no comma, semicolon or line break outside its brackets.
- In a pattern that only adds tokens at a call that it names, a hole that isn't repeated may be empty.
  One between those tokens and the name holds part of one operand, as in `await «0»get(«1»)`.
- A hole between a keyword and the edit holds at most one operand, and the blank ahead of it if that varies.
- A hole that's alone between brackets may hold all the arguments. One that holds a single argument has no comma
  outside its own brackets, and the argument's edge is a comma, the enclosing bracket or the end of the change,
  blanks aside.
- Two changes that stop short of that edge alike, as at the `-` of `eq(paid, total - fee)`, get a pattern that shows
  the token that they stop at.
- Beside an argument whose tokens next to the comma are written out, a hole may hold several arguments, or part
  of one.
- A hole may stop short at a token that's written out even if a hole of blanks lies between them.
- Outside its brackets, any token but a word or a dot breaks an operand's chain, and so do two words in a row.
- For the operand rule, a hole is moved, wrapped or unwrapped if it's repeated, changes places with
  another, or goes into or out of brackets. So is one between two unlike edits, if the first only adds
  or removes a prefix, as in `«0».empty() → !«0»`, or if the hole is in brackets and gains or loses its
  dot, as in `check(«0».empty()) → check_empty(«0»)`.
- If the expressions that a pattern wraps or moves all end alike, as in `int(«0».size())`, the operand
  rule applies ahead of that dot, so long as two of them keep it. Otherwise the dot stays in the hole.
- Edits that all take in the same tokens ahead of an operand may get a pattern that shows them, such as
  `p->«0».size() → len(p->«0»)`. They're leftovers if another change makes that edit to a whole operand.
- An operand that never varies stays a hole if writing it out would let a botched change in.

### Calls and keywords
- If a change's added tokens have no comma, and an operand with round brackets begins right after them, its call
  is at the first of those brackets. Otherwise it's at the innermost round brackets around them. The name is the
  word just ahead of the opening bracket. So it's `open` in `await open(url).get(k)`, and `g` in `f(a, key=g(b))`.
- No other shared word stands in for the name of a majority's call.
- The call rule outranks fitting. So `f(await g(c))` is left over though it fills
  `f(«0») → f(await «0»)`, and two such changes get a second group with the same pattern.
- Where no pattern can name all the calls of one name, as with `await get(a)` and `get(await b)`, the most
  that can share a pattern get it. The rest are grouped apart or left over.
- Calls are counted among the changes that keep the operand rule and the argument rule for a pattern.
- Where several points give the same added tokens, the call rule takes the last of those that are in the
  fewest brackets. A call's name is read on the before side, and a blank ahead of its bracket leaves it
  without one. Round brackets inside an operand's other brackets, as in `rows[f(i)]`, aren't its own.
- A change's keyword is the word ahead of the operand that the pattern's first written token is in, or directly
  follows, with only a blank between.
- A keyword is on its operand's line, and needs no blank if the lexer drops those. A pattern whose before side
  writes out no token has none. Among the changes with a keyword, a call may still have a majority.

### Missed places
- A place that two patterns fit is listed for each. Where a pattern fits whole, it isn't also missed as cut short
  from the same token.
- A missed place needn't have the blanks, commas, semicolons and `=` that surround the pattern's edit.
- Nor need it reach the edges of its arguments. So `max(n, n + 1)` is missed for `max(«0», «0»«1» → max(«0»«1»`.
- The operand rule is waived for the holes between brackets, so a forgotten `len(a + b)` or `len(p->items)` is
  missed for `len(«0») → «0».size()`, and needs editing by hand. It holds for the others, so `assert a + b.has(k)`
  isn't missed for `assert «0».has(«1») → assert «1» in «0»`.
- A place that's cut short needs all the words of the pattern's before side, and at least one. A stretch that ends
  in a line break is cut short wherever it would be without the break.
- A pattern that deletes nothing but brackets and separators, and has no word on its before side, is only
  missed after a token that it also follows in one of its changes. If its before side has nothing but
  holes, blanks, commas and semicolons, it's missed nowhere.
- For a pattern that only reorders, a leftover is only missed where it left the whole place alone, as is
  any change without combining. So `eq(1,` → `eq(a,` isn't missed for `eq(«0», «1») → eq(«1», «0»)`.

### Finished places
- A place that already has the tokens that a pattern adds isn't missed, however many arguments stand
  where the pattern has holes. But `f(a, ctx, b)` is missed for `f(«0») → f(«0», ctx)`, which has no hole
  behind them. Where a change added them, they count whatever blanks and commas it wrote, as in
  `f() → f(ctx)`. Anywhere else they need the pattern's, since `f(ctx)` may have been forgotten.
- A wrap counts as made though its stretch ends before it's closed, or though it lacks the brackets
  that all of its pattern's changes happened to be in.
- Where a wrap looks just like what its changes had already, as in `f(«0») → f(f(«0»))`, `f(a)` is missed.
  And a wrap around more than the place isn't the place's, so `str(get(a) + 1)` is missed for
  `get(«0») → str(get(«0»))`.
- A place that's cut short shows the edit once it has the after side up to the last token that the edit
  writes, not counting blanks and closing brackets. So `f(ctx,` has the edit of `f(ctx, «0»)`. But
  `f(a, ctx,` lacks that of `f(«0», ctx)`, since another argument may follow.
- Where a pattern adds the same tokens twice or more, each time at a name, a place needs them once for
  each of those names that it has. Where they have no name each, as in `f(&a, &b)`, the tokens just
  ahead of them count as their names.

### With combining
- A change or a line shows a pattern by itself if that's its only edit, made once or more. A pattern writes out
  only what its steps share too.
- By rule 9, `$a` → `"$a"` is one pattern that adds both quotes, and a change that adds just one is left over. Once
  such a pattern is listed, steps may use it any number of times. Any other edit whose parts are alike is one edit
  made twice.
- A call, a keyword or a word has a majority if it does among the lines and changes that show a pattern by itself.
  Steps in mixtures aren't counted. A pattern for the other calls takes no step at a call that has its own.
- Punctuation that a change adds several times counts toward a pattern's wording and its majority only if
  two changes that add it just once show that pattern. Two lines of one change aren't enough.
- A whole edit is preferred to the halves that a call's lines show. A half that names nothing and unpairs a round
  bracket, as `) → .size()` does, is only a step in a change that unpairs one too.
- A step that stops short of an argument's edge needs a token there that all of its pattern's uses have.
  Otherwise its change is left over.
- A line of a leftover can show a pattern, but doesn't use it. So a pattern goes if that leaves it with
  fewer than two changes.
- A step's rules are judged on the change as the earlier steps left it, so `len(p->q)` → `p.q.size()` passes if
  `->` becomes `.` first.
- A step that only reorders doesn't move a part that an earlier such step moved, so `a,b,c` → `b,c,a` needs a
  pattern of its own. It may reorder inside that part, or move a larger one that has all of the earlier step in it.
- If a pattern only reorders, and one of its holes could hold several columns, its steps need all the
  surroundings that its changes share.
- Once a long change has spent half its `effort` failing to do without one pattern, it gets a tenth of it for each
  of the others. If that runs out, it counts as needing the pattern, for rule 9.
- A step may keep or move a word that an earlier one brought in, but not drop a copy of it.
- An edit is also made twice if its tokens are added right beside the same ones from any earlier step, or
  deleted twice in a row, as in `f(a, ctx, ctx)` → `f(a)`. Deleted lines are places of their own.
- In a combined change, or one under a pattern, a place is missed if its pattern wasn't applied there, even if
  another edited inside it. It isn't missed if a pattern brought in one of its own tokens. One that was only kept
  doesn't count, so `get(a)` → `await get(a)` is missed for `get(«0») → get(«0», ctx)`.

### With a least number of changes
- The patterns that have fewer changes than the least all go at once. None is saved by taking over another's
  changes, and no new one is sought for them.
- A change that the remaining patterns make in a rare one's place isn't missed where it then has a step.
- With combining, a change that needs a rare pattern for one step is left over whole, and no longer counts for its
  other patterns. Those may then go too, by rule 4 or rule 9. For those that remain, it still has its say in their
  wording and their missed places.
