# Notes

## Open questions
- **May a hole stand on one side only?** Here it may not. Such a hole would let each change add or
  delete whatever it likes, which is just where an extra edit would hide. The price is that dropping
  an argument whose text varies, or adding one, gives leftovers and not a group.
- **What counts as reading?** Here it's the tokens of the patterns and of the leftovers. Fillings are
  free, since a change only carries them over. Charging for them would split one substitution into a
  pattern for each kind of line that it occurs in.
- **Should the largest saving always win?** It does, with one exception. A pattern that only adds or
  moves tokens, and names nothing, would take in a swap of `transfer`'s arguments along with 599 swaps
  of `assertEquals`'s. So if more than half of its changes share a name there, they get a pattern with
  that name, and the others are grouped apart or left over.

## Rules that must always hold
1. I see every change exactly once: under one pattern, or among the leftovers.
2. Filling a pattern's holes gives back each of its changes, token for token.
3. No extra edit hides in a group. Whatever a change adds or deletes is written in its pattern.
4. Every pattern has at least two occurrences, and is less to read than they are.
5. A leftover fits none of the patterns.
6. I'm told of the unchanged places where a pattern could have applied, and of none that it doesn't
   fit, apart from the spacing and separators around it.
