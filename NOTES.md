# Notes

## Open questions about the spec
None.

## Rules that must always hold
1. Every law that I'm given fits my signature, so I can replay it, and passes every trial of the run that
   found it, whatever my comparison allows.
2. No law is just an earlier one with expressions put in place of its variables, whichever way round
   it's written. If the earlier one has a condition, that means that the same replacement gives this
   one's condition too.
3. The same functions and random numbers give me the same laws, in the same order, whatever simpler
   values I supply.
4. A replay passes a law just if it really holds on the trials, whatever my comparison allows and whatever
   simpler values I supply. With a condition, that means that some trial meets it, and the law holds on
   every trial that does. Otherwise I'm told that the law failed on every trial, or that no trial met its
   condition, or I'm shown a value for each of its variables. Even if they were simplified, those values
   really break it, with the same sides failing as on the trial that they came from.
5. My evaluator and my conditions are only ever given arguments of the types that I described.
6. The search never tries more expressions than my budget, or returns more laws than `max_laws`, and
   I'm told if it stopped short.
7. A law that I keep as text reads back as the same law.
8. A replay tries at most 1,000 changes for each law, even if my simpler values go round in a circle.
9. The order in which I describe my conditions never costs me a law, and nor does describing another.
   In a search that completes, the law may only come under a condition that's at least as wide, or be
   left out because it follows from those that I'm given.

## Other rules that a user would notice
These are the ones that neither SPEC.md nor README.md gives.

### Searching
- Laws come in order of their larger side, which is on the left. Within a size, those with more
  variables come first, but those with a condition come last, with the shortest right side first.
- A law uses each type's variables in the order that they were described.
- A law is only tried as it's written, and not with its variables swapped for others. So
  `x == y = false` can be returned by a run in which `x == z` was sometimes true.
- Expressions that only agree by chance are still treated as the same, even if no law says so. That can
  hide a true law, and so can a returned law that only holds by chance.
- An expression that fails too often is left out without notice, and so is everything built from it.
  If there are fewer trials than `min_successes`, it has to succeed on them all.
- A law that's derived from earlier ones is left out, even if it's the more familiar form. Pruning may
  also give up, and keep a law that does follow.
- Pruning reasons as if nothing failed, so the kept laws can miss a change in when the code fails.
- A search that passes both its budget and `max_laws` in one size ends as `:too_many_laws`.

### Searching under conditions
- With no more trials than `min_successes`, no law is found with a condition.
- Of two conditions for one equation that are met on the same trials as they're written, the shorter
  stays, or else the one that was described first. If it takes a swap of variables to make them the same,
  the one that was found first stays.
- If swaps make each of several conditions narrower than the next, in a circle, the one that was found last
  is left out. Its law then follows from those that stay, but perhaps only in two steps or more.
- Two laws have the same equation if their sides are the same, either way round, once the variables are
  renamed. Equations that only other laws make the same, such as `cap(a, b) = a` and `cap(b, a) = a`, are
  left to pruning.
- Even with a pruning effort of 0, few laws with a condition merely apply an earlier law inside a larger
  expression, since only the first of the expressions that behave alike is built on.
- Expressions that agree wherever a condition is met are treated as the same under it, even if no law
  can say so because the condition has another variable. That can hide a true law.

### Replaying and kept text
- A change counts towards the 1,000 even if it repeats an earlier change or changes nothing.
- A name can't be empty, `=` or `#`, begin with a byte order mark, or have a space, a comma or a
  parenthesis. Any other is allowed, even `if`.
- Only the end of its line ends a comment. A text with no laws passes.
- A law's text can be nested at most 100 deep, whether that's counted in parentheses or in symbols that
  are inside one another. `replay` takes a deeper law that was built in code, as far as the stack allows.
