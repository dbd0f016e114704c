# Notes

## Open questions about the spec
None.

## Rules that must always hold
1. Every law that I'm given passes every trial of the run that found it.
2. No law is just an earlier one with expressions put in place of its variables, whichever way round
   it's written. If the earlier one has a condition, that means that the same replacement gives this
   one's condition too.
3. The same functions and random numbers give me the same laws, in the same order.
4. Replaying a law passes only if it really holds on the trials. Otherwise I'm shown values that
   really break it, one for each of its variables, or I'm told that it failed on every trial, or that
   no trial met its condition.
5. My evaluator and my conditions are only ever given arguments of the types that I described.
6. The search never tries more expressions than my budget, or returns more laws than `max_laws`, and
   I'm told if it stopped short.
7. A law that I keep as text reads back as the same law.
8. Every law that I'm given fits my signature, so I can replay it.
9. A law with a condition never passes for want of evidence. It passes only if some trial meets the
   condition, and the law holds on every trial that does.
10. Simplifying never changes whether a law passes, or which laws a search gives.
11. A replay tries at most 1,000 changes for each law, even if my simpler values go round in a circle.
12. The order in which I describe my conditions never costs me a law, and nor does describing another.
    In a search that completes, the law may only come under a condition that's at least as wide, or be
    left out because it follows from those that I'm given.
13. A simplified counterexample still breaks its law, and has the same sides failing as the trial that it
    came from.
14. Whatever my comparison allows, every law that I'm given passes every trial, and a replay passes only
    a law that does.

## Other rules that a user would notice
- Laws come in order of their larger side, which is on the left. Within a size, those with more
  variables come first, but those with a condition come last, with the shortest right side first.
- In a search that completes, the laws with no condition are the same, in the same order, as if no
  conditions were described.
- A law is only found with a condition that it needs, that's met on `min_successes` trials, and whose
  variables are all in its sides. So with no more trials than that, none is.
- An equation isn't given under two conditions if one is met on all the trials that the other is, with
  the variables of either or both swapped in any way that leaves it the same equation. The wider one
  stays. Of two that are met on the same trials as they're written, the shorter stays, or else the one
  that was described first. If it takes a swap to make them the same, the one that was found first stays.
- If swaps make each of several conditions narrower than the next, in a circle, the one that was found last
  is left out. Its law then follows from those that stay, but perhaps only in two steps or more.
- Two laws have the same equation if their sides are the same, either way round, once the variables are
  renamed. Equations that only other laws make the same, such as `cap(a, b) = a` and `cap(b, a) = a`, are
  left to pruning.
- Unless the pruning effort is 0, no law with a condition merely applies an earlier law inside a larger
  expression. Even at 0 most of those aren't given, since only the first of the expressions that behave
  alike is built on.
- A replay runs neither side of a law on values that don't meet its condition, whether they're a trial's
  or simpler ones.
- The comparison is a test for sameness, and not an order. A search may miss laws unless two values that
  are the same as a third are always the same as each other.
- One success is enough for a replay of a law that says `unless both fail`, and one trial that meets
  a law's condition is enough too, though a search asks for `min_successes`.
- Pruning reasons as if nothing failed, so the kept laws can miss a change in when the code fails.
- A law is only tried as it's written, and not with its variables swapped for others. So
  `x == y = false` can be returned by a run in which `x == z` was sometimes true.
- A law uses each type's variables in the order that they were described.
- A search that's cut short has the same laws, in the sizes that it finished, as one that isn't.
- A law that's derived from earlier ones is left out, even if it's the more familiar form. Pruning may
  also give up, and keep a law that does follow.
- A search that passes both its budget and `max_laws` in one size ends as `:too_many_laws`.
- Expressions that only agree by chance are still treated as the same, even if no law says so. That can
  hide a true law, and so can a returned law that only holds by chance.
- Expressions that agree wherever a condition is met are treated as the same under it, even if no law
  can say so because the condition has another variable. That can hide a true law too.
- A function is left out without notice if no variable or function gives one of the types that it takes.
- An expression that fails too often is left out without notice, and so is everything built from it.
  If there are fewer trials than `min_successes`, it has to succeed on them all.
- A counterexample starts as the first trial that breaks the law. If I supply simpler values, a replay
  goes through its variables in the order that it lists them, and each one's simpler values in my order.
  It keeps the first change that still breaks the law, with the same sides failing, and starts again,
  until none can be kept or 1,000 have been tried.
- A change isn't kept if the law's condition is no longer met, or if a side now fails that didn't, or the
  other way round. It still counts as tried, and so does one that repeats an earlier change or changes
  nothing.
- A law that says `unless both fail`, and is only broken by failing on every trial, isn't simplified. It's
  shown with the first trial's own values, and no simpler ones are asked for.
- A search never asks for simpler values, and nor does the replay of a law that passes.
- A name can't be empty, `=` or `#`, begin with a byte order mark, or have a space, a comma or a
  parenthesis. Any other is allowed, even `if`. A condition can't share a name with a function or a
  variable.
- A line of kept text ends with LF, CR LF or a lone CR, and nothing else ends a comment. A text with no
  laws passes.
- A law's text can be nested at most 100 deep, whether that's counted in parentheses or in symbols that
  are inside one another. `replay` takes a deeper law that was built in code, as far as the stack allows.
