# Notes

## Open questions about the spec
- **Is "a comparison" a test for sameness, or an order?** It's taken as a test for sameness, since
  drawings, sets and floats within a tolerance have no natural order.
- **What does the budget count?** It's taken as the number of expressions that are tried. That's the
  thing that grows exponentially, and unlike time it gives the same laws on every run. Pruning slows
  down as laws pile up, so there's a second limit, `max_laws`, which is reported in the same way.
- **Do two failures count as the same?** Only in a law that says `unless both fail`, so that code which
  begins to fail breaks the laws that never saw a failure.
- **How often must such a law succeed in a replay?** Once is taken as enough, though a search asks for
  `min_successes`. Asking the same of a replay would catch code that now fails on nearly everything,
  but could also break a true law on another seed.
- **Should a replay show the values that made the changed code panic?** It doesn't: the panic ends the
  replay, or the search. Catching it would take the `tasks` port, and the package uses no ports.
- **May pruning lose what a law says about failures?** It's taken that it may, so it reasons as if
  nothing failed. The kept laws can then miss a change in when the code fails. A `pruning_effort` of 0
  misses fewer, and gives several times as many laws.
- **Should a law also be tried with its variables swapped for others?** It's only tried as it's written.
  So `x == y = false` can be returned by a run in which `x == z` was sometimes true. Trying every naming
  would weed out more coincidences, and slow each law's check and replay.

## Rules that must always hold
1. Every law that I'm given passes every trial of the run that found it.
2. No law is just an earlier one with expressions put in place of its variables, whichever way round
   it's written.
3. The same functions and random numbers give me the same laws, in the same order.
4. Replaying a law passes only if it really holds on the trials. Otherwise I'm shown values that
   really break it, one for each of its variables, or I'm told that it failed on every trial.
5. My evaluator is only ever given arguments of the types that I described.
6. The search never tries more expressions than my budget, or returns more laws than `max_laws`, and
   I'm told if it stopped short.
7. A law that I keep as text reads back as the same law.
8. Every law that I'm given fits my signature, so I can replay it.

## Other rules that a user would notice
- Laws come in order of their larger side, which is on the left. Within a size, those with more
  variables come first.
- A law uses each type's variables in the order that they were described.
- A search that's cut short has the same laws, in the sizes that it finished, as one that isn't.
- A law that's derived from earlier ones is left out, even if it's the more familiar form. Pruning may
  also give up, and keep a law that does follow.
- A search that passes both its budget and `max_laws` in one size ends as `:too_many_laws`.
- Expressions that only agree by chance are still treated as the same, even if no law says so. That can
  hide a true law, and so can a returned law that only holds by chance.
- A function is left out without notice if no variable or function gives one of the types that it takes.
- An expression that fails too often is left out without notice, and so is everything built from it.
  If there are fewer trials than `min_successes`, it has to succeed on them all.
- A counterexample is the first trial that breaks the law, and isn't shrunk.
- A name can't be empty, `=` or `#`, begin with a byte order mark, or have a space, a comma or a
  parenthesis.
- A line of kept text ends with LF or CR LF, so a comment runs on past a lone CR.
- A law's text can be nested at most 100 deep, whether that's counted in parentheses or in symbols that
  are inside one another. `replay` takes a deeper law that was built in code, as far as the stack allows.
