# Notes

## Open questions about the spec
- **Is "a comparison" a test for sameness, or an order?** It's taken as a test for sameness, since
  drawings, sets and floats within a tolerance have no natural order.
- **What does the budget count?** It's taken as the number of expressions that are tried. That's the
  thing that grows exponentially, and unlike time it gives the same laws on every run.

## Rules that must always hold
1. Every law that I'm given passes every trial of the run that found it.
2. No law is just an earlier one with expressions put in place of its variables, whichever way round
   it's written.
3. The same functions and random numbers give me the same laws, in the same order.
4. Replaying a law passes only if it really holds on the trials. Otherwise I'm shown values that
   really break it.
5. My evaluator is only ever given arguments of the types that I described.
6. The search never tries more expressions than my budget, and I'm told if it stopped short.
7. A law that I keep as text reads back as the same law.
