# Reviews

## 2027-01-06, of 3c1d1d6
One bug was found, in the search under conditions. None was found in replaying or simplifying.

### Bug: describing `<=` before `<` can silently lose the laws that need `<`
**Input.** One type, Amount, with the variables `a`, `b` and `c`. One function, `%`, which gives the
remainder and fails if its second argument is 0. The conditions are `<=` and then `<`. The generator is
`_ => rng.below(100)`, with `rng = random.new(9)`. The trial count and the options are the defaults.

**The right answer** has `a % b = a if a < b`. 97 of the 200 trials meet its condition, the condition is
needed, and this same lab's replay passes it. With the same trials, it's the first law that's given if the
conditions are `<` and then `<=`, or just `<`. README.md says that a size is only finished when it has
been searched under every condition.

**The program** ends as `:complete`, with seven laws and none that has a condition. A pruning effort of 0
doesn't bring it back. It's lost on 15 of the seeds from 1 to 100 (9, 11, 17, 33, 34 and others), and on
none of them in the other order. `a / b = 0 if a < b` goes missing in the same way.

### For the owner to decide
README.md or NOTES.md allows each of these, but they could hurt a user. Each was seen.
1. **Code that now nearly always fails can pass every kept law.** Keep the 11 laws of README.md's lists,
   and make `first` fail unless the item is below 3, which is 97% of items. `replay_all` finds nothing,
   since one success is enough for a law that says `unless both fail`.
2. **Simplifying can swap the real fault for another.** With amounts drawn from 1 to 100,
   `(a / b) * b = a` is broken by rounding. With simpler values of 0, half and one less, it's shown as
   broken when a = 0 and b = 0, where the left fails. If `/` panics on 0 instead, the replay panics, and
   the counterexample that it already had is never shown.
3. **A kept text can pass with nothing replayed.** `"# kept\rreverse(xs) = xs\r"`, whose lines end with a
   lone CR, is read as one comment, so its false law passes. An empty text passes too.
4. **Nothing says that simplifying stopped at its limit.** README.md's example, on lists of 2,000 items,
   shows a list of 1,000 where two would do, in the same words as one that can't be made simpler.
5. **Pruning can leave out the law that a user came for.** For `cons`, `head` and `tail` with the
   condition `nonempty`, `cons(head(xs), tail(xs)) = xs if nonempty(xs)` isn't given. In its place is
   `tail(cons(head(xs), xs)) = cons(head(xs), tail(xs)) unless both fail`.

### What else was tried
- 4,000 random algebras with failures, conditions and one or two types, up to size 5, against a separate
  checker. It looked for false laws, instances, one equation under nested conditions, laws that merely
  apply earlier ones, a wrong order or naming, text that doesn't read back, and laws changed by a smaller
  budget or by describing conditions. It didn't look for missing laws.
- 40,000 replays of random laws on those algebras, some with simpler values that go round in a circle.
  The verdicts, and the text of each simplified counterexample, matched a separate version of the ticket.
- Known laws of numbers and lists, each looked for on 60 to 100 seeds. That showed the bug and item 5.
- README.md's examples, which print what it says. Values that are optionals, texts, or floats with NaN.
  Kept text with a byte order mark, tabs, a no-break space, a repeated law, or 100,000 parentheses.
- Size: up to 15 functions, `max_size` 100, conditions of 7 symbols, 10,000 trials, and a pruning effort of
  10,000. The slowest search took 12 s and 1.3 GB, for `++` at `max_size` 100. A kept text of 100,000
  laws took 2 s.
