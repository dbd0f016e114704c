# Reviews

## 2027-01-06, of 3c1d1d6
One bug was found, in the search under conditions. None was found in replaying or simplifying.

### Bug: describing `<=` before `<` can silently lose the laws that need `<`
**Input.** One type, Amount, with the variables `a`, `b` and `c`. One function, `%`, which gives the
remainder and fails if its second argument is 0. The conditions are `<=` and then `<`. The generator is
`_ => rng.below(100)`, with `rng = random.new(9)`. The trial count and the options are the defaults.

**The right answer** has `a % b = a if a < b`. 97 of the 200 trials meet its condition, the condition is
needed, and this same lab's replay passes it. With the same trials, it's the first law that's given if the
conditions are `<` and then `<=`, or just `<`. README.md says that a size is only finished when it has
been searched under every condition.

**The program** ends as `:complete`, with seven laws and none that has a condition. A pruning effort of 0
doesn't bring it back. It's lost on 15 of the seeds from 1 to 100 (9, 11, 17, 33, 34 and others), and on
none of them in the other order. `a / b = 0 if a < b` goes missing in the same way.

### For the owner to decide
README.md or NOTES.md allows each of these, but they could hurt a user. Each was seen.
1. **Code that now nearly always fails can pass every kept law.** Keep the 11 laws of README.md's lists,
   and make `first` fail unless the item is below 3, which is 97% of items. `replay_all` finds nothing,
   since one success is enough for a law that says `unless both fail`.
2. **Simplifying can swap the real fault for another.** With amounts drawn from 1 to 100,
   `(a / b) * b = a` is broken by rounding. With simpler values of 0, half and one less, it's shown as
   broken when a = 0 and b = 0, where the left fails. If `/` panics on 0 instead, the replay panics, and
   the counterexample that it already had is never shown.
3. **A kept text can pass with nothing replayed.** `"# kept\rreverse(xs) = xs\r"`, whose lines end with a
   lone CR, is read as one comment, so its false law passes. An empty text passes too.
4. **Nothing says that simplifying stopped at its limit.** README.md's example, on lists of 2,000 items,
   shows a list of 1,000 where two would do, in the same words as one that can't be made simpler.
5. **Pruning can leave out the law that a user came for.** For `cons`, `head` and `tail` with the
   condition `nonempty`, `cons(head(xs), tail(xs)) = xs if nonempty(xs)` isn't given. In its place is
   `tail(cons(head(xs), xs)) = cons(head(xs), tail(xs)) unless both fail`.

### What else was tried
- 4,000 random algebras with failures, conditions and one or two types, up to size 5, against a separate
  checker. It looked for false laws, instances, one equation under nested conditions, laws that merely
  apply earlier ones, a wrong order or naming, text that doesn't read back, and laws changed by a smaller
  budget or by describing conditions. It didn't look for missing laws.
- 40,000 replays of random laws on those algebras, some with simpler values that go round in a circle.
  The verdicts, and the text of each simplified counterexample, matched a separate version of the ticket.
- Known laws of numbers and lists, each looked for on 60 to 100 seeds. That showed the bug and item 5.
- README.md's examples, which print what it says. Values that are optionals, texts, or floats with NaN.
  Kept text with a byte order mark, tabs, a no-break space, a repeated law, or 100,000 parentheses.
- Size: up to 15 functions, `max_size` 100, conditions of 7 symbols, 10,000 trials, and a pruning effort of
  10,000. The slowest search took 12 s and 1.3 GB, for `++` at `max_size` 100. A kept text of 100,000
  laws took 2 s.

## 2027-01-06, of 97952e0
A second review of the same code. It looked for missing laws, which the first mostly didn't, and found one
more bug. The first review's bug hasn't been fixed.

### Bug: a comparison with a tolerance can silently lose a law that's true of every value
**Input.** One type, Amount, with the variables `a`, `b` and `c`. Two functions that round to the nearest
cent: `vat(a)` is `(a * 20 + 50) / 100`, and `discount(a)` is `(a * 90 + 50) / 100`. There are no conditions.
`is_same` allows a cent for rounding, as `(a - b).abs() <= 1`. The generator is `_ => rng.below(100)`, with
`rng = random.new(2)`. The trial count and the options are the defaults.

**The right answer** has `discount(vat(a)) = vat(discount(a))`. Its sides are never more than a cent apart,
this same lab's replay passes it, and there's no smaller law to derive it from. It's given if the same 200
trials come in reverse order. Neither README.md nor NOTES.md rules out a tolerance, and
tests/discover.tests uses one.

**The program** ends as `:complete`, with seven larger laws and not that one. One of them is just a special
case of it, `discount(vat(discount(a))) = vat(discount(discount(a)))`. With `max_size` 3 and a pruning effort
of 0, it gives no law at all. It's lost on 8 of the seeds from 1 to 100 (2, 38, 42, 44, 50, 54, 74 and 91),
and on the same 8 with 5,000 trials. `half(a) + half(b) = half(a + b)` goes missing too, on seeds 49 and 78.
With amounts below 1,000 or 10,000, the first law wasn't lost on any of the 100 seeds.

### For the owner to decide
README.md or NOTES.md allows each of these, but they could hurt a user. Each was seen.
1. **A search can return a law that its own trials refute, and hide the true one.** With `==`, `false` and
   numbers below 100, 11 of 100 seeds give `a == b = false`, and not `a == b = b == a`. Each time, the same
   lab's replay breaks `a == c = false` or `b == c = false`.
2. **A basic law of maps can't be found or kept,** if `lookup` fails on a missing key.
   `lookup(k, store(j, v, m)) = lookup(k, m) if k != j` is shown as broken, where "the left fails, and the
   right fails". With `unless both fail` added, it's refused.
3. **The default options never try a condition of three arguments,** since it has at least four symbols.
   With `clamp` and `between`, the search ends as `:complete` with no law that has a condition, and no
   notice. `clamp(a, b, c) = a if between(b, a, c)` needs a `max_condition_size` of 4.
4. **A type with no variables can drop functions without notice.** With `take`, `drop` and `++`, and no
   variables for the count, which is the default, the search ends as `:complete` with one law, about `++`.

### What else was tried
- 5,193 random algebras, for missing laws of up to 4 or 5 symbols a side. They had up to three types, types
  with one variable or none, and functions and conditions of up to three arguments. Nothing failed, and the
  trials had every combination of values. A separate checker derived every true equation from the laws that
  were given, with no condition and under up to 11 calls of one. About 100 more were too large or slow for it.
- That checker allowed for the gap in NOTES.md about a condition that has another variable. Without that
  allowance, it couldn't derive some law in 23 of 352 algebras.
- 357 random mixes of number, list, set and Bool functions, with up to three conditions, a `max_size` of up
  to 12 and up to 1,000 trials. None panicked, and the slowest took 51 s. A search of trees whose values
  nearly all differ took 29 s with no fingerprint, and 0.8 s with one.
- Using the package from another project by `stet add`, and printing both kinds of error there.
