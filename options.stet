// The limits that a user can put on a search.

import ./reading { deepest_nesting }
import ./trials { TrialCount }

// A larger expression might be nested too deeply to be read back.
pub type SymbolCount = Int where 1 <= it <= deepest_nesting
pub type ConditionSize = Int where 0 <= it <= deepest_nesting

pub data Options {
  // The most symbols on either side of a law. `reverse(xs ++ ys)` has four.
  max_size: SymbolCount = 7,
  // The most expressions to try.
  budget: Size = 100_000,
  // The most laws to return. Each one slows the pruning of the rest, so with functions that obey
  // thousands, the budget alone would allow a search of hours.
  max_laws: Size = 500,
  // An expression that sometimes fails has to succeed on this many trials to be in a law. With less
  // evidence, its laws would often be coincidences. A condition has to be met on this many too.
  min_successes: TrialCount = 10,
  // How many expressions to rewrite in trying to derive a law from earlier ones. With 0, only
  // direct instances of an earlier law are left out.
  pruning_effort: Size = 100,
  // The most symbols in a law's condition. `length(xs) <= n` has four. With 0, none is tried.
  max_condition_size: ConditionSize = 3,
}

// How many of these trials an expression has to succeed on. It's always enough that it never fails.
internal fn Options.needed_successes(self, trial_count: Size) -> Int {
  min(@min_successes, trial_count)
}
