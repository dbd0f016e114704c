// Lists the calls of conditions that a law might depend on, and the trials that meet each.

import bitset { BitSet }
import ./budgets { Budget }
import ./expressions { Expression }
import ./groups { Groups }
import ./search { Options }
import ./signatures { Signature }
import ./trials { Subject, Trials }

// The calls that enough trials meet, with those that the most do first.
internal type Conditions { met: Map<Expression, BitSet> }

// Tries every call of up to `max_condition_size` symbols. An argument may be larger than any side,
// so the arguments are enumerated and grouped here, and not by the search for laws.
internal fn list_conditions<S: Subject>(
  signature: Signature,
  trials: Trials<S>,
  options: Options,
  edit budget: Budget,
) -> Conditions {
  needed_successes = min(options.min_successes, trials.values.size)
  var arguments = Groups<S>.new(signature, trials.numbers()), found = List<(Expression, BitSet)>()
  for size in 1..options.max_condition_size + 1 {
    for condition in signature.conditions {
      lists = arguments.catalog.argument_lists(condition.takes, size - 1, budget.worth_listing())
      for ids in lists[..budget.spend(lists.size)] {
        call = arguments.catalog.expression(:call(condition.name, ids))
        met = trials.meeting(call)
        if met.count() >= options.min_successes { found.push((call, met)) }
      }
    }

    // A call's name and its other arguments take a symbol each.
    if signature.conditions.any(each => size + each.takes.size <= options.max_condition_size) {
      candidates = arguments.catalog.candidates(size, budget.worth_listing())
      for candidate in candidates[..budget.spend(candidates.size)] {
        _ = arguments.place(trials, candidate, needed_successes)
      }
    }
  }

  found.sort_by_int(((_, met)) => -met.count())
  Conditions { met: Map.of_pairs(found) }
}
