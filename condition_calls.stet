// Lists the calls of conditions that a law might depend on, and the trials that meet each.
//
// A user describes conditions, such as `<=`. What a law is under is a call of one, such as
// `a <= b`.

import bitset { BitSet }
import ./budgets { Budget }
import ./expressions { Expression, Law }
import ./groups { Groups }
import ./options { Options }
import ./renaming { with_first_names }
import ./signatures { Signature }
import ./subjects { Subject }
import ./trials { Trials }

// The calls that enough trials meet, with those that are met most often first.
internal type ConditionCalls { internal readonly met: Map<Expression, BitSet> }

// Tries every call of up to `max_condition_size` symbols. An argument may be larger than any side,
// so the arguments are enumerated and grouped here, and not by the search for laws.
internal fn list_calls<S: Subject>(
  signature: Signature,
  trials: Trials<S>,
  options: Options,
  edit budget: Budget,
) -> ConditionCalls {
  claim result.are_usable(signature, trials, options.min_successes)
  claim budget.continues(old budget)
  claim budget.spent == old budget.spent + Groups.place.calls.size + try_call.calls.size
  claim before Trials.meeting(_, call) { signature.is_condition(call) }

  needed_successes = options.needed_successes(trials.values.size)
  var arguments = Groups<S>.new(signature, trials.numbers()), found = List<(Expression, BitSet)>()
  for size in 1..options.max_condition_size + 1 {
    invariant budget.continues(old budget)
    invariant budget.spent == old budget.spent + Groups.place.calls.size + try_call.calls.size
    invariant every entry in found { is_usable(entry.0, signature, trials, options.min_successes) }

    for condition in signature.conditions {
      invariant budget.continues(old budget)
      invariant budget.spent == old budget.spent + Groups.place.calls.size + try_call.calls.size
      invariant every entry in found {
        is_usable(entry.0, signature, trials, options.min_successes)
      }

      lists = arguments.catalog.argument_lists(condition.takes, size - 1, budget.worth_listing())
      spec tried = try_call.calls.size
      for at, ids in lists[..budget.spend(lists.size)] {
        invariant try_call.calls.size == tried + at
        invariant every entry in found {
          is_usable(entry.0, signature, trials, options.min_successes)
        }

        call = arguments.catalog.expression(:call(condition.name, ids))
        if try_call(call, trials, options.min_successes) is some(met) { found.push((call, met)) }
      }
    }

    // A call's name and its other arguments take a symbol each.
    if signature.conditions.any(each => size + each.takes.size <= options.max_condition_size) {
      candidates = arguments.catalog.candidates(size, budget.worth_listing())
      spec placed = Groups.place.calls.size
      for at, candidate in candidates[..budget.spend(candidates.size)] {
        invariant arguments.catalog.signature == signature
          and Groups.place.calls.size == placed + at

        _ = arguments.place(trials, candidate, needed_successes)
      }
    }
  }

  found.sort_by_int(((_, met)) => -met.count())
  ConditionCalls { met: Map.of_pairs(found) }
}

// Returns the trials that meet a call, or none if there are too few.
internal fn try_call<S: Subject>(
  call: Expression,
  trials: Trials<S>,
  min_successes: Int,
) -> BitSet? {
  met = trials.meeting(call)
  if met.size >= min_successes { BitSet.of(met) } else { none }
}

// Returns the calls to search under, grouped by the trials that meet them. Of those that differ
// only in their variables' names, just the one that's met most often is chosen. One that every
// trial meets is never needed.
//
// A call can't be left out because another is met on the same trials. An equation's variables are
// renamed, and the two may then be met on different ones.
internal fn ConditionCalls.to_search_under(
  self,
  signature: Signature,
  trial_count: Size,
) -> Map<List<Size>, List<Expression>> {
  claim every _, calls in result {
    not calls.is_empty() and every call in calls { @has(call) }
  }

  var shapes = Set<Expression>(), chosen = Map<List<Size>, List<Expression>>()
  for call, met in @met {
    if met.count() == trial_count { continue }
    if shapes.add(with_first_names(signature, call.variables(), call)) {
      chosen.get_or_insert(met.list(), []).push(call)
    }
  }

  chosen
}

// Says whether every trial that meets the law's condition is known to meet this one. It only looks
// them up, so that pruning never runs the subject's code.
internal fn ConditionCalls.ensures(self, law: Law, other: Expression) -> Bool {
  own = law.condition else return false
  @met.get(own) is some(narrow) and @met.get(other) is some(wide) and wide.has_all(narrow)
}

// Returns the trials that meet a law's condition. Renaming its variables can give a call that
// wasn't listed, and only then is it run.
internal fn ConditionCalls.meeting<S: Subject>(self, trials: Trials<S>, law: Law) -> BitSet {
  call = law.condition else panic("the law has a condition")
  @met.get(call) else BitSet.of(trials.meeting(call))
}

internal spec fn ConditionCalls.has(self, call: Expression) -> Bool { @met.has(call) }

internal spec fn ConditionCalls.are_usable<S: Subject>(
  self,
  signature: Signature,
  trials: Trials<S>,
  min_successes: Int,
) -> Bool {
  every call, _ in @met { is_usable(call, signature, trials, min_successes) }
}

spec fn is_usable<S: Subject>(
  call: Expression,
  signature: Signature,
  trials: Trials<S>,
  min_successes: Int,
) -> Bool {
  signature.is_condition(call) and trials.times_met(call) >= min_successes
}
