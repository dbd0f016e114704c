// The laws that a search has found so far, and whether another would add anything to them.

import ./condition_calls { ConditionCalls }
import ./expressions { Law }
import ./matching {
  Bindings, gives_condition, gives_sides, is_instance, is_substitution, keeps_types, only_applies,
}
import ./pruning { Rules }
import ./signatures { Signature }

internal type Findings {
  internal readonly laws: List<Law>,
  // The same laws, as rewrite rules.
  internal readonly rules: Rules,
}

internal fn Findings.new() -> Findings { Findings { laws: [], rules: Rules() } }

internal fn Findings.add(edit self, take law: Law) {
  @rules.learn(law)
  @laws.push(law)
}

// Says whether a proposal is seen to follow from the laws so far. It never runs the subject's code.
internal fn Findings.account_for(
  self,
  proposal: Law,
  signature: Signature,
  listed: ConditionCalls,
  effort: Size,
) -> Bool {
  // A proposal is only left out if one of these says so.
  claim if result {
    is_instance(law: proposal) returned true
      or Rules.imply(law: proposal) returned true
      or only_applies(law: proposal) returned true
  }

  if @laws.any(earlier => is_instance(proposal, earlier)) { return true }

  // A proposal with no condition seldom needs this test. If its sides' arguments were the same by
  // an earlier law, they'd be in one group, and only the first would have been built on. But a
  // subsearch only groups what's the same under one naming of a call, and its equations are then
  // renamed and put under other calls.
  if proposal.condition is not none and effort > 0 and only_applies(signature, proposal, @laws) {
    return true
  }

  @rules.imply(proposal, effort, call => listed.ensures(proposal, call))
}

// No law is an earlier one with expressions put in place of its variables.
internal spec fn has_no_instances(laws: [Law]) -> Bool {
  every later in 0..laws.size {
    every earlier in 0..later {
      every bindings: Bindings { not is_substitution(laws[later], laws[earlier], bindings) }
    }
  }
}

// The same, judged by the signature's types and not by those that the laws name.
internal spec fn has_no_typed_instances(signature: Signature, laws: [Law]) -> Bool {
  every later in 0..laws.size {
    every earlier in 0..later {
      every bindings: Bindings {
        not (keeps_types(signature, bindings)
          and gives_sides(laws[earlier], bindings, laws[later])
          and gives_condition(laws[earlier], bindings, laws[later]))
      }
    }
  }
}
