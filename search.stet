// The search for laws: enumerate, group, prune and confirm, a size at a time.

import ./budgets { Budget }
import ./condition_calls { ConditionCalls, list_calls, try_call }
import ./confirming { confirmed, has_enough_successes }
import ./expressions { Law }
import ./findings { Findings, has_no_instances }
import ./groups { Groups }
import ./judging { judge }
import ./options { Options }
import ./proposals { propose_plain }
import ./renaming { renamed }
import ./signatures { Signature }
import ./subjects { Subject }
import ./subsearches { propose_conditional, start_subsearches }
import ./trials { Trials }
import ./widening { is_warranted }
import ./widest { widest }

// A search that was cut short holds the size that it was on. Every smaller one was finished.
pub type Ending = complete | out_of_budget(Int) | too_many_laws(Int)

pub data Discovery { laws: List<Law>, ending: Ending, expressions_tried: Size }

// Prints a law on each line, as the text to keep. A search that was cut short says so in a comment.
pub Discovery is Shown {
  fn text(self) -> Text {
    var lines = @laws.map(law => "{law}")
    match @ending {
      :complete => {}
      :out_of_budget(size) =>
        lines.push("# The budget ran out at size {size}, so there may be more laws.")
      :too_many_laws(size) =>
        lines.push("# There are more laws of size {size} than max_laws allows.")
    }

    lines.join("\n")
  }
}

// `groups` starts out empty. It's a parameter so that a claim can say what was tried.
internal fn discover<S: Subject>(
  signature: Signature,
  trials: Trials<S>,
  options: Options,
  edit groups: Groups<S>,
) -> Discovery {
  proved require groups.catalog.signature == signature

  claim every law in result.laws { trials.holds(law) }
  claim every law in result.laws { signature.fits(law) }
  claim every law in result.laws { has_evidence(law, trials, options.min_successes) }
  claim has_no_instances(result.laws)

  // Only what's well typed is run. `Groups.place` requires the same.
  claim before judge(_, law) { signature.fits(law) }
  claim before Trials.agreeing(_, law) { signature.fits(law) }
  claim before Trials.meeting(_, call) { signature.is_condition(call) }
  claim before Trials.successes(_, side) {
    any type_name: Text { signature.has_type(side, type_name) }
  }

  claim result.expressions_tried <= options.budget
  claim if result.ending is :out_of_budget(_) { result.expressions_tried == options.budget }
  claim Groups.place.calls.size + try_call.calls.size == result.expressions_tried

  // It tried everything in the sizes that it says it finished.
  claim groups.catalog.signature == signature
  claim match result.ending {
    :complete => groups.has_finished(options.max_size)
    :out_of_budget(size) | :too_many_laws(size) =>
      1 <= size <= options.max_size and groups.has_finished(size - 1)
  }

  claim result.laws.size <= options.max_laws
  claim if result.ending is :too_many_laws(_) { result.laws.size == options.max_laws }

  // Each proposal is judged by the caller's own options.
  claim before Findings.account_for(effort: given) { given == options.pruning_effort }
  claim before confirmed(options: given) { given == options }

  // Unless it says that there are too many laws, it looked at every proposal and left none out.
  claim if result.ending is not :too_many_laws(_) {
    has_considered_all_but([]) and has_every_confirmed_law(result.laws)
  }

  // If it does say so, it really found one more.
  claim if result.ending is :too_many_laws(_) {
    last Findings.account_for(earlier, unpruned, _, _, _) returned false
      and earlier.laws == result.laws
      and last confirmed(proposal, _, _) returned some(_)
      and proposal == unpruned
  }

  var findings = Findings(), budget = Budget(options.budget)
  listed = list_calls(signature, trials, options, edit budget)
  var subsearches = start_subsearches(signature, trials, listed)
  for size in 1..options.max_size + 1 {
    // So a search that stops in this size has finished all the smaller ones.
    invariant groups.has_finished(size - 1)
    invariant budget.total == options.budget
    invariant budget.spent == Groups.place.calls.size + try_call.calls.size
    invariant has_no_instances(findings.laws)
    invariant has_considered_all_but([]) and has_every_confirmed_law(findings.laws)
    invariant every law in findings.laws { signature.fits(law) and trials.holds(law) }

    plain = propose_plain(edit groups, trials, size, findings.rules, options, edit budget)
    conditional = propose_conditional(
      edit subsearches,
      signature,
      trials,
      listed,
      size,
      findings.rules,
      options,
      edit budget,
    )
    preferred = plain.keys().sorted_by(preference) + conditional.sorted_by(brevity)
    prove every proposal in preferred {
      signature.fits(proposal)
        and (proposal.condition is none or is_warranted(proposal, trials, options.min_successes))
    }

    for at, proposal in preferred {
      invariant has_no_instances(findings.laws)
      invariant has_considered_all_but(preferred[at..]) and has_every_confirmed_law(findings.laws)
      invariant every law in findings.laws { signature.fits(law) and trials.holds(law) }

      if findings.account_for(proposal, signature, listed, options.pruning_effort) { continue }
      law = confirmed(proposal, trials, options) else continue
      if findings.laws.size == options.max_laws {
        return Discovery {
          laws: findings.laws,
          ending: :too_many_laws(size),
          expressions_tried: budget.spent,
        }
      }

      findings.add(law)
    }

    if budget.has_run_out {
      return Discovery {
        laws: findings.laws,
        ending: :out_of_budget(size),
        expressions_tried: budget.spent,
      }
    }
  }

  Discovery { laws: findings.laws, ending: :complete, expressions_tried: budget.spent }
}

// Orders the proposals of one size. General ones come first, so that their special cases are
// pruned. The rest favours the form of a law that's easiest to read: a short right side, variables
// in the same order on both sides, as associativity usually has them, and little nesting.
fn preference(law: Law) -> (Int, Int, Bool, Int) {
  variables = law.variables()
  from_right = Law { ..law, left: law.right, right: law.left }.variables()
  (-variables.size, law.right.symbol_count(), variables != from_right, law.left.depth())
}

// Orders the proposals that have conditions. Short ones come first, or `refund(a, b) + b = a` would
// be pruned in favour of `a + refund(b, c) = refund(b + a, c)`. No special case is shorter than its
// law.
fn brevity(law: Law) -> (Int, (Int, Int, Bool, Int)) { (law.right.symbol_count(), preference(law)) }

spec fn has_evidence<S: Subject>(law: Law, trials: Trials<S>, min_successes: Int) -> Bool {
  if law.condition is none {
    has_enough_successes(law, trials, min_successes)
  } else {
    is_warranted(law, trials, min_successes)
  }
}

// Each proposal that has been made was pruned or run, unless it's one of those still waiting. One
// with a condition is made when it's chosen as one of the widest.
spec fn has_considered_all_but(waiting: [Law]) -> Bool {
  not (any renamed(_, _) returned proposal {
    proposal.condition is none and not (waiting.has(proposal) or was_considered(proposal))
  })
    and not (any widest(_, _, _, _) returned found {
      any proposal in found { not (waiting.has(proposal) or was_considered(proposal)) }
    })
}

spec fn was_considered(proposal: Law) -> Bool {
  Findings.account_for(proposal: proposal) returned true or confirmed(proposal: proposal) called
}

spec fn has_every_confirmed_law(laws: [Law]) -> Bool {
  every confirmed(_, _, _) returned found {
    if found is some(law) { laws.has(law) }
  }
}
