// The search for laws: enumerate, group, prune and confirm, a size at a time.

import ./budgets { Budget }
import ./condition_calls { ConditionCalls, list_calls, try_call }
import ./expressions { Law }
import ./groups { Groups }
import ./judging { judge }
import ./matching {
  Bindings, gives_condition, gives_sides, is_instance, keeps_types, only_applies, is_substitution,
}
import ./options { Options }
import ./proposals { propose_plain }
import ./pruning { Rules }
import ./renaming { renamed }
import ./signatures { Signature }
import ./subjects { Subject }
import ./subsearches { propose_conditional, start_subsearches }
import ./trials { Trials }
import ./widening { is_warranted }
import ./widest { widest }

// A search that was cut short holds the size that it was on. Every smaller one was finished.
pub type Ending = complete | out_of_budget(Int) | too_many_laws(Int)

pub data Discovery { laws: List<Law>, ending: Ending, expressions_tried: Size }

// Prints a law on each line, as the text to keep. A search that was cut short says so in a comment.
pub Discovery is Shown {
  fn text(self) -> Text {
    var lines = @laws.map(law => "{law}")
    match @ending {
      :complete => {}
      :out_of_budget(size) =>
        lines.push("# The budget ran out at size {size}, so there may be more laws.")
      :too_many_laws(size) =>
        lines.push("# There are more laws of size {size} than max_laws allows.")
    }

    lines.join("\n")
  }
}

// `groups` starts out empty. It's a parameter so that a claim can say what was tried.
internal fn discover<S: Subject>(
  signature: Signature,
  trials: Trials<S>,
  options: Options,
  edit groups: Groups<S>,
) -> Discovery {
  proved require groups.catalog.signature == signature

  claim every law in result.laws { trials.holds(law) }
  claim every law in result.laws { signature.fits(law) }
  claim every law in result.laws { has_evidence(law, trials, options.min_successes) }
  claim has_no_instances(result.laws)

  // Only what's well typed is run. `Groups.place` requires the same.
  claim before judge(_, law) { signature.fits(law) }
  claim before Trials.agreeing(_, law) { signature.fits(law) }
  claim before Trials.meeting(_, call) { signature.is_condition(call) }
  claim before Trials.successes(_, side) {
    any type_name: Text { signature.has_type(side, type_name) }
  }

  claim result.expressions_tried <= options.budget
  claim if result.ending is :out_of_budget(_) { result.expressions_tried == options.budget }
  claim Groups.place.calls.size + try_call.calls.size == result.expressions_tried

  // It tried everything in the sizes that it says it finished.
  claim groups.catalog.signature == signature
  claim match result.ending {
    :complete => groups.has_finished(options.max_size)
    :out_of_budget(size) | :too_many_laws(size) =>
      1 <= size <= options.max_size and groups.has_finished(size - 1)
  }

  claim result.laws.size <= options.max_laws
  claim if result.ending is :too_many_laws(_) { result.laws.size == options.max_laws }

  // Each proposal is judged by the caller's own options.
  claim before new_law(options: given) { given == options }

  // Unless it says that there are too many laws, it looked at every proposal and left none out.
  claim if result.ending is not :too_many_laws(_) {
    has_considered_all_but([]) and has_every_new_law(result.laws)
  }

  // If it does say so, it really found one more.
  claim if result.ending is :too_many_laws(_) {
    last new_law(laws: earlier) returned some(_) and earlier == result.laws
  }

  var laws = List<Law>(), rules = Rules(), budget = Budget(options.budget)
  listed = list_calls(signature, trials, options, edit budget)
  var subsearches = start_subsearches(signature, trials, listed)
  for size in 1..options.max_size + 1 {
    // So a search that stops in this size has finished all the smaller ones.
    invariant groups.has_finished(size - 1)
    invariant budget.total == options.budget
    invariant budget.spent == Groups.place.calls.size + try_call.calls.size
    invariant has_no_instances(laws)
    invariant has_considered_all_but([]) and has_every_new_law(laws)
    invariant every law in laws { signature.fits(law) and trials.holds(law) }

    plain = propose_plain(edit groups, trials, size, rules, options, edit budget)
    conditional = propose_conditional(
      edit subsearches,
      signature,
      trials,
      listed,
      size,
      rules,
      options,
      edit budget,
    )
    preferred = plain.keys().sorted_by(preference) + conditional.sorted_by(brevity)
    prove every proposal in preferred {
      signature.fits(proposal)
        and (proposal.condition is none or is_warranted(proposal, trials, options.min_successes))
    }

    for at, proposal in preferred {
      invariant has_no_instances(laws)
      invariant has_considered_all_but(preferred[at..]) and has_every_new_law(laws)
      invariant every law in laws { signature.fits(law) and trials.holds(law) }

      law = new_law(proposal, laws, rules, trials, options, signature, listed) else continue
      if laws.size == options.max_laws {
        return Discovery { laws, ending: :too_many_laws(size), expressions_tried: budget.spent }
      }

      rules.learn(law)
      laws.push(law)
    }

    if budget.has_run_out {
      return Discovery { laws, ending: :out_of_budget(size), expressions_tried: budget.spent }
    }
  }

  Discovery { laws, ending: :complete, expressions_tried: budget.spent }
}

// Returns none if the proposal follows from the laws so far, or turns out not to hold.
fn new_law<S: Subject>(
  proposal: Law,
  laws: [Law],
  rules: Rules,
  trials: Trials<S>,
  options: Options,
  signature: Signature,
  listed: ConditionCalls,
) -> Law? {
  claim if result is some(law) {
    if proposal.condition is none {
      has_enough_successes(law, trials, options.min_successes)
    } else {
      law == proposal
    }
  }

  // A proposal that has the evidence is only left out if pruning says so.
  claim if is_supported(proposal, trials, options.min_successes) and result is none {
    is_instance(law: proposal) returned true
      or Rules.imply(law: proposal) returned true
      or only_applies(law: proposal) returned true
  }

  claim if result is some(law) {
    law.left == proposal.left
      and law.right == proposal.right
      and law.condition == proposal.condition
  }

  effort = options.pruning_effort
  if laws.any(earlier => is_instance(proposal, earlier)) { return none }
  if proposal.condition is not none and effort > 0 and only_applies(signature, proposal, laws) {
    return none
  }

  if rules.imply(proposal, effort, call => listed.ensures(proposal, call)) { return none }
  if proposal.condition is not none {
    return if judge(trials, proposal) is :passed { proposal } else { none }
  }

  confirmed(proposal, trials, options.needed_successes(trials.values.size))
}

// A proposal has to be tried again, because renaming gave its variables other values. If it doesn't
// pass now, it only held before by chance.
fn confirmed<S: Subject>(proposal: Law, trials: Trials<S>, needed_successes: Int) -> Law? {
  successes = trials.successes(proposal.left)
  law = Law { ..proposal, may_fail: successes < trials.values.size }
  if successes >= needed_successes and judge(trials, law) is :passed { law } else { none }
}

// Orders the proposals of one size. General ones come first, so that their special cases are
// pruned. The rest favours the form of a law that's easiest to read: a short right side, variables
// in the same order on both sides, as associativity usually has them, and little nesting.
fn preference(law: Law) -> (Int, Int, Bool, Int) {
  variables = law.variables()
  from_right = Law { ..law, left: law.right, right: law.left }.variables()
  (-variables.size, law.right.symbol_count(), variables != from_right, law.left.depth())
}

// Orders the proposals that have conditions. Short ones come first, or `refund(a, b) + b = a` would
// be pruned in favour of `a + refund(b, c) = refund(b + a, c)`. No special case is shorter than its
// law.
fn brevity(law: Law) -> (Int, (Int, Int, Bool, Int)) { (law.right.symbol_count(), preference(law)) }

spec fn has_evidence<S: Subject>(law: Law, trials: Trials<S>, min_successes: Int) -> Bool {
  if law.condition is none {
    has_enough_successes(law, trials, min_successes)
  } else {
    is_warranted(law, trials, min_successes)
  }
}

// A law says `unless both fail` just if a trial fails, and it then has this many that don't.
spec fn has_enough_successes<S: Subject>(law: Law, trials: Trials<S>, min_successes: Int) -> Bool {
  successes = trials.success_count(law.left)
  if law.may_fail {
    min_successes <= successes < trials.values.size
  } else {
    successes == trials.values.size
  }
}

// The sides agree on every trial, and succeed on them all or on at least this many. A proposal with
// a condition just has to hold, since its trials were counted before it was made.
spec fn is_supported<S: Subject>(proposal: Law, trials: Trials<S>, min_successes: Int) -> Bool {
  if proposal.condition is not none { return trials.holds(proposal) }
  successes = trials.success_count(proposal.left)
  trials.holds(Law { ..proposal, may_fail: true })
    and (successes == trials.values.size or successes >= min_successes)
}

// No law is an earlier one with expressions put in place of its variables.
internal spec fn has_no_instances(laws: [Law]) -> Bool {
  every later in 0..laws.size {
    every earlier in 0..later {
      every bindings: Bindings { not is_substitution(laws[later], laws[earlier], bindings) }
    }
  }
}

// The same, judged by the signature's types and not by those that the laws name.
internal spec fn has_no_typed_instances(signature: Signature, laws: [Law]) -> Bool {
  every later in 0..laws.size {
    every earlier in 0..later {
      every bindings: Bindings {
        not (keeps_types(signature, bindings)
          and gives_sides(laws[earlier], bindings, laws[later])
          and gives_condition(laws[earlier], bindings, laws[later]))
      }
    }
  }
}

// Each proposal that has been made was given to `new_law`, unless it's one of those still waiting.
// One with a condition is made when it's chosen as one of the widest.
spec fn has_considered_all_but(waiting: [Law]) -> Bool {
  not (any renamed(_, _) returned proposal {
    proposal.condition is none and not (waiting.has(proposal) or new_law(proposal: proposal) called)
  })
    and not (any widest(_, _, _, _) returned found {
      any proposal in found {
        not (waiting.has(proposal) or new_law(proposal: proposal) called)
      }
    })
}

spec fn has_every_new_law(laws: [Law]) -> Bool {
  every new_law(_, _, _, _, _, _, _) returned found {
    if found is some(law) { laws.has(law) }
  }
}
