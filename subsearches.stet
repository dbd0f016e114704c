// Proposes laws with conditions, by repeating the search on the trials that meet each listed call.
//
// An equation that a subsearch finds may hold under other calls too. So widening.stet puts it under
// all those that it can have, and widest.stet then leaves out the ones that add nothing.

import ./budgets { Budget }
import ./condition_calls { ConditionCalls }
import ./expressions { Expression, Law }
import ./groups { Groups }
import ./judging { judge }
import ./options { Options }
import ./proposals { find_equations }
import ./pruning { Rules }
import ./renaming { renamed }
import ./signatures { Signature }
import ./subjects { Subject }
import ./trials { Trials }
import ./widening { Widener, has_every_widened_equation, has_every_widened_law, is_warranted }
import ./widest { widest }

// A search on some of the trials, and the calls of conditions that are met on just those.
internal type Subsearch<S: Subject> { calls: List<Expression>, groups: Groups<S> }

internal fn start_subsearches<S: Subject>(
  signature: Signature,
  trials: Trials<S>,
  listed: ConditionCalls,
) -> List<Subsearch<S>> {
  claim are_under(result, signature, listed)

  listed.to_search_under(signature, trials.values.size).map((trial_numbers, calls) => {
    Subsearch { calls, groups: Groups<S>.new(signature, trial_numbers) }
  })
}

// Takes each subsearch through one more size. Returns the equations that they propose, each under
// the widest conditions that it can have.
internal fn propose_conditional<S: Subject>(
  edit subsearches: List<Subsearch<S>>,
  signature: Signature,
  trials: Trials<S>,
  listed: ConditionCalls,
  size: Int,
  rules: Rules,
  options: Options,
  edit budget: Budget,
) -> List<Law> {
  proved require listed.are_usable(signature, trials, options.min_successes)
  proved require are_under(subsearches, signature, listed)

  claim are_under(subsearches, signature, listed)
  claim every proposal in result {
    signature.fits(proposal) and is_warranted(proposal, trials, options.min_successes)
  }

  claim has_every_widened_equation(result)
  claim every widest(_, _, _, _) returned found { found == result }
  claim every renamed(_, _) returned narrow { narrow.condition is not none }
  claim budget.continues(old budget)
  claim budget.spent == old budget.spent + Groups.place.calls.size
  claim before judge(_, law) { signature.fits(law) }
  claim before Trials.agreeing(_, law) { signature.fits(law) }
  claim before Trials.meeting(_, call) { signature.is_condition(call) }

  var widener = Widener()
  for edit subsearch in subsearches {
    invariant are_under(subsearches, signature, listed)
    invariant widener.is_sound(signature, trials, listed) and has_every_widened_law(widener.laws)

    for narrow in subsearch.propose(trials, size, rules, options.pruning_effort, edit budget) {
      widener.widen(signature, trials, listed, narrow)
    }
  }

  widest(signature, trials, listed, widener.laws.keys())
}

// Goes through one more size, and proposes each equation that it finds under each of its calls.
fn Subsearch.propose(
  edit self,
  trials: Trials<S>,
  size: Int,
  rules: Rules,
  effort: Size,
  edit budget: Budget,
) -> Set<Law> {
  spec signature = old @groups.catalog.signature

  proved require every call in @calls { @groups.catalog.signature.is_condition(call) }

  claim @groups.catalog.signature == signature and @calls == old @calls
  claim every proposal in result { signature.fits(proposal) and proposal.condition is not none }
  claim every renamed(_, _) returned proposal {
    result.has(proposal) and proposal.condition is not none
  }

  claim budget.continues(old budget)
  claim budget.spent == old budget.spent + Groups.place.calls.size

  // A side can't fail on a trial that meets its law's condition, so it has to succeed on them all.
  needed = @groups.trial_numbers.size
  var proposals = Set<Law>()
  for equation in find_equations(edit @groups, trials, size, needed, rules, effort, edit budget) {
    for condition in @calls {
      proposals.add(renamed(@groups.catalog.signature, Law { ..equation, condition }))
    }
  }

  proposals
}

internal spec fn are_under<S: Subject>(
  subsearches: [Subsearch<S>],
  signature: Signature,
  listed: ConditionCalls,
) -> Bool {
  every subsearch in subsearches {
    subsearch.groups.catalog.signature == signature
      and not subsearch.calls.is_empty()
      and every call in subsearch.calls { listed.has(call) }
  }
}
