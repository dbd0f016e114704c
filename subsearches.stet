// Proposes laws with conditions, by repeating the search on the trials that meet each listed call.

import bitset { BitSet }
import ./budgets { Budget }
import ./condition_calls { ConditionCalls, is_called_for, partial_agreement }
import ./expressions { Expression, Law }
import ./groups { Groups }
import ./judging { judge }
import ./options { Options }
import ./proposals { find_equations }
import ./pruning { Rules }
import ./renaming { renamed, turned }
import ./signatures { Signature }
import ./subjects { Subject }
import ./trials { Trials }
import ./widest { widest }

// A search on some of the trials, and the calls of conditions that are met on just those.
internal type Subsearch<S: Subject> { calls: List<Expression>, groups: Groups<S> }

internal fn start_subsearches<S: Subject>(
  signature: Signature,
  trials: Trials<S>,
  listed: ConditionCalls,
) -> List<Subsearch<S>> {
  claim are_under(result, signature, listed)

  listed.to_search_under(signature, trials.values.size).map((trial_numbers, calls) => {
    Subsearch { calls, groups: Groups<S>.new(signature, trial_numbers) }
  })
}

// Takes each subsearch through one more size. Returns the equations that they propose, each under
// the widest conditions that it can have.
internal fn propose_conditional<S: Subject>(
  edit subsearches: List<Subsearch<S>>,
  signature: Signature,
  trials: Trials<S>,
  listed: ConditionCalls,
  size: Int,
  rules: Rules,
  options: Options,
  edit budget: Budget,
) -> List<Law> {
  proved require listed.are_usable(signature, trials, options.min_successes)
  proved require are_under(subsearches, signature, listed)

  claim are_under(subsearches, signature, listed)
  claim every proposal in result {
    signature.fits(proposal) and is_warranted(proposal, trials, options.min_successes)
  }

  claim has_every_widening(result)
  claim every widest(_, _, _, _) returned found { found == result }
  claim every renamed(_, _) returned narrow { narrow.condition is not none }
  claim budget.continues(old budget)
  claim budget.spent == old budget.spent + Groups.place.calls.size
  claim before judge(_, law) { signature.fits(law) }
  claim before Trials.agreeing(_, law) { signature.fits(law) }
  claim before Trials.meeting(_, call) { signature.is_condition(call) }

  var proposals = Set<Law>()

  // One equation may be proposed under hundreds of conditions, and is only run once.
  var agreements = Map<Law, BitSet?>()
  for edit subsearch in subsearches {
    invariant are_under(subsearches, signature, listed)
    invariant are_partial(agreements, trials)
    invariant has_every_widening_in(proposals)
    invariant every proposal in proposals {
      signature.fits(proposal) and is_warranted(proposal, trials, options.min_successes)
    }

    invariant every renamed(_, _) returned narrow { narrow.condition is not none }

    for narrow in subsearch.propose(trials, size, rules, options.pruning_effort, edit budget) {
      invariant are_partial(agreements, trials)
      invariant has_every_widening_in(proposals)
      invariant every proposal in proposals {
        signature.fits(proposal) and is_warranted(proposal, trials, options.min_successes)
      }

      law = oriented(signature, narrow)
      equation = law.equation()
      if not agreements.has(equation) { agreements[equation] = partial_agreement(trials, equation) }
      agreed = agreements[equation] else continue
      wide_laws = listed.widened(trials, law, agreed)
      prove signature.fits(law)
      prove every wide in wide_laws { signature.fits(wide) }
      prove every wide in wide_laws { is_warranted(wide, trials, options.min_successes) }
      proposals.extend(wide_laws)
    }
  }

  widest(signature, trials, listed, proposals.keys())
}

// Goes through one more size, and proposes each equation that it finds under each of its calls.
fn Subsearch.propose(
  edit self,
  trials: Trials<S>,
  size: Int,
  rules: Rules,
  effort: Size,
  edit budget: Budget,
) -> Set<Law> {
  spec signature = old @groups.catalog.signature

  proved require every call in @calls { @groups.catalog.signature.is_condition(call) }

  claim @groups.catalog.signature == signature and @calls == old @calls
  claim every proposal in result { signature.fits(proposal) and proposal.condition is not none }
  claim every renamed(_, _) returned proposal {
    result.has(proposal) and proposal.condition is not none
  }

  claim budget.continues(old budget)
  claim budget.spent == old budget.spent + Groups.place.calls.size

  // A side can't fail on a trial that meets its law's condition, so it has to succeed on them all.
  needed = @groups.trial_numbers.size
  var proposals = Set<Law>()
  for equation in find_equations(edit @groups, trials, size, needed, rules, effort, edit budget) {
    for condition in @calls {
      proposals.add(renamed(@groups.catalog.signature, Law { ..equation, condition }))
    }
  }

  proposals
}

// Sides of one size may be found either way round. This always picks the same way, or an equation
// could be given under a narrow condition one way, and under a wider one the other.
fn oriented(signature: Signature, law: Law) -> Law {
  if law.left.symbol_count() > law.right.symbol_count() { return law }
  other = turned(signature, law)
  if rank(other) < rank(law) { other } else { law }
}

fn rank(law: Law) -> (Int, Text) { (law.left.depth(), "{law.left} = {law.right}") }

// The law has a condition that it needs, and that this many trials meet.
internal spec fn is_warranted<S: Subject>(law: Law, trials: Trials<S>, min_successes: Int) -> Bool {
  opaque

  law.condition is some(call)
    and trials.times_met(call) >= min_successes
    and is_called_for(law, trials)
}

internal spec fn are_under<S: Subject>(
  subsearches: [Subsearch<S>],
  signature: Signature,
  listed: ConditionCalls,
) -> Bool {
  every subsearch in subsearches {
    subsearch.groups.catalog.signature == signature
      and not subsearch.calls.is_empty()
      and every call in subsearch.calls { listed.has(call) }
  }
}

// An equation only has a set of trials here if it needs a condition.
spec fn are_partial<S: Subject>(agreements: Map<Law, BitSet?>, trials: Trials<S>) -> Bool {
  every equation, agreed in agreements {
    if agreed is not none { not trials.holds(Law { ..equation, may_fail: true }) }
  }
}

spec fn has_every_widening_in(proposals: Set<Law>) -> Bool {
  every ConditionCalls.widened(_, _, _, _) returned found {
    every law in found { proposals.has(law) }
  }
}

// Each equation that was put under a condition is still under one.
spec fn has_every_widening(proposals: [Law]) -> Bool {
  every ConditionCalls.widened(_, _, _, _) returned found {
    every law in found {
      any proposal in proposals { proposal.equation() == law.equation() }
    }
  }
}
