// Finds the other conditions that an equation holds under, given one that it was found under.

import bitset { BitSet }
import ./condition_calls { ConditionCalls }
import ./expressions { Law }
import ./judging { judge }
import ./renaming { renamed, turned }
import ./signatures { Signature }
import ./subjects { Subject }
import ./trials { Trials }

// Collects the laws that widening gives, for the proposals of one size.
internal type Widener {
  internal readonly laws: Set<Law> = Set(),
  // What `partial_agreement` gave for each equation. One may be proposed under hundreds of
  // conditions, and is only run once.
  agreements: Map<Law, BitSet?> = Map(),
}

internal fn Widener.new() -> Widener { Widener {} }

// Adds a proposal's equation under each call that's at least as wide as its own, and that it holds
// under. Adds nothing if the equation needs no condition.
internal fn Widener.widen<S: Subject>(
  edit self,
  signature: Signature,
  trials: Trials<S>,
  listed: ConditionCalls,
  narrow: Law,
) {
  proved require @is_sound(signature, trials, listed)
  proved require signature.fits(narrow) and narrow.condition is not none

  claim @is_sound(signature, trials, listed)
  claim @laws.has_all(old @laws) and has_every_widened_law(@laws)
  claim every renamed(_, _) returned other { other.condition is not none }

  law = oriented(signature, narrow)
  equation = law.equation()
  if not @agreements.has(equation) { @agreements[equation] = partial_agreement(trials, equation) }
  agreed = @agreements[equation] else return
  @laws.extend(widened(listed, trials, law, agreed))
}

// Sides of one size may be found either way round. This always picks the same way, or an equation
// could be given under a narrow condition one way, and under a wider one the other.
fn oriented(signature: Signature, law: Law) -> Law {
  if law.left.symbol_count() > law.right.symbol_count() { return law }
  other = turned(signature, law)
  if rank(other) < rank(law) { other } else { law }
}

fn rank(law: Law) -> (Int, Text) { (law.left.depth(), "{law.left} = {law.right}") }

// Returns the trials on which an equation's sides agree, or none if it needs no condition.
fn partial_agreement<S: Subject>(trials: Trials<S>, equation: Law) -> BitSet? {
  if judge(trials, Law { ..equation, may_fail: true }) is :passed { return none }
  trials.agreeing(equation)
}

// Puts a proposal's equation under each condition that includes the proposal's own, has no
// variables but the sides', and is only met on trials where they agree. They keep the order of the
// list.
internal fn widened<S: Subject>(
  listed: ConditionCalls,
  trials: Trials<S>,
  proposal: Law,
  agreed: BitSet,
) -> List<Law> {
  proved require not trials.holds(Law { ..proposal, condition: none, may_fail: true })

  claim every law in result {
    law.condition is some(call)
      and listed.has(call)
      and law == Law { ..proposal, condition: call }
      and is_called_for(law, trials)
  }

  equation = proposal.equation()
  narrow = listed.meeting(trials, proposal)
  variables = equation.variables()
  var laws = List<Law>()
  for call, met in listed.met {
    if met.has_all(narrow)
        and agreed.has_all(met)
        and call.variables().all(name => variables.has(name)) {
      laws.push(Law { ..equation, condition: call })
    }
  }

  laws
}

// The law has a condition that it needs, and that this many trials meet.
internal spec fn is_warranted<S: Subject>(law: Law, trials: Trials<S>, min_successes: Int) -> Bool {
  opaque

  law.condition is some(call)
    and trials.times_met(call) >= min_successes
    and is_called_for(law, trials)
}

// The equation is broken without the law's condition, even if both sides may fail, and the
// condition has no variables but the sides'.
spec fn is_called_for<S: Subject>(law: Law, trials: Trials<S>) -> Bool {
  not trials.holds(Law { ..law, condition: none, may_fail: true }) and every name: Text {
    if law.mentions(name) { law.left.mentions(name) or law.right.mentions(name) }
  }
}

// Each law is a well-typed equation under a listed call that it needs. An equation only has a set
// of trials in the cache if it needs a condition.
internal spec fn Widener.is_sound<S: Subject>(
  self,
  signature: Signature,
  trials: Trials<S>,
  listed: ConditionCalls,
) -> Bool {
  (every law in @laws {
    law.condition is some(call)
      and listed.has(call)
      and not law.may_fail
      and signature.has_type(law.left, law.type_name)
      and signature.has_type(law.right, law.type_name)
      and is_called_for(law, trials)
  })
    and every equation, agreed in @agreements {
      if agreed is not none { not trials.holds(Law { ..equation, may_fail: true }) }
    }
}

// These are all the laws that widening has given, and perhaps others.
internal spec fn has_every_widened_law(laws: Set<Law>) -> Bool {
  every widened(_, _, _, _) returned found {
    every law in found { laws.has(law) }
  }
}

// Each equation that widening has put under a condition is still under one, though it may be
// another.
internal spec fn has_every_widened_equation(laws: [Law]) -> Bool {
  every widened(_, _, _, _) returned found {
    every law in found {
      any other in laws { other.equation() == law.equation() }
    }
  }
}
