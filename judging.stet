// Decides whether a law passes its trials.

import ./counterexamples {
  Counterexample, Failures, comes_from_trials, counterexample, fails_as_at_first, failures_on,
  is_truthful,
}
import ./expressions { Law }
import ./subjects { Subject }
import ./trials { Trials }

pub type Verdict<Value> = passed | broken(Counterexample<Value>)

// What one value for each variable tells us about a law.
internal type Evidence = supports | says_nothing | breaks(Failures)

// Runs neither side unless the values meet the law's condition.
internal fn evidence<S: Subject>(
  trials: Trials<S>,
  law: Law,
  values: Map<Text, S.Value>,
) -> Evidence {
  claim (result is :breaks(_)) == trials.is_broken_on(law, values)
  claim if result is :breaks(failures) { failures == failures_on(trials, law, values) }
  claim (result == :supports)
    == (trials.applies_on(law, values)
      and trials.agrees_on(law, values)
      and trials.outcome_on(law.left, values) is not none)

  if law.condition is some(condition) and not trials.meets(condition, values) {
    return :says_nothing
  }

  match (trials.outcome(law.left, values), trials.outcome(law.right, values)) {
    (some(left), some(right)) if trials.subject.is_same(left, right) => :supports
    (none, none) if law.may_fail => :says_nothing
    (left, right) => :breaks(Failures { left: left is none, right: right is none })
  }
}

// Tries a law on every trial, and shows the first that breaks it.
internal fn judge<S: Subject>(trials: Trials<S>, law: Law) -> Verdict<S.Value> {
  claim (result is :passed) == trials.holds(law)

  // A law that has a condition and may fail fits no signature, so it's never judged.
  claim if result is :broken(shown) and (law.condition is none or not law.may_fail) {
    comes_from_trials(shown, law, trials) and is_truthful(shown, law, trials)
  }

  claim if result is :broken(shown) { fails_as_at_first(shown, law, trials) }

  var has_succeeded = false
  for trial in 0..trials.values.size {
    // A trial that meets the condition either succeeds or breaks the law.
    invariant has_succeeded
      or law.may_fail
      or every earlier in 0..trial { not trials.applies_on(law, trials.values[earlier]) }

    match evidence(trials, law, trials.values[trial]) {
      :supports => has_succeeded = true
      :says_nothing => {}
      :breaks(_) => return :broken(counterexample(trials, law, trials.values[trial]))
    }
  }

  // Code that has begun to fail on everything mustn't pass, and nor must a law that was never
  // tried.
  if has_succeeded { return :passed }
  if law.condition is none {
    return :broken(counterexample(trials, law, trials.values[0]))
  }

  :broken(Counterexample { law, values: Map(), left: none, right: none, is_condition_unmet: true })
}
