// What the claims about replays ask of a counterexample. None of this is compiled.

part of counterexamples

// Everything that it says about the law is so. This is what a replay promises, whether or not the
// values were simplified. Usually it blames its values, and they have to break the law. But if it
// says that the law failed on every trial, or that none met its condition, it blames the trials.
internal spec fn is_truthful<S: Subject>(
  shown: Counterexample<S.Value>,
  law: Law,
  trials: Trials<S>,
) -> Bool {
  blames_the_trials =
    shown.is_condition_unmet or (law.may_fail and shown.left is none and shown.right is none)

  shown.law == law
    and is_reproducible(shown, trials)
    and if blames_the_trials {
      comes_from_trials(shown, law, trials)
    } else {
      has_breaking_values(shown, law, trials)
    }
}

// It has a value for each of the law's variables and no others, and those values break the law.
// They needn't be a trial's.
internal spec fn has_breaking_values<S: Subject>(
  shown: Counterexample<S.Value>,
  law: Law,
  trials: Trials<S>,
) -> Bool {
  opaque

  trials.is_broken_on(law, shown.values)
    and every name: Text { shown.values.has(name) == law.mentions(name) }
}

// It hasn't been simplified. It reports a trial that breaks the law, or any trial if the law never
// succeeds. Or else it rightly says that no trial met the condition, and has no values.
internal spec fn comes_from_trials<S: Subject>(
  shown: Counterexample<S.Value>,
  law: Law,
  trials: Trials<S>,
) -> Bool {
  opaque

  if shown.is_condition_unmet {
    return shown.law == law
      and shown.values.is_empty()
      and shown.left is none
      and shown.right is none
      and every values in trials.values { not trials.applies_on(law, values) }
  }

  any values in trials.values {
    trials.applies_on(law, values)
      and reports(shown, law, values, trials)
      and (not trials.agrees_on(law, values) or not trials.ever_succeeds(law))
  }
}

// It shows the given values of the law's variables, and what each side gives on them.
internal spec fn reports<S: Subject>(
  shown: Counterexample<S.Value>,
  law: Law,
  given: Map<Text, S.Value>,
  trials: Trials<S>,
) -> Bool {
  shown.law == law
    and not shown.is_condition_unmet
    and identical(shown.left, trials.outcome_on(law.left, given))
    and identical(shown.right, trials.outcome_on(law.right, given))
    and every name: Text { shown.values.has(name) == law.mentions(name) }
    and every name, value in shown.values { identical(given.get(name), some(value)) }
}

// Someone who works both sides out from just the values that are shown gets the results that are
// shown, and finds that the values meet the law's condition.
internal spec fn is_reproducible<S: Subject>(
  shown: Counterexample<S.Value>,
  trials: Trials<S>,
) -> Bool {
  opaque

  if shown.is_condition_unmet { return true }
  if shown.law.condition is some(call) and not trials.is_met_on(call, shown.values) { return false }
  identical(shown.left, trials.outcome_on(shown.law.left, shown.values))
    and identical(shown.right, trials.outcome_on(shown.law.right, shown.values))
}

// The sides that fail are just those that failed on the first trial that breaks the law.
internal spec fn fails_as_at_first<S: Subject>(
  shown: Counterexample<S.Value>,
  law: Law,
  trials: Trials<S>,
) -> Bool {
  every trial, values in trials.values {
    if trials.is_broken_on(law, values)
        and every earlier in 0..trial { not trials.is_broken_on(law, trials.values[earlier]) } {
      shown.failures() == failures_on(trials, law, values)
    }
  }
}

internal spec fn failures_on<S: Subject>(
  trials: Trials<S>,
  law: Law,
  values: Map<Text, S.Value>,
) -> Failures {
  Failures {
    left: trials.outcome_on(law.left, values) is none,
    right: trials.outcome_on(law.right, values) is none,
  }
}
