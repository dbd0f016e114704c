// Makes a counterexample simpler, by changing one variable at a time.

import ./counterexamples { Counterexample, Failures, counterexample, failures_on, is_truthful }
import ./expressions { Law }
import ./judging { evidence }
import ./signatures { Signature }
import ./subjects { Subject }
import ./trials { Trials }

// This is what ends a replay if the simpler values go round in a circle.
const max_changes = 1000

// Keeps changing the counterexample to simpler values that still break its law, with the same sides
// failing.
internal fn simplified<S: Subject>(
  signature: Signature,
  trials: Trials<S>,
  take first: Counterexample<S.Value>,
) -> Counterexample<S.Value> {
  claim if is_truthful(first, first.law, trials) { is_truthful(result, first.law, trials) }
  claim if is_truthful(first, first.law, trials) {
    (result.left is none) == (first.left is none)
      and (result.right is none) == (first.right is none)
  }

  claim if trials.has_no_simpler_values() { identical(result, first) }

  // These laws are broken by the trials as a whole, and not by any values.
  if first.is_condition_unmet or first.has_always_failed() { return first }

  failures = first.failures()
  var values = first.values, tried = 0
  while tried < max_changes {
    invariant try_change.calls.size == tried <= max_changes
    decreases max_changes - tried

    // The values break the law all along, so it's safe to stop after any change.
    invariant if is_truthful(first, first.law, trials) {
      trials.is_broken_on(first.law, values) and failures_on(trials, first.law, values) == failures
    }

    values =
      first_kept_change(signature, trials, first.law, failures, values, edit tried) else break
  }

  if tried == 0 { first } else { counterexample(trials, first.law, values) }
}

// Returns the values with the first change that still breaks the law with these failures. Returns
// none if there's no such change, or no more may be tried.
fn first_kept_change<S: Subject>(
  signature: Signature,
  trials: Trials<S>,
  law: Law,
  failures: Failures,
  values: Map<Text, S.Value>,
  edit tried: Int,
) -> Map<Text, S.Value>? {
  require tried < max_changes
  claim if result is some(changed) {
    trials.is_broken_on(law, changed)
      and failures_on(trials, law, changed) == failures
      and tried > old tried
  }

  claim if trials.has_no_simpler_values() { tried == old tried }
  claim tried <= max_changes

  for name, value in values {
    invariant tried == old tried + try_change.calls.size

    variable = signature.variable(name) else panic("the law fits the signature")
    for simpler in trials.subject.simpler_values(variable.type_name, value) {
      tried += 1
      if try_change(trials, law, failures, values, name, simpler) is some(changed) {
        return changed
      }

      if tried == max_changes { return none }
    }
  }

  none
}

// Returns the values with one of them replaced, if they then break the law with these failures.
fn try_change<S: Subject>(
  trials: Trials<S>,
  law: Law,
  failures: Failures,
  values: Map<Text, S.Value>,
  name: Str,
  take simpler: S.Value,
) -> Map<Text, S.Value>? {
  var changed = copy values
  changed[name] = simpler
  if evidence(trials, law, changed) == :breaks(failures) { changed } else { none }
}
