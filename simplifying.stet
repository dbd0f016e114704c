// Makes a counterexample simpler, by changing one variable at a time.

import ./expressions { Law }
import ./signatures { Signature }
import ./trials { Counterexample, Subject, Trials }

// This is what ends a replay if the simpler values go round in a circle.
const max_changes = 1000

// Keeps changing the counterexample to simpler values that still break its law.
internal fn simplified<S: Subject>(
  signature: Signature,
  trials: Trials<S>,
  take first: Counterexample<S.Value>,
) -> Counterexample<S.Value> {
  // These laws are broken by the trials as a whole, and not by any values.
  if first.is_condition_unmet or first.has_always_failed() { return first }

  var values = first.values, tried = 0
  while tried < max_changes {
    values = first_kept_change(signature, trials, first.law, values, edit tried) else break
  }

  if tried == 0 { first } else { trials.counterexample(first.law, values) }
}

// Returns the values with the first change that still breaks the law. Returns none if there's no
// such change, or no more may be tried.
fn first_kept_change<S: Subject>(
  signature: Signature,
  trials: Trials<S>,
  law: Law,
  values: Map<Text, S.Value>,
  edit tried: Int,
) -> Map<Text, S.Value>? {
  for name, value in values {
    variable = signature.variable(name) else panic("the law fits the signature")
    for simpler in trials.subject.simpler_values(variable.type_name, value) {
      var changed = copy values
      changed[name] = simpler
      tried += 1
      if trials.evidence(law, changed) == :breaks { return changed }
      if tried == max_changes { return none }
    }
  }

  none
}
