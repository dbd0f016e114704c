// Values that break a law, and how they're shown.

part truthfulness

import ./expressions { Law }
import ./subjects { Subject }
import ./trials { Trials }

// Values of a law's variables that break it, and what each side gave, which is none if it failed.
// If both failed and the law allows that, it's broken because they did so on every trial.
pub data Counterexample<Value> {
  law: Law,
  values: Map<Text, Value>,
  left: Value?,
  right: Value?,
  // No trial met the law's condition. So there are no values, and neither side was run.
  is_condition_unmet: Bool = false,
}

// Which sides of a law fail.
internal data Failures { left: Bool, right: Bool }

internal fn Counterexample.failures(self) -> Failures {
  Failures { left: @left is none, right: @right is none }
}

internal fn Counterexample.has_always_failed(self) -> Bool {
  @law.may_fail and @left is none and @right is none
}

pub Counterexample<Value: Shown> is Shown {
  fn text(self) -> Text {
    if @is_condition_unmet { return "{@law} is broken, since no trial met its condition" }
    values = @values.map((name, value) => "{name} = {value}").join(", ")
    cause = match (@has_always_failed(), @values.is_empty()) {
      (false, false) => " when {values}"
      (false, true) => ""
      (true, false) => " by failing on every trial, as when {values}"
      (true, true) => " by failing on every trial"
    }

    "{@law} is broken{cause}: the left {described(@left)}, and the right {described(@right)}"
  }
}

fn described<Value: Shown>(outcome: Value?) -> Text {
  if outcome is some(value) { "gives {value}" } else { "fails" }
}

// Runs both sides on the given values, and keeps just the values of the law's own variables.
internal fn counterexample<S: Subject>(
  trials: Trials<S>,
  law: Law,
  given: Map<Text, S.Value>,
) -> Counterexample<S.Value> {
  claim reports(result, law, given, trials)
  claim if trials.applies_on(law, given) { is_reproducible(result, trials) }
  claim if trials.is_broken_on(law, given) { has_breaking_values(result, law, trials) }

  values = values_named(law.variables(), given)
  left = trials.outcome(law.left, given)
  right = trials.outcome(law.right, given)
  proof trials.ignores_other_variables(law.left, values, given)
  proof trials.ignores_other_variables(law.right, values, given)
  if law.condition is some(condition) {
    proof trials.answer_ignores_other_variables(condition, values, given)
  }

  Counterexample { law, values, left, right }
}

// Returns just the values that have these names, in the names' order.
fn values_named<Value: Copy + Owned>(names: [Text], values: Map<Text, Value>) -> Map<Text, Value> {
  claim every name: Text { result.has(name) == names.has(name) }
  claim every name: Text {
    if names.has(name) { identical(result.get(name), values.get(name)) }
  }

  var chosen = Map<Text, Value>()
  for name in names { chosen[name] = values[name] }

  chosen
}
