// Runs expressions and laws on generated values.

import bitset { BitSet }
import ./expressions { Expression, Law }
import ./signatures { Signature }

// The code whose laws are wanted. It can't use ports, so a call always gives the same answer.
pub trait Subject: Owned {
  // Holds a value of any type in the signature. It's usually a variant.
  type Value: Copy + Owned

  // Calls the signature's function of this name, with arguments of the types that it takes. Returns
  // none if the function fails, or isn't defined for them.
  evaluate(self, name: Str, arguments: [Self.Value]) -> Self.Value? uses nothing

  // Answers the signature's condition of this name, for arguments of the types that it takes.
  // Returns none if it fails. Only a subject whose signature has conditions needs this.
  evaluate_condition(self, name: Str, _arguments: [Self.Value]) -> Bool? uses nothing {
    panic("`{name}` is described as a condition, but the subject has no `evaluate_condition`")
  }

  // Says whether two values of one type count as the same. A search may miss laws unless two values
  // that are the same as a third are always the same as each other, which a tolerance breaks.
  is_same(self, a: Self.Value, b: Self.Value) -> Bool uses nothing

  // An optional hash, which speeds up a search that meets many different values. Values that count
  // as the same must have the same fingerprint, or some laws will be missed.
  fingerprint(self, _value: Self.Value) -> u64 uses nothing { 0 }

  // Lists simpler values of the type that has this name, best first. It's optional, and lets a
  // replay show a simpler counterexample than the one that was generated.
  simpler_values(self, _type_name: Str, _value: Self.Value) -> List<Self.Value> uses nothing { [] }
}

// With no trials, every law would pass.
pub type TrialCount = Int where it >= 1

// A subject, and for each trial a value for every variable.
internal type Trials<S: Subject> {
  internal readonly subject: S,
  internal readonly values: List<Map<Text, S.Value>>,
} where values.size >= 1

// What one value for each variable tells us about a law.
internal type Evidence = supports | says_nothing | breaks(Failures)

// Which sides of a law fail.
internal data Failures { left: Bool, right: Bool }

pub type Verdict<Value> = passed | broken(Counterexample<Value>)

// Values of a law's variables that break it, and what each side gave, which is none if it failed.
// If both failed and the law allows that, it's broken because they did so on every trial.
pub data Counterexample<Value> {
  law: Law,
  values: Map<Text, Value>,
  left: Value?,
  right: Value?,
  // No trial met the law's condition. So there are no values, and neither side was run.
  is_condition_unmet: Bool = false,
}

internal fn Counterexample.failures(self) -> Failures {
  Failures { left: @left is none, right: @right is none }
}

internal fn Counterexample.has_always_failed(self) -> Bool {
  @law.may_fail and @left is none and @right is none
}

pub Counterexample<Value: Shown> is Shown {
  fn text(self) -> Text {
    if @is_condition_unmet { return "{@law} is broken, since no trial met its condition" }
    values = @values.map((name, value) => "{name} = {value}").join(", ")
    cause = match (@has_always_failed(), @values.is_empty()) {
      (false, false) => " when {values}"
      (false, true) => ""
      (true, false) => " by failing on every trial, as when {values}"
      (true, true) => " by failing on every trial"
    }

    "{@law} is broken{cause}: the left {described(@left)}, and the right {described(@right)}"
  }
}

fn described<Value: Shown>(outcome: Value?) -> Text {
  if outcome is some(value) { "gives {value}" } else { "fails" }
}

// Every variable gets a value whether or not a law uses it, so that the same random numbers give a
// replay the same trials as they gave the search.
internal fn Trials.new(
  signature: Signature,
  take subject: S,
  generate: fn(Str) -> S.Value,
  count: TrialCount,
) -> Trials<S> {
  values = List.filled_by(count, _ => {
    Map.of(signature.variables, variable => (variable.name, generate(variable.type_name)))
  })

  Trials { subject, values }
}

internal fn Trials.numbers(self) -> List<Size> { List.filled_by(@values.size, trial => trial) }

// Returns none if any call in the expression fails.
internal fn Trials.outcome(self, expression: Expression, values: Map<Text, S.Value>) -> S.Value? {
  claim identical(result, @outcome_on(expression, values))

  match expression {
    :variable(name) => values[name]
    :call(name, arguments) => {
      var given = List<S.Value>()
      for argument in arguments { given.push(try @outcome(argument, values)) }
      @subject.evaluate(name, given)
    }
  }
}

// A condition isn't met if it fails, or one of its arguments does.
fn Trials.meets(self, condition: Expression, values: Map<Text, S.Value>) -> Bool {
  claim result == @is_met_on(condition, values)

  :call(name, arguments) = condition else panic("a condition is a call")
  var given = List<S.Value>()
  for argument in arguments { given.push(@outcome(argument, values) else return false) }
  @subject.evaluate_condition(name, given) == true
}

// Returns the trials that meet a condition.
internal fn Trials.meeting(self, condition: Expression) -> List<Size> {
  claim result.size == @times_met(condition)

  var met = List<Size>()
  for trial in 0..@values.size {
    if @meets(condition, @values[trial]) { met.push(trial) }
  }

  met
}

// Returns the trials on which both sides succeed and are the same, whatever the law's condition is.
internal fn Trials.agreeing(self, law: Law) -> BitSet {
  var agreed = BitSet.new()
  for trial in 0..@values.size {
    left = @outcome(law.left, @values[trial]) else continue
    right = @outcome(law.right, @values[trial]) else continue
    if @subject.is_same(left, right) { agreed.add(trial) }
  }

  agreed
}

internal fn Trials.successes(self, expression: Expression) -> Int {
  claim result == @success_count(expression)

  var count = 0
  for trial in 0..@values.size {
    if @outcome(expression, @values[trial]) is not none { count += 1 }
  }

  count
}

// Runs neither side unless the values meet the law's condition.
internal fn Trials.evidence(self, law: Law, values: Map<Text, S.Value>) -> Evidence {
  claim (result is :breaks(_)) == @is_broken_on(law, values)
  claim if result is :breaks(failures) { failures == @failures_on(law, values) }
  claim (result == :supports)
    == (@applies_on(law, values)
      and @agrees_on(law, values)
      and @outcome_on(law.left, values) is not none)

  if law.condition is some(condition) and not @meets(condition, values) { return :says_nothing }
  match (@outcome(law.left, values), @outcome(law.right, values)) {
    (some(left), some(right)) if @subject.is_same(left, right) => :supports
    (none, none) if law.may_fail => :says_nothing
    (left, right) => :breaks(Failures { left: left is none, right: right is none })
  }
}

internal fn Trials.judge(self, law: Law) -> Verdict<S.Value> {
  claim (result is :passed) == @holds(law)

  // A law that has a condition and may fail fits no signature, so it's never judged.
  claim if result is :broken(shown) and (law.condition is none or not law.may_fail) {
    @is_broken_by(law, shown) and @justifies(law, shown)
  }

  claim if result is :broken(shown) { @fails_as_at_first(law, shown) }

  var has_succeeded = false
  for trial in 0..@values.size {
    // A trial that meets the condition either succeeds or breaks the law.
    invariant has_succeeded
      or law.may_fail
      or every earlier in 0..trial { not @applies_on(law, @values[earlier]) }

    match @evidence(law, @values[trial]) {
      :supports => has_succeeded = true
      :says_nothing => {}
      :breaks(_) => return :broken(@counterexample(law, @values[trial]))
    }
  }

  // Code that has begun to fail on everything mustn't pass, and nor must a law that was never
  // tried.
  if has_succeeded { return :passed }
  if law.condition is none { return :broken(@counterexample(law, @values[0])) }
  :broken(Counterexample { law, values: Map(), left: none, right: none, is_condition_unmet: true })
}

internal fn Trials.counterexample(
  self,
  law: Law,
  given: Map<Text, S.Value>,
) -> Counterexample<S.Value> {
  claim @shows(law, given, result)
  claim if @applies_on(law, given) { @reproduces(result) }
  claim if @is_broken_on(law, given) { @is_refuted_by(law, result) }

  values = values_named(law.variables(), given)
  left = @outcome(law.left, given)
  right = @outcome(law.right, given)
  proof @ignores_other_variables(law.left, values, given)
  proof @ignores_other_variables(law.right, values, given)
  if law.condition is some(condition) {
    proof @answer_ignores_other_variables(condition, values, given)
  }

  Counterexample { law, values, left, right }
}

// Returns just the values that have these names, in the names' order.
fn values_named<Value: Copy + Owned>(names: [Text], values: Map<Text, Value>) -> Map<Text, Value> {
  claim every name: Text { result.has(name) == names.has(name) }
  claim every name: Text {
    if names.has(name) { identical(result.get(name), values.get(name)) }
  }

  var chosen = Map<Text, Value>()
  for name in names { chosen[name] = values[name] }

  chosen
}

// The claims are written in terms of these definitions, which are never compiled. One whose name
// ends in `_on` takes a value for each variable. None takes a trial's number.

spec fn Trials.outcome_on(self, expression: Expression, values: Map<Text, S.Value>) -> S.Value? {
  match expression {
    :variable(name) => try values.get(name)
    :call(name, arguments) => {
      outcomes = arguments.map(argument => @outcome_on(argument, values))
      if outcomes.any(outcome => outcome is none) { return none }
      @subject.evaluate(name, outcomes.filter_map(outcome => outcome))
    }
  }
}

spec fn Trials.is_met_on(self, condition: Expression, values: Map<Text, S.Value>) -> Bool {
  :call(name, arguments) = condition else return false
  outcomes = arguments.map(argument => @outcome_on(argument, values))
  if outcomes.any(outcome => outcome is none) { return false }
  @subject.evaluate_condition(name, outcomes.filter_map(outcome => outcome)) == true
}

internal spec fn Trials.times_met(self, condition: Expression) -> Int {
  @values.count(values => @is_met_on(condition, values))
}

// The law has no condition, or the values meet it.
spec fn Trials.applies_on(self, law: Law, values: Map<Text, S.Value>) -> Bool {
  if law.condition is some(condition) { @is_met_on(condition, values) } else { true }
}

spec fn Trials.agrees_on(self, law: Law, values: Map<Text, S.Value>) -> Bool {
  match (@outcome_on(law.left, values), @outcome_on(law.right, values)) {
    (some(left), some(right)) => @subject.is_same(left, right)
    (none, none) => law.may_fail
    else => false
  }
}

internal spec fn Trials.is_broken_on(self, law: Law, values: Map<Text, S.Value>) -> Bool {
  @applies_on(law, values) and not @agrees_on(law, values)
}

internal spec fn Trials.failures_on(self, law: Law, values: Map<Text, S.Value>) -> Failures {
  Failures {
    left: @outcome_on(law.left, values) is none,
    right: @outcome_on(law.right, values) is none,
  }
}

internal spec fn Trials.success_count(self, expression: Expression) -> Int {
  @values.count(values => @outcome_on(expression, values) is not none)
}

spec fn Trials.ever_succeeds(self, law: Law) -> Bool {
  any values in @values {
    @applies_on(law, values) and @outcome_on(law.left, values) is not none
  }
}

internal spec fn Trials.holds(self, law: Law) -> Bool {
  opaque

  @ever_succeeds(law) and every values in @values { not @is_broken_on(law, values) }
}

// Some trial meets the condition, and on each that does, both sides succeed and are the same.
internal spec fn Trials.bear_out(self, law: Law, condition: Expression) -> Bool {
  (any values in @values { @is_met_on(condition, values) }) and every values in @values {
    if @is_met_on(condition, values) {
      @outcome_on(law.left, values) is some(left)
        and @outcome_on(law.right, values) is some(right)
        and @subject.is_same(left, right)
    }
  }
}

// The counterexample shows the results that its values give. Those values break the law, unless it
// rightly says that the law failed on every trial, or that none met its condition.
internal spec fn Trials.justifies(self, law: Law, shown: Counterexample<S.Value>) -> Bool {
  blames_no_values =
    shown.is_condition_unmet or (law.may_fail and shown.left is none and shown.right is none)

  shown.law == law
    and @reproduces(shown)
    and if blames_no_values { @is_broken_by(law, shown) } else { @is_refuted_by(law, shown) }
}

// There's a value for each of the law's variables and no others, and those values break it.
internal spec fn Trials.is_refuted_by(self, law: Law, shown: Counterexample<S.Value>) -> Bool {
  opaque

  @is_broken_on(law, shown.values)
    and every name: Text { shown.values.has(name) == law.mentions(name) }
}

// The sides that fail are just those that failed on the first trial that breaks the law.
internal spec fn Trials.fails_as_at_first(self, law: Law, shown: Counterexample<S.Value>) -> Bool {
  every trial, values in @values {
    if @is_broken_on(law, values)
        and every earlier in 0..trial { not @is_broken_on(law, @values[earlier]) } {
      shown.failures() == @failures_on(law, values)
    }
  }
}

internal spec fn Trials.has_no_simpler_values(self) -> Bool {
  every type_name: Text {
    every value: S.Value { @subject.simpler_values(type_name, value).is_empty() }
  }
}

// The counterexample comes from a trial that breaks the law, or rightly says that none met its
// condition, and then blames no values.
internal spec fn Trials.is_broken_by(self, law: Law, shown: Counterexample<S.Value>) -> Bool {
  opaque

  if shown.is_condition_unmet {
    return shown.law == law
      and shown.values.is_empty()
      and shown.left is none
      and shown.right is none
      and every values in @values { not @applies_on(law, values) }
  }

  any values in @values {
    @applies_on(law, values)
      and @shows(law, values, shown)
      and (not @agrees_on(law, values) or not @ever_succeeds(law))
  }
}

spec fn Trials.shows(
  self,
  law: Law,
  values: Map<Text, S.Value>,
  shown: Counterexample<S.Value>,
) -> Bool {
  shown.law == law
    and not shown.is_condition_unmet
    and identical(shown.left, @outcome_on(law.left, values))
    and identical(shown.right, @outcome_on(law.right, values))
    and every name: Text { shown.values.has(name) == law.mentions(name) }
    and every name, value in shown.values { identical(values.get(name), some(value)) }
}

// Someone who works both sides out from just the values that are shown gets the results that are
// shown, and finds that the values meet the law's condition.
internal spec fn Trials.reproduces(self, shown: Counterexample<S.Value>) -> Bool {
  opaque

  if shown.is_condition_unmet { return true }
  if shown.law.condition is some(call) and not @is_met_on(call, shown.values) { return false }
  identical(shown.left, @outcome_on(shown.law.left, shown.values))
    and identical(shown.right, @outcome_on(shown.law.right, shown.values))
}

proof fn Trials.ignores_other_variables(
  self,
  expression: Expression,
  a: Map<Text, S.Value>,
  b: Map<Text, S.Value>,
) {
  require every name: Text {
    if expression.mentions(name) { identical(a.get(name), b.get(name)) }
  }

  claim identical(@outcome_on(expression, a), @outcome_on(expression, b))

  if expression is :call(_, arguments) {
    prove every argument in arguments {
      identical(@outcome_on(argument, a), @outcome_on(argument, b))
    } by {
      @ignores_other_variables(argument, a, b)
    }

    prove identical(
      arguments.map(argument => @outcome_on(argument, a)),
      arguments.map(argument => @outcome_on(argument, b)),
    )
  }
}

proof fn Trials.answer_ignores_other_variables(
  self,
  condition: Expression,
  a: Map<Text, S.Value>,
  b: Map<Text, S.Value>,
) {
  require every name: Text {
    if condition.mentions(name) { identical(a.get(name), b.get(name)) }
  }

  claim @is_met_on(condition, a) == @is_met_on(condition, b)

  if condition is :call(_, arguments) {
    prove every argument in arguments {
      identical(@outcome_on(argument, a), @outcome_on(argument, b))
    } by {
      @ignores_other_variables(argument, a, b)
    }
  }
}
