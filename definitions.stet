// What it means for a law to hold. The claims are written in these terms, which are never compiled.

part of trials

// A name that ends in `_on` takes a value for each variable, which may be a trial's or simpler
// ones.

// This is none if any call in the expression fails.
internal spec fn Trials.outcome_on(
  self,
  expression: Expression,
  values: Map<Text, S.Value>,
) -> S.Value? {
  match expression {
    :variable(name) => try values.get(name)
    :call(name, arguments) => {
      outcomes = arguments.map(argument => @outcome_on(argument, values))
      if outcomes.any(outcome => outcome is none) { return none }
      @subject.evaluate(name, outcomes.filter_map(outcome => outcome))
    }
  }
}

internal spec fn Trials.is_met_on(self, condition: Expression, values: Map<Text, S.Value>) -> Bool {
  :call(name, arguments) = condition else return false
  outcomes = arguments.map(argument => @outcome_on(argument, values))
  if outcomes.any(outcome => outcome is none) { return false }
  @subject.evaluate_condition(name, outcomes.filter_map(outcome => outcome)) == true
}

// The law has no condition, or the values meet it.
internal spec fn Trials.applies_on(self, law: Law, values: Map<Text, S.Value>) -> Bool {
  if law.condition is some(condition) { @is_met_on(condition, values) } else { true }
}

// The sides succeed and are the same, or both fail and the law allows that.
internal spec fn Trials.agrees_on(self, law: Law, values: Map<Text, S.Value>) -> Bool {
  match (@outcome_on(law.left, values), @outcome_on(law.right, values)) {
    (some(left), some(right)) => @subject.is_same(left, right)
    (none, none) => law.may_fail
    else => false
  }
}

internal spec fn Trials.is_broken_on(self, law: Law, values: Map<Text, S.Value>) -> Bool {
  @applies_on(law, values) and not @agrees_on(law, values)
}

// The rest are about all the trials.

internal spec fn Trials.times_met(self, condition: Expression) -> Int {
  @values.count(values => @is_met_on(condition, values))
}

internal spec fn Trials.success_count(self, expression: Expression) -> Int {
  @values.count(values => @outcome_on(expression, values) is not none)
}

internal spec fn Trials.ever_succeeds(self, law: Law) -> Bool {
  any values in @values {
    @applies_on(law, values) and @outcome_on(law.left, values) is not none
  }
}

// Some trial supports the law, and none breaks it.
internal spec fn Trials.holds(self, law: Law) -> Bool {
  opaque

  @ever_succeeds(law) and every values in @values { not @is_broken_on(law, values) }
}

// Some trial meets the condition, and on each that does, both sides succeed and are the same.
internal spec fn Trials.bear_out(self, law: Law, condition: Expression) -> Bool {
  (any values in @values { @is_met_on(condition, values) }) and every values in @values {
    if @is_met_on(condition, values) {
      @outcome_on(law.left, values) is some(left)
        and @outcome_on(law.right, values) is some(right)
        and @subject.is_same(left, right)
    }
  }
}

internal spec fn Trials.has_no_simpler_values(self) -> Bool {
  every type_name: Text {
    every value: S.Value { @subject.simpler_values(type_name, value).is_empty() }
  }
}

// An expression or a condition only depends on the variables that it mentions.

internal proof fn Trials.ignores_other_variables(
  self,
  expression: Expression,
  a: Map<Text, S.Value>,
  b: Map<Text, S.Value>,
) {
  require every name: Text {
    if expression.mentions(name) { identical(a.get(name), b.get(name)) }
  }

  claim identical(@outcome_on(expression, a), @outcome_on(expression, b))

  if expression is :call(_, arguments) {
    prove every argument in arguments {
      identical(@outcome_on(argument, a), @outcome_on(argument, b))
    } by {
      @ignores_other_variables(argument, a, b)
    }

    prove identical(
      arguments.map(argument => @outcome_on(argument, a)),
      arguments.map(argument => @outcome_on(argument, b)),
    )
  }
}

internal proof fn Trials.answer_ignores_other_variables(
  self,
  condition: Expression,
  a: Map<Text, S.Value>,
  b: Map<Text, S.Value>,
) {
  require every name: Text {
    if condition.mentions(name) { identical(a.get(name), b.get(name)) }
  }

  claim @is_met_on(condition, a) == @is_met_on(condition, b)

  if condition is :call(_, arguments) {
    prove every argument in arguments {
      identical(@outcome_on(argument, a), @outcome_on(argument, b))
    } by {
      @ignores_other_variables(argument, a, b)
    }
  }
}
