// Draws the trials, and runs expressions and conditions on their values.

part definitions

import bitset { BitSet }
import ./expressions { Expression, Law }
import ./signatures { Signature }
import ./subjects { Subject }

// With no trials, every law would pass.
pub type TrialCount = Int where it >= 1

// A subject, and for each trial a value for every variable.
internal type Trials<S: Subject> {
  internal readonly subject: S,
  internal readonly values: List<Map<Text, S.Value>>,
} where values.size >= 1

// Every variable gets a value whether or not a law uses it, so that the same random numbers give a
// replay the same trials as they gave the search.
internal fn Trials.new(
  signature: Signature,
  take subject: S,
  generate: fn(Str) -> S.Value,
  count: TrialCount,
) -> Trials<S> {
  values = List.filled_by(count, _ => {
    Map.of(signature.variables, variable => (variable.name, generate(variable.type_name)))
  })

  Trials { subject, values }
}

internal fn Trials.numbers(self) -> List<Size> { List.filled_by(@values.size, trial => trial) }

// Returns none if any call in the expression fails.
internal fn Trials.outcome(self, expression: Expression, values: Map<Text, S.Value>) -> S.Value? {
  claim identical(result, @outcome_on(expression, values))

  match expression {
    :variable(name) => values[name]
    :call(name, arguments) => {
      var given = List<S.Value>()
      for argument in arguments { given.push(try @outcome(argument, values)) }
      @subject.evaluate(name, given)
    }
  }
}

// A condition isn't met if it fails, or one of its arguments does.
internal fn Trials.meets(self, condition: Expression, values: Map<Text, S.Value>) -> Bool {
  claim result == @is_met_on(condition, values)

  :call(name, arguments) = condition else panic("a condition is a call")
  var given = List<S.Value>()
  for argument in arguments { given.push(@outcome(argument, values) else return false) }
  @subject.evaluate_condition(name, given) == true
}

// Returns the trials that meet a condition.
internal fn Trials.meeting(self, condition: Expression) -> List<Size> {
  claim result.size == @times_met(condition)

  var met = List<Size>()
  for trial in 0..@values.size {
    if @meets(condition, @values[trial]) { met.push(trial) }
  }

  met
}

// Returns the trials on which both sides succeed and are the same, whatever the law's condition is.
internal fn Trials.agreeing(self, law: Law) -> BitSet {
  var agreed = BitSet.new()
  for trial in 0..@values.size {
    left = @outcome(law.left, @values[trial]) else continue
    right = @outcome(law.right, @values[trial]) else continue
    if @subject.is_same(left, right) { agreed.add(trial) }
  }

  agreed
}

internal fn Trials.successes(self, expression: Expression) -> Int {
  claim result == @success_count(expression)

  var count = 0
  for trial in 0..@values.size {
    if @outcome(expression, @values[trial]) is not none { count += 1 }
  }

  count
}
