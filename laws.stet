// Discovers equations that a program's functions appear to obey, and replays them as regression
// tests.

pub module

import ./counterexamples { comes_from_trials, fails_as_at_first, is_truthful }
import ./expressions
import ./findings
import ./groups { Groups }
import ./judging
import ./options
import ./reading
import ./search
import ./signatures
import ./simplifying
import ./subjects
import ./trials

pub type Type = signatures.Type
pub type Function = signatures.Function
pub type Condition = signatures.Condition
pub type Signature = signatures.Signature
pub type SignatureError = signatures.SignatureError
pub type Expression = expressions.Expression
pub type Law = expressions.Law
pub type LawError = reading.LawError
pub trait Subject = subjects.Subject
pub type TrialCount = trials.TrialCount
pub type Verdict<Value> = judging.Verdict<Value>
pub type Counterexample<Value> = counterexamples.Counterexample<Value>
pub type SymbolCount = options.SymbolCount
pub type ConditionSize = options.ConditionSize
pub type Options = options.Options
pub type Ending = search.Ending
pub type Discovery = search.Discovery

// Your code, its description, and the generated values that laws are tried on.
pub type Lab<S: Subject> { signature: Signature, trials: trials.Trials<S> }

// Draws the trials. `generate` is given a type's name, and returns a value of that type from your
// own random numbers. It's called once for each variable of each trial, in the signature's order.
pub fn Lab.new(
  take signature: Signature,
  take subject: S,
  generate: fn(Str) -> S.Value,
  trial_count: TrialCount = 200,
) -> Lab<S> {
  claim result.signature == signature and result.trials.values.size == trial_count
  claim every trial in result.trials.values {
    every variable in signature.variables { trial.has(variable.name) }
  }

  Lab { trials: trials.Trials.new(signature, subject, generate, trial_count), signature }
}

// Searches for laws that pass every trial, smallest first.
pub fn Lab.discover(self, options: Options = Options {}) -> Discovery uses nothing {
  claim every law in result.laws { @trials.holds(law) }
  claim every law in result.laws { @signature.fits(law) }
  claim findings.has_no_instances(result.laws)
  claim findings.has_no_typed_instances(@signature, result.laws)
  claim result.expressions_tried <= options.budget and result.laws.size <= options.max_laws

  // So what the search claims about how it ended holds here too.
  claim last search.discover(_, _, given, _) returned found and given == options and found == result

  var groups = Groups<S>.new(@signature, @trials.numbers())
  search.discover(@signature, @trials, options, edit groups)
}

// Reads a law from the text that it prints as.
pub fn Lab.parse(self, text: Str) -> Law fails LawError {
  claim if succeeds { @signature.fits(result) }

  reading.parse_law(@signature, text)
}

// Tries a law on every trial, and shows the first that breaks it, simplified if the subject lists
// `simpler_values`. Fails if the law doesn't fit the signature, as when one of its functions has
// been removed.
pub fn Lab.replay(self, law: Law) -> Verdict<S.Value> fails LawError {
  claim succeeds == @signature.fits(law)
  claim before judging.judge(_, run) { @signature.fits(run) }
  claim if succeeds { (result is :passed) == @trials.holds(law) }
  claim if succeeds and result is :broken(shown) { is_truthful(shown, law, @trials) }

  // Simplifying doesn't swap the fault that was found for another.
  claim if succeeds and result is :broken(shown) { fails_as_at_first(shown, law, @trials) }

  // With no way to simplify, the values are a trial's own.
  claim if succeeds and result is :broken(shown) and @trials.has_no_simpler_values() {
    comes_from_trials(shown, law, @trials)
  }

  // A law with a condition never passes for want of evidence.
  claim if succeeds and result is :passed and law.condition is some(condition) {
    @trials.bear_out(law, condition)
  }

  reading.check_law(@signature, law)
  :broken(first) = judging.judge(@trials, law) else return :passed
  :broken(simplifying.simplified(@signature, @trials, first))
}

// Replays the law on each line, and returns a counterexample for each one that's broken. Skips
// blank lines, and comments, which begin with `# `.
pub fn Lab.replay_all(self, text: Str) -> List<Counterexample<S.Value>> fails LawError {
  spec lines = reading.law_lines(text)

  claim succeeds == every line in lines { reading.parse_law(@signature, line.trim()) succeeds }
  claim before judging.judge(_, run) { @signature.fits(run) }

  // A test that passes has no broken law on any of its lines.
  claim if succeeds {
    result.is_empty() == every line in lines {
      reading.parse_law(@signature, line.trim()) returns law and @trials.holds(law)
    }
  }

  // Each broken law is shown once for each of its lines, in order, with values that break it.
  claim if succeeds and reading.parse_laws(@signature, text) returns laws {
    result.map(shown => shown.law) == laws.filter(law => not @trials.holds(law))
  }

  claim if succeeds {
    every shown in result { is_truthful(shown, shown.law, @trials) }
  }

  claim if succeeds {
    every shown in result { fails_as_at_first(shown, shown.law, @trials) }
  }

  claim if succeeds and @trials.has_no_simpler_values() {
    every shown in result { comes_from_trials(shown, shown.law, @trials) }
  }

  var broken = List<Counterexample<S.Value>>()
  for law in reading.parse_laws(@signature, text) {
    if @replay(law) is :broken(shown) { broken.push(shown) }
  }

  broken
}
