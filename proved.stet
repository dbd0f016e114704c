// This file is only here for its proofs. A generic function is proved for the types that it's
// given, so this gives the package a subject that can behave like any other.

import ./laws {
  Counterexample, Discovery, Lab, Law, Options, Signature, Subject, TrialCount, Verdict,
}
import ./simplifying

// The proofs hold whatever is in these tables, so they cover functions that fail, comparisons that
// aren't symmetric or transitive, and simpler values that go round in a circle.
pub data Tabulated {
  results: Map<Text, Map<List<Int>, Int>>,
  answers: Map<Text, Map<List<Int>, Bool>>,
  same: Set<(Int, Int)>,
  fingerprints: Map<Int, u64>,
  simpler: Map<Text, Map<Int, List<Int>>>,
}

pub Tabulated is Subject {
  fn evaluate(self, name: Str, arguments: [Int]) -> Int? {
    try (try @results.get(name)).get(arguments)
  }

  fn evaluate_condition(self, name: Str, arguments: [Int]) -> Bool? {
    try (try @answers.get(name)).get(arguments)
  }

  fn is_same(self, a: Int, b: Int) -> Bool { @same.has((a, b)) }
  fn fingerprint(self, value: Int) -> u64 { @fingerprints.get(value) else 0 }

  fn simpler_values(self, type_name: Str, value: Int) -> List<Int> {
    @simpler.get(type_name)?.get(value) else []
  }
}

pub fn discover(lab: Lab<Tabulated>, options: Options) -> Discovery {
  claim Tabulated.simpler_values never called

  lab.discover(options)
}

// Whatever a search finds, the same lab accepts and passes.
pub fn replays_its_laws(lab: Lab<Tabulated>, options: Options) -> Bool {
  claim succeeds and result

  for law in lab.discover(options).laws {
    if lab.replay(law) is not :passed { return false }
  }

  true
}

pub fn replay(lab: Lab<Tabulated>, law: Law) -> Verdict<Int> {
  claim simplifying.try_change.calls.size <= 1000
  claim if succeeds and result is :passed { Tabulated.simpler_values never called }

  lab.replay(law)
}

pub fn replay_all(lab: Lab<Tabulated>, text: Str) -> List<Counterexample<Int>> {
  claim if succeeds { simplifying.try_change.calls.size <= 1000 * result.size }

  lab.replay_all(text)
}

pub fn new_lab(
  signature: Signature,
  subject: Tabulated,
  values: [Int],
  count: TrialCount,
) -> Lab<Tabulated> {
  var left = copy values
  Lab(signature, subject, _ => left.pop() else 0, count)
}
