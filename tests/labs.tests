// Builds a lab from given trials, and puts what a lab says in a form that's easy to compare.

import laws { Discovery, Lab, Signature, Subject }

// A lab whose trials are exactly these. Each has a value for every variable, in the signature's
// order.
pub fn lab_with_trials<S: Subject>(
  take signature: Signature,
  take subject: S,
  trials: [List<S.Value>],
) -> Lab<S> {
  values = trials.flat_map(trial => trial)
  var drawn = 0
  lab = Lab(signature, subject, _ => {
    drawn += 1
    values[drawn - 1]
  }, trials.size)

  if drawn != values.size {
    panic("the trials have more values than there are variables")
  }

  lab
}

pub fn law_texts(found: Discovery) -> List<Text> { found.laws.map(law => "{law}") }

// Replays a kept text, and returns what's said about each law that's broken.
pub fn complaints<Value: Shown + Copy + Owned, S: Subject of Value>(
  lab: Lab<S>,
  kept: Str,
) -> List<Text> {
  lab.replay_all(kept).map(shown => "{shown}")
}
