// Proposes laws with conditions, by repeating the search on the trials that meet each condition.

import ./budgets { Budget }
import ./conditions { Conditions }
import ./expressions { Expression, Law }
import ./groups { Groups }
import ./proposals { propose }
import ./pruning { Rules }
import ./renaming { renamed }
import ./search { Options }
import ./signatures { Signature }
import ./trials { Subject, Trials }

// A search on the trials that meet a condition.
internal type Subsearch<S: Subject> { condition: Expression, groups: Groups<S> }

internal fn start_subsearches<S: Subject>(
  signature: Signature,
  trials: Trials<S>,
  conditions: Conditions,
) -> List<Subsearch<S>> {
  conditions.distinct(signature, trials.values.size).map(((condition, trial_numbers)) => {
    Subsearch { condition, groups: Groups<S>.new(signature, trial_numbers) }
  })
}

// Takes each subsearch through one more size. Returns the equations that they propose, each under
// the widest condition that it can have.
internal fn propose_conditional<S: Subject>(
  edit subsearches: List<Subsearch<S>>,
  signature: Signature,
  trials: Trials<S>,
  conditions: Conditions,
  size: Int,
  rules: Rules,
  options: Options,
  edit budget: Budget,
) -> Set<Law> {
  var proposals = Set<Law>()
  for edit subsearch in subsearches {
    for narrow in propose(
      edit subsearch.groups,
      trials,
      subsearch.condition,
      size,
      rules,
      options,
      edit budget,
    ) {
      if conditions.widened(trials, oriented(signature, narrow)) is some(wide) {
        proposals.add(wide)
      }
    }
  }

  proposals
}

// Sides of one size may be found either way round. This always picks the same way, or an equation
// could be given under a narrow condition one way, and under a wider one the other.
fn oriented(signature: Signature, law: Law) -> Law {
  if law.left.symbol_count() > law.right.symbol_count() { return law }
  turned = renamed(signature, Law { ..law, left: law.right, right: law.left })
  if rank(turned) < rank(law) { turned } else { law }
}

fn rank(law: Law) -> (Int, Text) { (law.left.depth(), "{law.left} = {law.right}") }
