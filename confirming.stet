// Runs a proposal on the trials, as the last step before it becomes a law.

import ./expressions { Law }
import ./judging { judge }
import ./options { Options }
import ./subjects { Subject }
import ./trials { Trials }

// A proposal has to be tried again, because renaming gave its variables other values. Returns none
// if it doesn't pass now, since it then only held before by chance.
internal fn confirmed<S: Subject>(proposal: Law, trials: Trials<S>, options: Options) -> Law? {
  claim if result is some(law) {
    if proposal.condition is none {
      has_enough_successes(law, trials, options.min_successes)
    } else {
      law == proposal
    }
  }

  claim if is_supported(proposal, trials, options.min_successes) { result is not none }
  claim if result is some(law) {
    law.left == proposal.left
      and law.right == proposal.right
      and law.condition == proposal.condition
  }

  // Only a law with no condition may say `unless both fail`, so only its successes are counted. Any
  // other has to succeed on each trial that meets its call, and those were counted when it was
  // listed.
  var law = proposal
  if proposal.condition is none {
    successes = trials.successes(proposal.left)
    if successes < options.needed_successes(trials.values.size) { return none }
    law.may_fail = successes < trials.values.size
  }

  if judge(trials, law) is :passed { law } else { none }
}

// A law says `unless both fail` just if a trial fails, and it then has this many that don't.
internal spec fn has_enough_successes<S: Subject>(
  law: Law,
  trials: Trials<S>,
  min_successes: Int,
) -> Bool {
  successes = trials.success_count(law.left)
  if law.may_fail {
    min_successes <= successes < trials.values.size
  } else {
    successes == trials.values.size
  }
}

// The sides agree on every trial, and succeed on them all or on at least this many. A proposal with
// a condition just has to hold, since its trials were counted before it was made.
spec fn is_supported<S: Subject>(proposal: Law, trials: Trials<S>, min_successes: Int) -> Bool {
  if proposal.condition is not none { return trials.holds(proposal) }
  successes = trials.success_count(proposal.left)
  trials.holds(Law { ..proposal, may_fail: true })
    and (successes == trials.values.size or successes >= min_successes)
}
