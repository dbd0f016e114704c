// Checks replays of one random algebra's laws against another.

import random
import ./cases {
  Case, ConditionalCase, algebra_lab, conditions, random_algebra, with_simpler_values,
}
import ./plain { agrees, is_broken_on, meets, plainly_simplified, value_of }

test "a replay against other code passes or shows values that break the law" (
  case: Case,
  budget: u8?,
) {
  (algebra, trials) = case.setting()
  changed = case.changed_algebra()
  lab = algebra_lab(changed, trials)
  for law in algebra_lab(algebra, trials).discover(case.options(budget)).laws {
    never_succeeds = trials.all(values => value_of(law.left, changed, values) is none)
    holds = trials.all(values => agrees(law, changed, values)) and not never_succeeds
    :broken(shown) = lab.replay(law) else {
      expect holds
      continue
    }

    expect not holds and (never_succeeds or not agrees(law, changed, shown.values))
    first = trials.first_where(values => not agrees(law, changed, values)) else trials[0]
    expect shown.values.all((name, value) => value == first[name])
    expect shown.left == value_of(law.left, changed, shown.values)
    expect shown.right == value_of(law.right, changed, shown.values)
  }
}

test "a counterexample's text blames its values just when they break the law" (
  case: Case,
  budget: u8?,
) {
  (algebra, trials) = case.setting()
  var rng = random.new(case.seed)
  changed = random_algebra(case.sizes(), 0.5, edit rng)
  found = algebra_lab(algebra, trials).discover(case.options(budget))
  for shown in algebra_lab(changed, trials).replay_all("{found}") {
    expect "{shown}".contains("on every trial") == agrees(shown.law, changed, shown.values)
  }
}

test "replay_all shows just what replay does, whatever is between the laws" (
  case: Case,
  budget: u8?,
) {
  (algebra, trials) = case.setting()
  changed = case.changed_algebra()
  lab = algebra_lab(changed, trials)
  found = algebra_lab(algebra, trials).discover(case.options(budget)).laws
  broken = found.filter_map(law => if lab.replay(law) is :broken(shown) { shown } else { none })
  expect broken.all(shown => shown.values.keys() == shown.law.variables())
  for separator in ["\n", "\r\n", " \n\n\t# x = y\n#\n  "] {
    expect lab.replay_all(found.map(law => "{law}").join(separator)) == broken
  }
}

test "a replay passes just if some trial meets the condition, and none of those breaks the law" (
  case: ConditionalCase,
) {
  set_time_limit(120s)
  (algebra, trials) = case.setting()
  changed = case.changed_algebra()
  lab = algebra_lab(changed, trials, conditions)
  options = case.conditional_options()
  for law in algebra_lab(algebra, trials, conditions).discover(options).laws {
    if law.condition is none { continue }
    met = trials.filter(values => meets(law.condition, changed, values))
    first = met.first_where(values => not agrees(law, changed, values))
    :broken(shown) = lab.replay(law) else {
      expect not met.is_empty() and first is none
      continue
    }

    expect shown.is_condition_unmet == met.is_empty()
    if first is some(values) {
      expect shown.values == Map.of(law.variables(), name => (name, values[name]))
    } else {
      expect met.is_empty() and shown.values.is_empty()
    }
  }
}

test "a replay simplifies as a plain version does, and breaks the same laws" (
  case: ConditionalCase,
  has_circles: Bool,
) {
  set_time_limit(120s)
  (algebra, trials) = case.setting()
  changed = case.changed_algebra()
  simplifying = with_simpler_values(changed, case, has_circles)
  options = case.conditional_options()
  var rng = random.new(case.seed)
  kept = rng.sample(algebra_lab(algebra, trials, conditions).discover(options).laws, 6)
  text = kept.map(law => "{law}").join("\n")

  firsts = algebra_lab(changed, trials, conditions).replay_all(text)
  simplest = algebra_lab(simplifying, trials, conditions).replay_all(text)
  expect simplest.map(shown => shown.law) == firsts.map(first => first.law)
  for at, shown in simplest {
    law = shown.law
    if not trials.any(values => is_broken_on(law, changed, values)) {
      expect shown == firsts[at]
      continue
    }

    expect shown.values == plainly_simplified(law, simplifying, firsts[at].values)
    expect shown.values.keys() == law.variables() and is_broken_on(law, changed, shown.values)
    expect shown.left == value_of(law.left, changed, shown.values)
    expect shown.right == value_of(law.right, changed, shown.values)
  }
}
