// Checks searches under conditions on random algebras.

import laws { Law, Options }
import random
import ./cases {
  Algebra, Assignment, Case, ConditionalCase, algebra_lab, conditions, every_assignment,
  nearly_commutative, with_simpler_values,
}
import ./plain {
  has_sides_from, inner_laws, is_covered, is_eligible, is_special_case, is_within, meets,
  plain_search, shape, simple_conditions,
}

test "each law with a condition needs it, has the evidence, and adds to the others" (
  case: ConditionalCase,
) {
  set_time_limit(120s)
  (algebra, trials) = case.setting()
  options = Options { ..case.conditional_options(), max_size: 4 }
  found = algebra_lab(algebra, trials, conditions).discover(options)
  expect found.ending == :complete
  expect found.laws.filter(law => law.condition is none)
    == algebra_lab(algebra, trials).discover(options).laws

  expect found.laws.map(law => (law.left.symbol_count(), law.condition is not none)).is_sorted()
  for at, law in found.laws {
    condition = law.condition else continue
    expect is_eligible(law, algebra, trials)
    expect law.right.symbol_count() <= law.left.symbol_count() <= 4
    expect condition.symbol_count() <= options.max_condition_size
    for earlier in found.laws[..at] {
      expect not is_special_case(law, earlier)
      expect not (case.is_pruned and inner_laws(law).any(inner => is_special_case(inner, earlier)))

      // An equation is always written one way, and neither of its conditions includes the other,
      // however their variables are swapped.
      if has_sides_from(law, earlier) and has_sides_from(earlier, law) {
        expect law.left == earlier.left and law.right == earlier.right
        expect not is_covered(law, earlier, algebra, trials)
        expect not is_covered(earlier, law, algebra, trials)
      }
    }
  }
}

test "with no pruning effort, a plain search's equations are found, under their widest conditions" (
  case: ConditionalCase,
) {
  set_time_limit(120s)
  (algebra, _) = case.setting()
  trials = every_assignment(case.sizes())
  options = Options { ..case.conditional_options(), pruning_effort: 0 }
  found = algebra_lab(algebra, trials, conditions).discover(options).laws

  // One naming of a condition's variables is enough.
  for _, namings in simple_conditions().group_by(shape) {
    expect namings.any(condition => {
      met = trials.filter(values => meets(condition, algebra, values))
      (equations, _) = plain_search(algebra, met, options.max_size, needed_successes: 0)
      equations
        .filter(equation => is_eligible(Law { ..equation, condition }, algebra, trials))
        .all(equation => found.any(law => has_sides_from(equation, law)))
    })
  }

  for law in found.filter(law => law.condition is not none) {
    for other in simple_conditions() {
      if is_within(law.condition, other, algebra, trials)
          and is_eligible(Law { ..law, condition: other }, algebra, trials) {
        expect is_within(other, law.condition, algebra, trials)
      }
    }
  }
}

// Searches with all the conditions in a random order, and then with one, two and three of them.
// Returns the laws that only the later searches account for.
fn lost_laws(case: Case, algebra: Algebra, trials: [Assignment]) -> List<Text> {
  options = Options { ..case.conditional_options(), pruning_effort: 0 }
  var rng = random.new(case.seed)
  more = algebra_lab(algebra, trials, rng.sample(conditions, 3)).discover(options)
  if more.ending != :complete { panic("it ended as {more.ending}") }
  [1, 2, 3]
    .flat_map(
      count => algebra_lab(algebra, trials, rng.sample(conditions, count)).discover(options).laws
    )
    .filter(law => not more.laws.any(general => is_covered(law, general, algebra, trials)))
    .map(law => "{law}")
}

// With few trials, different conditions are often met on the same ones, or on equally many.
test "no law is lost by describing more conditions, or the same ones in another order" (
  case: ConditionalCase,
) {
  set_time_limit(120s)
  (algebra, trials) = case.setting()
  expect lost_laws(case, algebra, trials) == []
}

test "a law isn't lost to a condition that's met more often, but not on all of its trials" {
  case = Case {
    seed: 17,
    a_size: 4,
    b_size: 2,
    is_partial: false,
    trial_count: 8,
    is_pruned: false,
  }

  (algebra, trials) = case.setting()
  expect lost_laws(case, algebra, trials) == []
}

test "an equation whose variables can be swapped is only given under its widest conditions" (
  case: ConditionalCase,
) {
  set_time_limit(120s)
  (plain, trials) = case.setting()
  algebra = nearly_commutative(plain, case)
  options = case.conditional_options()
  found = algebra_lab(algebra, trials, conditions).discover(options).laws
  for _, laws in found.group_by(law => (law.left, law.right)) {
    repeats = laws.filter(
      law => laws.any(other => other != law and is_covered(law, other, algebra, trials))
    )
    expect repeats.map(law => "{law}") == []
  }

  // If a narrower condition had stayed, a search with just the wider one would show it.
  expect lost_laws(case, algebra, trials) == []
}

test "a search with conditions repeats, reads back, and keeps to its limits" (
  case: ConditionalCase,
  share: u8?,
) {
  set_time_limit(120s)
  (algebra, trials) = case.setting()
  lab = algebra_lab(algebra, trials, conditions)
  options = case.conditional_options()
  full = lab.discover(options)
  expect full.laws.map(law => lab.parse("{law}")) == full.laws and lab.replay_all("{full}") == []
  expect lab.discover(Options { ..options, budget: full.expressions_tried }) == full

  // The budget is some share of what's needed, or else just one too few.
  budget = (full.expressions_tried - 1) * Int(share else 255) / 255
  limited = lab.discover(Options { ..options, budget })
  :out_of_budget(size) = limited.ending else panic("it ended as {limited.ending}")
  expect limited.expressions_tried == budget
  expect limited.laws.filter(law => law.left.symbol_count() < size)
    == full.laws.filter(law => law.left.symbol_count() < size)
  expect limited.laws.all(law => law.condition is none or is_eligible(law, algebra, trials))

  max_laws = full.laws.size / 2
  next = full.laws.get(max_laws) else return
  fewer = lab.discover(Options { ..options, max_laws })
  expect fewer.laws == full.laws[..max_laws]
    and fewer.ending == :too_many_laws(next.left.symbol_count())
}

test "simpler values change nothing in a search" (case: ConditionalCase) {
  set_time_limit(120s)
  (algebra, trials) = case.setting()
  options = case.conditional_options()
  expect algebra_lab(with_simpler_values(algebra, case, true), trials, conditions).discover(options)
    == algebra_lab(algebra, trials, conditions).discover(options)
}
