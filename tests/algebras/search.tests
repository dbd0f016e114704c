// Checks searches with no conditions on random algebras.

import laws { Options }
import random
import ./cases {
  Case, algebra_lab, every_assignment, functions, min_successes, random_algebra, sizes_of,
}
import ./plain { agrees, as_law, every_expression, is_special_case, plain_search, value_of }

test "every law passes every trial, and none is a special case of an earlier one" (
  case: Case,
  budget: u8?,
) {
  (algebra, trials) = case.setting()
  found = algebra_lab(algebra, trials).discover(case.options(budget)).laws
  for at, law in found {
    expect trials.all(values => agrees(law, algebra, values))
    expect trials.count(values => value_of(law.left, algebra, values) is not none)
      >= min(min_successes, trials.size)

    expect not found[..at].any(earlier => is_special_case(law, earlier))
  }

  sizes = found.map(law => max(law.left.symbol_count(), law.right.symbol_count()))
  expect sizes.is_sorted() and sizes.all(size => size <= 5)
}

test "a search repeats exactly, and its text replays as the same laws" (case: Case, budget: u8?) {
  (algebra, trials) = case.setting()
  found = algebra_lab(algebra, trials).discover(case.options(budget))
  lab = algebra_lab(algebra, trials)
  expect lab.discover(case.options(budget)) == found
  expect found.laws.map(law => lab.parse("{law}")) == found.laws
  expect lab.replay_all("{found}") == []
}

test "a budget is kept to, and changes nothing in the sizes that were finished" (
  case: Case,
  budget: u8?,
) {
  (algebra, trials) = case.setting()
  lab = algebra_lab(algebra, trials)
  full = lab.discover(case.options())
  limited = lab.discover(case.options(budget))
  expect full.ending == :complete
  expect limited.expressions_tried == min(full.expressions_tried, case.options(budget).budget)
  if limited.ending is :out_of_budget(size) {
    expect full.expressions_tried > case.options(budget).budget
    expect limited.laws.filter(law => law.left.symbol_count() < size)
      == full.laws.filter(law => law.left.symbol_count() < size)
  } else {
    expect limited == full
  }
}

test "max_laws only cuts the list short, and the ending says if it did" (case: Case, budget: u8?) {
  (algebra, trials) = case.setting()
  lab = algebra_lab(algebra, trials)
  full = lab.discover(case.options(budget))
  count = full.laws.size
  for max_laws in [0, count / 2, max(count - 1, 0), count] {
    limited = lab.discover(Options { ..case.options(budget), max_laws })
    if full.laws.get(max_laws) is some(next) {
      expect limited.laws == full.laws[..max_laws]
      expect limited.ending == :too_many_laws(next.left.symbol_count())
    } else {
      expect limited == full
    }
  }
}

test "with no pruning effort, a plain search finds the same laws and their instances" (case: Case) {
  (algebra, trials) = case.setting()
  options = Options { ..case.options(), pruning_effort: 0 }
  found = algebra_lab(algebra, trials).discover(options)
  needed = min(options.min_successes, trials.size)
  (equations, tried) = plain_search(algebra, trials, options.max_size, needed)
  unpruned = equations.filter_map(equation => as_law(equation, algebra, trials, needed))
  expect found.expressions_tried == tried
  for law in found.laws { expect unpruned.has(law) }
  for law in unpruned {
    expect found.laws.any(general => is_special_case(law, general))
  }
}

// This is what makes the laws worth keeping, and it would fail if pruning dropped too much.
test "the laws catch every change that an unpruned equation would" {
  set_time_limit(120s)
  var rng = random.new(each(0..40))
  sizes = sizes_of(2, 2)
  trials = every_assignment(sizes)
  algebra = random_algebra(sizes, 0.0, edit rng)
  kept = "{algebra_lab(algebra, trials).discover(Options { max_size: 5 })}"
  groups = [1, 2, 3, 4, 5]
    .flat_map(size => every_expression("A", size) + every_expression("B", size))
    .group_by(expression => trials.map(values => value_of(expression, algebra, values)))

  // Each change replaces one function with a random one.
  for _ in 0..20 {
    name = functions[rng.below(functions.size)].name
    var changed = copy algebra
    changed.tables[name] = random_algebra(sizes, 0.0, edit rng).tables[name]
    is_unbroken = groups.all((_, alike) => trials.all(values => {
      first = value_of(alike[0], changed, values)
      alike.all(other => value_of(other, changed, values) == first)
    }))

    expect algebra_lab(changed, trials).replay_all(kept).is_empty() == is_unbroken
  }
}
