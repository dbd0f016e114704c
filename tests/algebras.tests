// Checks the package's rules on small algebras whose functions are random tables. Nothing here uses
// the package's own way of evaluating, matching or enumerating.

import laws { Condition, Expression, Function, Lab, Law, Options, Signature, Subject, Type }
import random
import ./labs { lab_with_trials }

// A value of the type named `sort`.
data Element { sort: Text, number: Int }

// Each function's results, by its arguments. It fails for those that are missing.
data Algebra {
  tables: Map<Text, Map<List<Int>, Int>>,
  simpler: Map<Element, List<Element>> = Map(),
}

type Assignment = Map<Text, Element>

const types: List<Type> = [
  Type { name: "A", variables: ["x", "y"] },
  Type { name: "B", variables: ["p", "q"] },
]

const functions: List<Function> = [
  Function { name: "c", returns: "A" },
  Function { name: "f", takes: ["A"], returns: "A" },
  Function { name: "g", takes: ["A"], returns: "B" },
  Function { name: "+", takes: ["A", "A"], returns: "A" },
  Function { name: "h", takes: ["B", "A"], returns: "A" },
]

const conditions: List<Condition> = [
  Condition { name: "even", takes: ["A"] },
  Condition { name: "<", takes: ["A", "A"] },
  Condition { name: "owns", takes: ["B", "A"] },
]

Algebra is Subject {
  fn evaluate(self, name: Str, arguments: [Element]) -> Element? {
    function = functions.first_where(each => each.name == name) else panic("there's no {name}")
    if arguments.map(each => each.sort) != function.takes { panic("{name} was given a wrong type") }
    number = try @tables[name].get(arguments.map(each => each.number))
    Element { sort: function.returns, number }
  }

  // A condition's table has 1 for yes.
  fn evaluate_condition(self, name: Str, arguments: [Element]) -> Bool? {
    condition = conditions.first_where(each => each.name == name) else panic("there's no {name}")
    if arguments.map(each => each.sort) != condition.takes {
      panic("{name} was given a wrong type")
    }

    answer = try @tables[name].get(arguments.map(each => each.number))
    answer == 1
  }

  fn is_same(self, a: Element, b: Element) -> Bool {
    if a.sort != b.sort { panic("values of different types were compared") }
    a.number == b.number
  }

  fn simpler_values(self, type_name: Str, value: Element) -> List<Element> {
    if value.sort != type_name { panic("a value was simplified as another type") }
    @simpler.get(value) else []
  }
}

// Every list that has one number below each of these limits.
fn tuples(limits: [Int]) -> List<List<Int>> {
  [first, ..] = limits else return [[]]
  tuples(limits[1..]).flat_map(rest => List.filled_by(first, n => [n] + rest))
}

fn random_algebra(sizes: Map<Text, Int>, failure_rate: F64, edit rng: random.Rng) -> Algebra {
  var tables = Map<Text, Map<List<Int>, Int>>()
  for function in functions {
    edit results = tables.get_or_insert(function.name, Map())
    for arguments in tuples(function.takes.map(sort => sizes[sort])) {
      if not rng.chance(failure_rate) { results[arguments] = rng.below(sizes[function.returns]) }
    }
  }

  Algebra { tables }
}

fn sizes_of(a: Int, b: Int) -> Map<Text, Int> { Map.of_pairs([(Text("A"), a), (Text("B"), b)]) }

fn assignment(numbers: [Int]) -> Assignment {
  var values = Assignment()
  for described in types {
    for name in described.variables {
      values[name] = Element { sort: described.name, number: numbers[values.size] }
    }
  }

  values
}

fn every_assignment(sizes: Map<Text, Int>) -> List<Assignment> {
  tuples([sizes["A"], sizes["A"], sizes["B"], sizes["B"]]).map(numbers => assignment(numbers))
}

// A lab whose trials are exactly these.
fn algebra_lab(
  algebra: Algebra,
  trials: [Assignment],
  described: [Condition] = [],
) -> Lab<Algebra> {
  signature = Signature(types, functions, described) catch e { panic("{e}") }
  lab_with_trials(signature, algebra, trials.map(trial => trial.values()))
}

fn value_of(expression: Expression, algebra: Algebra, values: Assignment) -> Element? {
  match expression {
    :variable(name) => values[name]
    :call(name, arguments) => {
      results = arguments.filter_map(argument => value_of(argument, algebra, values))
      if results.size == arguments.size { algebra.evaluate(name, results) } else { none }
    }
  }
}

fn agrees(law: Law, algebra: Algebra, values: Assignment) -> Bool {
  left = value_of(law.left, algebra, values)
  left == value_of(law.right, algebra, values) and (law.may_fail or left is not none)
}

// Lists what each use of a variable has to stand for. Returns none if the functions don't line up.
fn demands(pattern: Expression, target: Expression) -> List<(Text, Expression)>? {
  match (pattern, target) {
    (:variable(name), _) => [(name, target)]
    (:call(name, patterns), :call(other, targets)) if name == other => {
      var all = List<(Text, Expression)>()
      for at, part in patterns { all.append(try demands(part, targets[at])) }
      all
    }
    else => none
  }
}

fn is_special_case(law: Law, general: Law) -> Bool {
  pattern = Expression.call(general.type_name, [general.left, general.right])
  [(law.left, law.right), (law.right, law.left)].any(((a, b)) => {
    needs = demands(pattern, :call(law.type_name, [a, b])) else return false
    needs.all(one => needs.all(other => one.0 != other.0 or one.1 == other.1))
  })
}

type Few = Int where 1 <= it <= 3

// A search of a random algebra, on random trials.
data Case { seed: u32, a: Few, b: Few, is_partial: Bool, trials: Few, is_pruned: Bool, budget: u8? }

fn Case.setting(self) -> (Algebra, List<Assignment>) {
  var rng = random.new(@seed)
  algebra = random_algebra(sizes_of(@a, @b), if @is_partial { 0.2 } else { 0.0 }, edit rng)
  (algebra, rng.sample(every_assignment(sizes_of(@a, @b)), @trials.pow(3)))
}

fn Case.options(self) -> Options {
  budget = if @budget is some(n) { Int(n) } else { 100_000 }
  Options { max_size: 5, budget, min_successes: 2, pruning_effort: if @is_pruned { 10 } else { 0 } }
}

test "every law passes every trial, and none is a special case of an earlier one" (case: Case) {
  (algebra, trials) = case.setting()
  found = algebra_lab(algebra, trials).discover(case.options()).laws
  for at, law in found {
    expect trials.all(values => agrees(law, algebra, values))
    expect trials.count(values => value_of(law.left, algebra, values) is not none)
      >= min(2, trials.size)

    expect not found[..at].any(earlier => is_special_case(law, earlier))
  }

  sizes = found.map(law => max(law.left.symbol_count(), law.right.symbol_count()))
  expect sizes.is_sorted() and sizes.all(size => size <= 5)
}

test "a search repeats exactly, and its text replays as the same laws" (case: Case) {
  (algebra, trials) = case.setting()
  found = algebra_lab(algebra, trials).discover(case.options())
  lab = algebra_lab(algebra, trials)
  expect lab.discover(case.options()) == found
  expect found.laws.map(law => lab.parse("{law}")) == found.laws
  expect lab.replay_all("{found}") == []
}

test "a budget is kept to, and changes nothing in the sizes that were finished" (case: Case) {
  (algebra, trials) = case.setting()
  lab = algebra_lab(algebra, trials)
  full = lab.discover(Options { ..case.options(), budget: 100_000 })
  limited = lab.discover(case.options())
  expect full.ending == :complete
  expect limited.expressions_tried == min(full.expressions_tried, case.options().budget)
  if limited.ending is :out_of_budget(size) {
    expect full.expressions_tried > case.options().budget
    expect limited.laws.filter(law => law.left.symbol_count() < size)
      == full.laws.filter(law => law.left.symbol_count() < size)
  } else {
    expect limited == full
  }
}

test "max_laws only cuts the list short, and the ending says if it did" (case: Case) {
  (algebra, trials) = case.setting()
  lab = algebra_lab(algebra, trials)
  full = lab.discover(case.options())
  count = full.laws.size
  for max_laws in [0, count / 2, max(count - 1, 0), count] {
    limited = lab.discover(Options { ..case.options(), max_laws })
    if full.laws.get(max_laws) is some(next) {
      expect limited.laws == full.laws[..max_laws]
      expect limited.ending == :too_many_laws(next.left.symbol_count())
    } else {
      expect limited == full
    }
  }
}

test "a replay against other code passes or shows values that break the law" (case: Case) {
  (algebra, trials) = case.setting()
  (changed, _) = Case { ..case, seed: case.seed +% 1 }.setting()
  lab = algebra_lab(changed, trials)
  for law in algebra_lab(algebra, trials).discover(case.options()).laws {
    never_succeeds = trials.all(values => value_of(law.left, changed, values) is none)
    holds = trials.all(values => agrees(law, changed, values)) and not never_succeeds
    :broken(shown) = lab.replay(law) else {
      expect holds
      continue
    }

    expect not holds and (never_succeeds or not agrees(law, changed, shown.values))
    first = trials.first_where(values => not agrees(law, changed, values)) else trials[0]
    expect shown.values.all((name, value) => value == first[name])
    expect shown.left == value_of(law.left, changed, shown.values)
    expect shown.right == value_of(law.right, changed, shown.values)
  }
}

test "a counterexample's text blames its values just when they break the law" (case: Case) {
  (algebra, trials) = case.setting()
  var rng = random.new(case.seed)
  changed = random_algebra(sizes_of(case.a, case.b), 0.5, edit rng)
  found = algebra_lab(algebra, trials).discover(case.options())
  for shown in algebra_lab(changed, trials).replay_all("{found}") {
    expect "{shown}".contains("on every trial") == agrees(shown.law, changed, shown.values)
  }
}

test "replay_all shows just what replay does, whatever is between the laws" (case: Case) {
  (algebra, trials) = case.setting()
  (changed, _) = Case { ..case, seed: case.seed +% 1 }.setting()
  lab = algebra_lab(changed, trials)
  found = algebra_lab(algebra, trials).discover(case.options()).laws
  broken = found.filter_map(law => if lab.replay(law) is :broken(shown) { shown } else { none })
  expect broken.all(shown => shown.values.keys() == shown.law.variables())
  for separator in ["\n", "\r\n", " \n\n\t# x = y\n#\n  "] {
    expect lab.replay_all(found.map(law => "{law}").join(separator)) == broken
  }
}

// Every expression of a type that has exactly this many symbols.
fn every_expression(sort: Str, size: Int) -> List<Expression> {
  var all = List<Expression>()
  for described in types {
    if described.name == sort and size == 1 {
      all.append(described.variables.map(Expression.variable))
    }
  }

  for function in functions.filter(each => each.returns == sort) {
    match function.takes {
      [] => if size == 1 { all.push(:call(function.name, [])) }
      [only] => if size > 1 {
        for inner in every_expression(only, size - 1) { all.push(:call(function.name, [inner])) }
      }
      else => for part in 1..size - 1 {
        for a in every_expression(function.takes[0], part) {
          for b in every_expression(function.takes[1], size - 1 - part) {
            all.push(:call(function.name, [a, b]))
          }
        }
      }
    }
  }

  all
}

// Gives each type's first name to the first of its variables that's met, and so on.
fn in_order(expression: Expression, edit met: List<Text>) -> Expression {
  match expression {
    :variable(name) => {
      _ = met.push_unique(name)
      names = types.first_where(each => each.variables.has(name))?.variables else panic("no {name}")
      :variable(names[met.filter(other => names.has(other)).find(name) else panic("it was met")])
    }
    :call(name, arguments) => :call(name, arguments.map(argument => in_order(argument, edit met)))
  }
}

// A search with no pruning, which runs each expression on every trial. Returns each equation that
// holds, and how many expressions it tried.
fn plain_search(algebra: Algebra, trials: [Assignment], options: Options) -> (List<Law>, Int) {
  needed = min(options.min_successes, trials.size)
  var firsts = Map<List<Element?>, Expression>(), equations = List<Law>(), tried = 0
  for size in 1..=options.max_size {
    for type_name in ["A", "B"] {
      for expression in every_expression(type_name, size) {
        if expression is :call(_, parts) and not Set.of(firsts.values()).has_all(Set.of(parts)) {
          continue
        }

        tried += 1
        behaviour = trials.map(values => value_of(expression, algebra, values))
        if behaviour.count(outcome => outcome is not none) < needed { continue }
        first = firsts.get_or_insert(behaviour, expression)
        if first == expression { continue }

        var met = List<Text>()
        left = in_order(expression, edit met)
        right = in_order(first, edit met)
        successes = trials.count(values => value_of(left, algebra, values) is not none)
        law = Law { type_name, left, right, may_fail: successes < trials.size }
        if successes >= needed and trials.all(values => agrees(law, algebra, values)) {
          equations.push(law)
        }
      }
    }
  }

  (equations, tried)
}

test "with no pruning effort, a plain search finds the same laws and their instances" (case: Case) {
  (algebra, trials) = case.setting()
  options = Options { ..case.options(), budget: 100_000, pruning_effort: 0 }
  found = algebra_lab(algebra, trials).discover(options)
  (equations, tried) = plain_search(algebra, trials, options)
  expect found.expressions_tried == tried
  for law in found.laws { expect equations.has(law) }
  for equation in equations { expect found.laws.any(law => is_special_case(equation, law)) }
}

// This is what makes the laws worth keeping, and it would fail if pruning dropped too much.
test "the laws catch every change that an unpruned equation would" {
  set_time_limit(120s)
  var rng = random.new(each(0..40))
  sizes = sizes_of(2, 2)
  trials = every_assignment(sizes)
  algebra = random_algebra(sizes, 0.0, edit rng)
  kept = "{algebra_lab(algebra, trials).discover(Options { max_size: 5 })}"
  groups = [1, 2, 3, 4, 5]
    .flat_map(size => every_expression("A", size) + every_expression("B", size))
    .group_by(expression => trials.map(values => value_of(expression, algebra, values)))

  // Each change replaces one function with a random one.
  for _ in 0..20 {
    name = functions[rng.below(functions.size)].name
    var changed = copy algebra
    changed.tables[name] = random_algebra(sizes, 0.0, edit rng).tables[name]
    is_unbroken = groups.all((_, alike) => trials.all(values => {
      first = value_of(alike[0], changed, values)
      alike.all(other => value_of(other, changed, values) == first)
    }))

    expect algebra_lab(changed, trials).replay_all(kept).is_empty() == is_unbroken
  }
}

// These are about laws with conditions.

// Adds random conditions to the case's algebra. If `is_exhaustive`, the trials have every
// combination.
fn Case.conditional_setting(self, is_exhaustive: Bool = false) -> (Algebra, List<Assignment>) {
  sizes = sizes_of(@a + 1, @b)
  var rng = random.new(@seed)
  var algebra = random_algebra(sizes, if @is_partial { 0.2 } else { 0.0 }, edit rng)
  for condition in conditions {
    edit answers = algebra.tables.get_or_insert(condition.name, Map())
    for arguments in tuples(condition.takes.map(sort => sizes[sort])) {
      if not (@is_partial and rng.chance(0.2)) { answers[arguments] = rng.below(2) }
    }
  }

  all = every_assignment(sizes)
  (algebra, if is_exhaustive { all } else { rng.sample(all, 8 * @trials) })
}

fn Case.conditional_options(self) -> Options {
  Options {
    max_size: 4,
    max_condition_size: 3 + Int(@seed % 2),
    max_laws: 100_000,
    min_successes: 2,
    pruning_effort: if @is_pruned { 1 } else { 0 },
  }
}

fn meets(condition: Expression?, algebra: Algebra, values: Assignment) -> Bool {
  some(:call(name, arguments)) = condition else return true
  results = arguments.filter_map(argument => value_of(argument, algebra, values))
  results.size == arguments.size and algebra.evaluate_condition(name, results) == true
}

fn variables_in(expression: Expression) -> List<Text> {
  match expression {
    :variable(name) => [name]
    :call(_, arguments) => arguments.flat_map(variables_in)
  }
}

// Says whether a law with a condition is one that a search may give, if no other law is in its way.
fn is_eligible(law: Law, algebra: Algebra, trials: [Assignment]) -> Bool {
  condition = law.condition else return false
  met = trials.filter(values => meets(condition, algebra, values))
  in_sides = variables_in(law.left) + variables_in(law.right)
  not law.may_fail
    and variables_in(condition).all(name => in_sides.has(name))
    and met.size >= 2
    and met.all(values => agrees(law, algebra, values))
    and not trials.all(values => agrees(Law { ..law, may_fail: true }, algebra, values))
}

// Says whether every trial that meets the first condition meets the second.
fn is_within(a: Expression?, b: Expression?, algebra: Algebra, trials: [Assignment]) -> Bool {
  trials.all(values => not meets(a, algebra, values) or meets(b, algebra, values))
}

// Like `is_special_case`, but the replacement also has to give the condition, if `general` has one.
fn is_conditional_case(law: Law, general: Law) -> Bool {
  pattern = general.condition else return is_special_case(law, general)
  target = law.condition else return false
  is_special_case(
    Law { ..law, left: :call("if", [law.left, target]), right: :call("if", [law.right, target]) },
    Law {
      ..general,
      left: :call("if", [general.left, pattern]),
      right: :call("if", [general.right, pattern]),
    },
  )
}

fn replaced(expression: Expression, needs: [(Text, Expression)]) -> Expression {
  match expression {
    :variable(name) => needs.first_where(need => need.0 == name)?.1 else expression
    :call(name, arguments) => :call(name, arguments.map(argument => replaced(argument, needs)))
  }
}

// Lists what the general law's condition becomes, for each replacement that gives the law's sides.
// Between a law and itself, those are the swaps of variables that leave its equation the same.
fn conditions_given(law: Law, general: Law) -> List<Expression?> {
  pattern = Expression.call(general.type_name, [general.left, general.right])
  [(law.left, law.right), (law.right, law.left)]
    .filter_map(((a, b)) => demands(pattern, :call(law.type_name, [a, b])))
    .filter(needs => needs.all(one => needs.all(other => one.0 != other.0 or one.1 == other.1)))
    .map(needs => general.condition.map(call => replaced(call, needs)))
}

// Says whether the general law gives this one's equation, under a condition that's at least as
// wide.
fn is_covered(law: Law, general: Law, algebra: Algebra, trials: [Assignment]) -> Bool {
  conditions_given(law, general)
    .any(wide => conditions_given(law, law).any(own => is_within(own, wide, algebra, trials)))
}

// If the sides differ in just one argument, returns the law that equates those, and so on inwards.
fn inner_laws(law: Law) -> List<Law> {
  (:call(name, lefts), :call(other, rights)) = (law.left, law.right) else return []
  if name != other { return [] }
  [at] = List.filled_by(lefts.size, n => n).filter(n => lefts[n] != rights[n]) else return []
  function = functions.first_where(each => each.name == name) else panic("there's no {name}")
  inner = Law { ..law, type_name: function.takes[at], left: lefts[at], right: rights[at] }
  [inner] + inner_laws(inner)
}

test "each law with a condition needs it, has the evidence, and adds to the others" (case: Case) {
  set_time_limit(120s)
  (algebra, trials) = case.conditional_setting()
  found = algebra_lab(algebra, trials, conditions).discover(case.conditional_options())
  expect found.ending == :complete
  expect found.laws.filter(law => law.condition is none)
    == algebra_lab(algebra, trials).discover(case.conditional_options()).laws

  expect found.laws.map(law => (law.left.symbol_count(), law.condition is not none)).is_sorted()
  for at, law in found.laws {
    condition = law.condition else continue
    expect is_eligible(law, algebra, trials)
    expect law.right.symbol_count() <= law.left.symbol_count() <= 4
    expect condition.symbol_count() <= case.conditional_options().max_condition_size
    for earlier in found.laws[..at] {
      expect not is_conditional_case(law, earlier)
      expect not (case.is_pruned
        and inner_laws(law).any(inner => is_conditional_case(inner, earlier)))

      // An equation is always written one way, and neither of its conditions includes the other,
      // however their variables are swapped.
      if is_special_case(law, earlier) and is_special_case(earlier, law) {
        expect law.left == earlier.left and law.right == earlier.right
        expect not is_covered(law, earlier, algebra, trials)
        expect not is_covered(earlier, law, algebra, trials)
      }
    }
  }
}

// Every call of a condition on variables.
fn simple_conditions() -> List<Expression> {
  conditions.flat_map(condition => {
    names =
      condition.takes.map(sort => every_expression(sort, 1).filter(each => each is :variable(_)))
    tuples(names.map(each => each.size)).map(picks => {
      Expression.call(condition.name, List.filled_by(picks.size, at => names[at][picks[at]]))
    })
  })
}

// The equations of a search with no pruning, on the trials that meet the condition.
fn plain_search_under(condition: Expression, algebra: Algebra, trials: [Assignment]) -> List<Law> {
  met = trials.filter(values => meets(condition, algebra, values))
  var firsts = Map<List<Element?>, Expression>(), equations = List<Law>()
  for size in 1..=3 {
    for type_name in ["A", "B"] {
      for left in every_expression(type_name, size) {
        if left is :call(_, parts) and not Set.of(firsts.values()).has_all(Set.of(parts)) {
          continue
        }

        right = firsts.get_or_insert(met.map(values => value_of(left, algebra, values)), left)
        equations.push(Law { type_name, left, right, condition })
      }
    }
  }

  equations.filter(law => law.left != law.right and is_eligible(law, algebra, trials))
}

fn shape(condition: Expression) -> Expression {
  var met = List<Text>()
  in_order(condition, edit met)
}

test "with no pruning effort, a plain search's equations are found, under their widest conditions" (
  case: Case,
) {
  set_time_limit(120s)
  (algebra, trials) = case.conditional_setting(is_exhaustive: true)
  options = Options { ..case.conditional_options(), max_size: 3, pruning_effort: 0 }
  found = algebra_lab(algebra, trials, conditions).discover(options).laws

  // One naming of a condition's variables is enough.
  for _, namings in simple_conditions().group_by(shape) {
    expect namings.any(condition => plain_search_under(condition, algebra, trials)
      .all(equation => { found.any(law => is_special_case(equation, law)) }))
  }

  for law in found.filter(law => law.condition is not none) {
    for other in simple_conditions() {
      if is_within(law.condition, other, algebra, trials)
          and is_eligible(Law { ..law, condition: other }, algebra, trials) {
        expect is_within(other, law.condition, algebra, trials)
      }
    }
  }
}

// Searches with all the conditions in a random order, and then with one, two and three of them.
// Returns the laws that only the later searches account for.
fn Case.lost_laws(self, algebra: Algebra, trials: [Assignment]) -> List<Text> {
  options = Options { ..@conditional_options(), max_size: 3, pruning_effort: 0 }
  var rng = random.new(@seed)
  more = algebra_lab(algebra, trials, rng.sample(conditions, 3)).discover(options)
  if more.ending != :complete { panic("it ended as {more.ending}") }
  [1, 2, 3]
    .flat_map(
      count => algebra_lab(algebra, trials, rng.sample(conditions, count)).discover(options).laws
    )
    .filter(law => not more.laws.any(general => is_covered(law, general, algebra, trials)))
    .map(law => "{law}")
}

// With few trials, different conditions are often met on the same ones, or on equally many.
test "no law is lost by describing more conditions, or the same ones in another order" (
  case: Case,
) {
  set_time_limit(120s)
  (algebra, trials) = case.conditional_setting()
  expect case.lost_laws(algebra, trials) == []
}

test "a law isn't lost to a condition that's met more often, but not on all of its trials" {
  case = Case { seed: 17, a: 3, b: 2, is_partial: false, trials: 1, is_pruned: false, budget: none }
  (algebra, trials) = case.conditional_setting()
  expect case.lost_laws(algebra, trials) == []
}

// Makes `x + y = y + x` true of most values, so that it's found under many conditions.
fn nearly_commutative(take algebra: Algebra, case: Case) -> Algebra {
  var rng = random.new(case.seed), tables = algebra.tables
  for arguments, number in algebra.tables["+"] {
    if arguments[0] < arguments[1] and rng.chance(0.7) {
      tables["+"][arguments.reversed()] = number
    }
  }

  Algebra { ..algebra, tables }
}

test "an equation whose variables can be swapped is only given under its widest conditions" (
  case: Case,
) {
  set_time_limit(120s)
  (plain, trials) = case.conditional_setting()
  algebra = nearly_commutative(plain, case)
  options = Options { ..case.conditional_options(), max_size: 3 }
  found = algebra_lab(algebra, trials, conditions).discover(options).laws
  for _, laws in found.group_by(law => (law.left, law.right)) {
    repeats = laws.filter(
      law => laws.any(other => other != law and is_covered(law, other, algebra, trials))
    )
    expect repeats.map(law => "{law}") == []
  }

  // If a narrower condition had stayed, a search with just the wider one would show it.
  expect case.lost_laws(algebra, trials) == []
}

test "a search with conditions repeats, reads back, and keeps to its limits" (case: Case) {
  set_time_limit(120s)
  (algebra, trials) = case.conditional_setting()
  lab = algebra_lab(algebra, trials, conditions)
  options = Options { ..case.conditional_options(), max_size: 3 }
  full = lab.discover(options)
  expect full.laws.map(law => lab.parse("{law}")) == full.laws and lab.replay_all("{full}") == []
  expect lab.discover(Options { ..options, budget: full.expressions_tried }) == full

  budget = (full.expressions_tried - 1) * Int(case.budget else 255) / 255
  limited = lab.discover(Options { ..options, budget })
  :out_of_budget(size) = limited.ending else panic("it ended as {limited.ending}")
  expect limited.expressions_tried == budget
  expect limited.laws.filter(law => law.left.symbol_count() < size)
    == full.laws.filter(law => law.left.symbol_count() < size)
  expect limited.laws.all(law => law.condition is none or is_eligible(law, algebra, trials))

  max_laws = full.laws.size / 2
  next = full.laws.get(max_laws) else return
  fewer = lab.discover(Options { ..options, max_laws })
  expect fewer.laws == full.laws[..max_laws]
    and fewer.ending == :too_many_laws(next.left.symbol_count())
}

test "a replay passes just if some trial meets the condition, and none of those breaks the law" (
  case: Case,
) {
  set_time_limit(120s)
  (algebra, trials) = case.conditional_setting()
  (changed, _) = Case { ..case, seed: case.seed +% 1 }.conditional_setting()
  lab = algebra_lab(changed, trials, conditions)
  options = Options { ..case.conditional_options(), max_size: 3 }
  for law in algebra_lab(algebra, trials, conditions).discover(options).laws {
    if law.condition is none { continue }
    met = trials.filter(values => meets(law.condition, changed, values))
    first = met.first_where(values => not agrees(law, changed, values))
    :broken(shown) = lab.replay(law) else {
      expect not met.is_empty() and first is none
      continue
    }

    expect shown.is_condition_unmet == met.is_empty()
    if first is some(values) {
      expect shown.values == Map.of(law.variables(), name => (name, values[name]))
    } else {
      expect met.is_empty() and shown.values.is_empty()
    }
  }
}

// The rest are about simplifying.

// Gives each value up to two simpler ones. Unless they may go round in circles, they're smaller.
fn with_simpler_values(take algebra: Algebra, case: Case, has_circles: Bool) -> Algebra {
  var rng = random.new(case.seed), simpler = Map<Element, List<Element>>()
  for sort, size in sizes_of(case.a + 1, case.b) {
    for number in 0..size {
      choices =
        List.filled_by(if has_circles { size } else { number }, n => Element { sort, number: n })
      simpler[Element { sort, number }] = rng.sample(choices, rng.below(3))
    }
  }

  Algebra { ..algebra, simpler }
}

fn is_broken_on(law: Law, algebra: Algebra, values: Assignment) -> Bool {
  meets(law.condition, algebra, values) and not agrees(law, algebra, values)
}

fn failing_sides(law: Law, algebra: Algebra, values: Assignment) -> List<Bool> {
  [law.left, law.right].map(side => value_of(side, algebra, values) is none)
}

// Lists every change that could be made, and keeps the first that breaks the law with the same
// sides failing, if it's in reach.
fn plainly_simplified(law: Law, algebra: Algebra, start: Assignment) -> Assignment {
  var values = start, left = 1000
  loop {
    changes = law.variables().flat_map(name => algebra.simpler[values[name]].map(simpler => {
      Map.of(law.variables(), other => (other, if other == name { simpler } else { values[other] }))
    }))

    at = changes.first_items(left).find_where(change => {
      is_broken_on(law, algebra, change)
        and failing_sides(law, algebra, change) == failing_sides(law, algebra, start)
    }) else return values

    values = changes[at]
    left -= at + 1
  }
}

test "a replay simplifies as a plain version does, and breaks the same laws" (
  case: Case,
  has_circles: Bool,
) {
  set_time_limit(120s)
  (algebra, trials) = case.conditional_setting()
  (changed, _) = Case { ..case, seed: case.seed +% 1 }.conditional_setting()
  simplifying = with_simpler_values(changed, case, has_circles)
  options = Options { ..case.conditional_options(), max_size: 3 }
  var rng = random.new(case.seed)
  kept = rng.sample(algebra_lab(algebra, trials, conditions).discover(options).laws, 6)
  text = kept.map(law => "{law}").join("\n")

  firsts = algebra_lab(changed, trials, conditions).replay_all(text)
  simplest = algebra_lab(simplifying, trials, conditions).replay_all(text)
  expect simplest.map(shown => shown.law) == firsts.map(first => first.law)
  for at, shown in simplest {
    law = shown.law
    if not trials.any(values => is_broken_on(law, changed, values)) {
      expect shown == firsts[at]
      continue
    }

    expect shown.values == plainly_simplified(law, simplifying, firsts[at].values)
    expect shown.values.keys() == law.variables() and is_broken_on(law, changed, shown.values)
    expect shown.left == value_of(law.left, changed, shown.values)
    expect shown.right == value_of(law.right, changed, shown.values)
  }
}

test "simpler values change nothing in a search" (case: Case) {
  set_time_limit(120s)
  (algebra, trials) = case.conditional_setting()
  options = Options { ..case.conditional_options(), max_size: 3 }
  expect algebra_lab(with_simpler_values(algebra, case, true), trials, conditions).discover(options)
    == algebra_lab(algebra, trials, conditions).discover(options)
}
