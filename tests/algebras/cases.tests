// Small algebras whose functions and conditions are random tables, and the generated cases that the
// tests in this folder search and replay.

import laws { Condition, Function, Lab, Options, Signature, Subject, Type }
import random
import ../labs { lab_with_trials }

// A value of the type named `sort`.
pub data Element { sort: Text, number: Int }

// Each function's results, by its arguments. It fails for those that are missing.
pub data Algebra {
  tables: Map<Text, Map<List<Int>, Int>>,
  simpler: Map<Element, List<Element>> = Map(),
}

pub type Assignment = Map<Text, Element>

pub const types: List<Type> = [
  Type { name: "A", variables: ["x", "y"] },
  Type { name: "B", variables: ["p", "q"] },
]

pub const functions: List<Function> = [
  Function { name: "c", returns: "A" },
  Function { name: "f", takes: ["A"], returns: "A" },
  Function { name: "g", takes: ["A"], returns: "B" },
  Function { name: "+", takes: ["A", "A"], returns: "A" },
  Function { name: "h", takes: ["B", "A"], returns: "A" },
]

pub const conditions: List<Condition> = [
  Condition { name: "even", takes: ["A"] },
  Condition { name: "<", takes: ["A", "A"] },
  Condition { name: "owns", takes: ["B", "A"] },
]

pub Algebra is Subject {
  fn evaluate(self, name: Str, arguments: [Element]) -> Element? {
    function = functions.first_where(each => each.name == name) else panic("there's no {name}")
    if arguments.map(each => each.sort) != function.takes { panic("{name} was given a wrong type") }
    number = try @tables[name].get(arguments.map(each => each.number))
    Element { sort: function.returns, number }
  }

  // A condition's table has 1 for yes.
  fn evaluate_condition(self, name: Str, arguments: [Element]) -> Bool? {
    condition = conditions.first_where(each => each.name == name) else panic("there's no {name}")
    if arguments.map(each => each.sort) != condition.takes {
      panic("{name} was given a wrong type")
    }

    answer = try @tables[name].get(arguments.map(each => each.number))
    answer == 1
  }

  fn is_same(self, a: Element, b: Element) -> Bool {
    if a.sort != b.sort { panic("values of different types were compared") }
    a.number == b.number
  }

  fn simpler_values(self, type_name: Str, value: Element) -> List<Element> {
    if value.sort != type_name { panic("a value was simplified as another type") }
    @simpler.get(value) else []
  }
}

// Every list that has one number below each of these limits.
pub fn tuples(limits: [Int]) -> List<List<Int>> {
  [first, ..] = limits else return [[]]
  tuples(limits[1..]).flat_map(rest => List.filled_by(first, n => [n] + rest))
}

pub fn random_algebra(sizes: Map<Text, Int>, failure_rate: F64, edit rng: random.Rng) -> Algebra {
  var tables = Map<Text, Map<List<Int>, Int>>()
  for function in functions {
    edit results = tables.get_or_insert(function.name, Map())
    for arguments in tuples(function.takes.map(sort => sizes[sort])) {
      if not rng.chance(failure_rate) { results[arguments] = rng.below(sizes[function.returns]) }
    }
  }

  Algebra { tables }
}

pub fn sizes_of(a: Int, b: Int) -> Map<Text, Int> { Map.of_pairs([(Text("A"), a), (Text("B"), b)]) }

fn assignment(numbers: [Int]) -> Assignment {
  var values = Assignment()
  for described in types {
    for name in described.variables {
      values[name] = Element { sort: described.name, number: numbers[values.size] }
    }
  }

  values
}

pub fn every_assignment(sizes: Map<Text, Int>) -> List<Assignment> {
  tuples([sizes["A"], sizes["A"], sizes["B"], sizes["B"]]).map(numbers => assignment(numbers))
}

// A lab whose trials are exactly these.
pub fn algebra_lab(
  algebra: Algebra,
  trials: [Assignment],
  described: [Condition] = [],
) -> Lab<Algebra> {
  signature = Signature(types, functions, described) catch e { panic("{e}") }
  lab_with_trials(signature, algebra, trials.map(trial => trial.values()))
}

// A random algebra, the trials to run it on, and whether to prune.
pub data Case {
  seed: u32,
  // How many values the types A and B have.
  a_size: Int where 1 <= it <= 4,
  b_size: Int where 1 <= it <= 3,
  // Its functions and conditions sometimes fail.
  is_partial: Bool,
  // There are fewer trials if there aren't this many combinations of values.
  trial_count: Int where 1 <= it <= 27,
  is_pruned: Bool,
}

// A law seldom needs a condition unless there are enough values and trials for some to meet it and
// others not.
pub type ConditionalCase = Case where it.a_size >= 2 and it.trial_count >= 8

pub fn Case.sizes(self) -> Map<Text, Int> { sizes_of(@a_size, @b_size) }

// The algebra always answers the conditions. Whether they're searched under is up to the lab.
pub fn Case.setting(self) -> (Algebra, List<Assignment>) {
  sizes = @sizes()
  var rng = random.new(@seed)
  var algebra = random_algebra(sizes, if @is_partial { 0.2 } else { 0.0 }, edit rng)
  for condition in conditions {
    edit answers = algebra.tables.get_or_insert(condition.name, Map())
    for arguments in tuples(condition.takes.map(sort => sizes[sort])) {
      if not (@is_partial and rng.chance(0.2)) { answers[arguments] = rng.below(2) }
    }
  }

  (algebra, rng.sample(every_assignment(sizes), @trial_count))
}

// Another algebra on the same values, which stands for the code after a change.
pub fn Case.changed_algebra(self) -> Algebra { Case { ..self, seed: @seed +% 1 }.setting().0 }

// Few enough for a law to be found in a handful of trials.
pub const min_successes = 2

// With no budget, the search has the default one, which is always enough.
pub fn Case.options(self, budget: u8? = none) -> Options {
  Options {
    max_size: 5,
    budget: if budget is some(limit) { Int(limit) } else { Options {}.budget },
    min_successes,
    pruning_effort: if @is_pruned { 10 } else { 0 },
  }
}

// A search under conditions finds far more laws, so it's smaller and prunes less.
pub fn Case.conditional_options(self) -> Options {
  Options {
    max_size: 3,
    max_condition_size: 3 + Int(@seed % 2),
    max_laws: 100_000,
    min_successes,
    pruning_effort: if @is_pruned { 1 } else { 0 },
  }
}

// Makes `x + y = y + x` true of most values, so that it's found under many conditions.
pub fn nearly_commutative(take algebra: Algebra, case: Case) -> Algebra {
  var rng = random.new(case.seed), tables = algebra.tables
  for arguments, number in algebra.tables["+"] {
    if arguments[0] < arguments[1] and rng.chance(0.7) {
      tables["+"][arguments.reversed()] = number
    }
  }

  Algebra { ..algebra, tables }
}

// Gives each value up to two simpler ones. Unless they may go round in circles, they're smaller.
pub fn with_simpler_values(take algebra: Algebra, case: Case, has_circles: Bool) -> Algebra {
  var rng = random.new(case.seed), simpler = Map<Element, List<Element>>()
  for sort, size in case.sizes() {
    for number in 0..size {
      choices =
        List.filled_by(if has_circles { size } else { number }, n => Element { sort, number: n })
      simpler[Element { sort, number }] = rng.sample(choices, rng.below(3))
    }
  }

  Algebra { ..algebra, simpler }
}
