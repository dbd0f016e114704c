// Plain versions of what the package does, for the tests in this folder to compare it with. Nothing
// here uses the package's own way of evaluating, matching or enumerating.

import laws { Expression, Law, Subject }
import ./cases { Algebra, Assignment, Element, conditions, functions, min_successes, tuples, types }

// Evaluating

pub fn value_of(expression: Expression, algebra: Algebra, values: Assignment) -> Element? {
  match expression {
    :variable(name) => values[name]
    :call(name, arguments) => {
      results = arguments.filter_map(argument => value_of(argument, algebra, values))
      if results.size == arguments.size { algebra.evaluate(name, results) } else { none }
    }
  }
}

pub fn meets(condition: Expression?, algebra: Algebra, values: Assignment) -> Bool {
  some(:call(name, arguments)) = condition else return true
  results = arguments.filter_map(argument => value_of(argument, algebra, values))
  results.size == arguments.size and algebra.evaluate_condition(name, results) == true
}

pub fn agrees(law: Law, algebra: Algebra, values: Assignment) -> Bool {
  left = value_of(law.left, algebra, values)
  left == value_of(law.right, algebra, values) and (law.may_fail or left is not none)
}

pub fn is_broken_on(law: Law, algebra: Algebra, values: Assignment) -> Bool {
  meets(law.condition, algebra, values) and not agrees(law, algebra, values)
}

fn failing_sides(law: Law, algebra: Algebra, values: Assignment) -> List<Bool> {
  [law.left, law.right].map(side => value_of(side, algebra, values) is none)
}

// Says whether every trial that meets the first condition meets the second.
pub fn is_within(a: Expression?, b: Expression?, algebra: Algebra, trials: [Assignment]) -> Bool {
  trials.all(values => not meets(a, algebra, values) or meets(b, algebra, values))
}

// Matching

// What each use of a variable stands for.
type Replacement = List<(Text, Expression)>

// Returns none if the functions don't line up. One variable's uses may still disagree.
fn demands(patterns: [Expression], targets: [Expression]) -> Replacement? {
  var all = Replacement()
  for at, pattern in patterns {
    match (pattern, targets[at]) {
      (:variable(name), target) => all.push((name, target))
      (:call(name, parts), :call(other, others)) if name == other =>
        all.append(try demands(parts, others))
      else => return none
    }
  }

  all
}

fn is_consistent(replacement: Replacement) -> Bool {
  replacement.all(one => replacement.all(other => one.0 != other.0 or one.1 == other.1))
}

fn replaced(expression: Expression, replacement: Replacement) -> Expression {
  match expression {
    :variable(name) => replacement.first_where(each => each.0 == name)?.1 else expression
    :call(name, arguments) =>
      :call(name, arguments.map(argument => replaced(argument, replacement)))
  }
}

// Lists the replacements that turn the general law's sides into this one's, either way round.
// Between a law and itself, those are the swaps of variables that leave its equation the same.
fn replacements(law: Law, general: Law) -> List<Replacement> {
  if law.type_name != general.type_name { return [] }
  [(law.left, law.right), (law.right, law.left)]
    .filter_map(((a, b)) => demands([general.left, general.right], [a, b]))
    .filter(is_consistent)
}

// Says whether a replacement gives this law's sides, whatever the two conditions are.
pub fn has_sides_from(law: Law, general: Law) -> Bool { not replacements(law, general).is_empty() }

// Says whether one replacement gives this law's sides, and its condition if the general law has
// one.
pub fn is_special_case(law: Law, general: Law) -> Bool {
  pattern = general.condition else return has_sides_from(law, general)
  target = law.condition else return false
  for_condition = demands([pattern], [target]) else return false
  replacements(law, general).any(for_sides => is_consistent(for_sides + for_condition))
}

// Lists what the general law's condition becomes, for each replacement that gives this law's sides.
fn conditions_given(law: Law, general: Law) -> List<Expression?> {
  replacements(law, general).map(each => general.condition.map(call => replaced(call, each)))
}

// Says whether the general law gives this one's equation, under a condition that's at least as
// wide.
pub fn is_covered(law: Law, general: Law, algebra: Algebra, trials: [Assignment]) -> Bool {
  conditions_given(law, general)
    .any(wide => conditions_given(law, law).any(own => is_within(own, wide, algebra, trials)))
}

// If the sides differ in just one argument, returns the law that equates those, and so on inwards.
pub fn inner_laws(law: Law) -> List<Law> {
  (:call(name, lefts), :call(other, rights)) = (law.left, law.right) else return []
  if name != other { return [] }
  [at] = List.filled_by(lefts.size, n => n).filter(n => lefts[n] != rights[n]) else return []
  function = functions.first_where(each => each.name == name) else panic("there's no {name}")
  inner = Law { ..law, type_name: function.takes[at], left: lefts[at], right: rights[at] }
  [inner] + inner_laws(inner)
}

// Enumerating

// Every expression of a type that has exactly this many symbols.
pub fn every_expression(sort: Str, size: Int) -> List<Expression> {
  var all = List<Expression>()
  for described in types {
    if described.name == sort and size == 1 {
      all.append(described.variables.map(Expression.variable))
    }
  }

  for function in functions.filter(each => each.returns == sort) {
    match function.takes {
      [] => if size == 1 { all.push(:call(function.name, [])) }
      [only] => if size > 1 {
        for inner in every_expression(only, size - 1) { all.push(:call(function.name, [inner])) }
      }
      else => for part in 1..size - 1 {
        for a in every_expression(function.takes[0], part) {
          for b in every_expression(function.takes[1], size - 1 - part) {
            all.push(:call(function.name, [a, b]))
          }
        }
      }
    }
  }

  all
}

// Every call of a condition on variables.
pub fn simple_conditions() -> List<Expression> {
  conditions.flat_map(condition => {
    names =
      condition.takes.map(sort => every_expression(sort, 1).filter(each => each is :variable(_)))
    tuples(names.map(each => each.size)).map(picks => {
      Expression.call(condition.name, List.filled_by(picks.size, at => names[at][picks[at]]))
    })
  })
}

// Renaming

fn variables_in(expression: Expression) -> List<Text> {
  match expression {
    :variable(name) => [name]
    :call(_, arguments) => arguments.flat_map(variables_in)
  }
}

// Gives each type's first name to the first of its variables that's met, and so on.
fn in_order(expression: Expression, edit met: List<Text>) -> Expression {
  match expression {
    :variable(name) => {
      _ = met.push_unique(name)
      names = types.first_where(each => each.variables.has(name))?.variables else panic("no {name}")
      :variable(names[met.filter(other => names.has(other)).find(name) else panic("it was met")])
    }
    :call(name, arguments) => :call(name, arguments.map(argument => in_order(argument, edit met)))
  }
}

pub fn shape(condition: Expression) -> Expression {
  var met = List<Text>()
  in_order(condition, edit met)
}

// Searching

// A search with no pruning, which runs each expression on every trial and leaves out those with too
// few successes. Returns an equation for each that behaves like an earlier one, and how many it
// tried.
pub fn plain_search(
  algebra: Algebra,
  trials: [Assignment],
  max_size: Int,
  needed_successes: Int,
) -> (List<Law>, Int) {
  var firsts = Map<List<Element?>, Expression>(), equations = List<Law>(), tried = 0
  for size in 1..=max_size {
    for type_name in ["A", "B"] {
      for left in every_expression(type_name, size) {
        if left is :call(_, parts) and not Set.of(firsts.values()).has_all(Set.of(parts)) {
          continue
        }

        tried += 1
        behaviour = trials.map(values => value_of(left, algebra, values))
        if behaviour.count(outcome => outcome is not none) < needed_successes { continue }
        right = firsts.get_or_insert(behaviour, left)
        if right != left { equations.push(Law { type_name, left, right }) }
      }
    }
  }

  (equations, tried)
}

// Returns an equation as the law with no condition that a search may give, if it still holds once
// its variables are put in order.
pub fn as_law(
  equation: Law,
  algebra: Algebra,
  trials: [Assignment],
  needed_successes: Int,
) -> Law? {
  var met = List<Text>()
  left = in_order(equation.left, edit met)
  right = in_order(equation.right, edit met)
  successes = trials.count(values => value_of(left, algebra, values) is not none)
  law = Law { ..equation, left, right, may_fail: successes < trials.size }
  if successes < needed_successes { return none }
  if trials.all(values => agrees(law, algebra, values)) { law } else { none }
}

// Says whether a law with a condition is one that a search may give, if no other law is in its way.
pub fn is_eligible(law: Law, algebra: Algebra, trials: [Assignment]) -> Bool {
  condition = law.condition else return false
  met = trials.filter(values => meets(condition, algebra, values))
  in_sides = variables_in(law.left) + variables_in(law.right)
  not law.may_fail
    and variables_in(condition).all(name => in_sides.has(name))
    and met.size >= min_successes
    and met.all(values => agrees(law, algebra, values))
    and not trials.all(values => agrees(Law { ..law, may_fail: true }, algebra, values))
}

// Simplifying

// Lists every change that could be made, and keeps the first that breaks the law with the same
// sides failing, if it's in reach.
pub fn plainly_simplified(law: Law, algebra: Algebra, start: Assignment) -> Assignment {
  var values = start, left = 1000
  loop {
    changes = law.variables().flat_map(name => algebra.simpler[values[name]].map(simpler => {
      Map.of(law.variables(), other => (other, if other == name { simpler } else { values[other] }))
    }))

    at = changes.first_items(left).find_where(change => {
      is_broken_on(law, algebra, change)
        and failing_sides(law, algebra, change) == failing_sides(law, algebra, start)
    }) else return values

    values = changes[at]
    left -= at + 1
  }
}
