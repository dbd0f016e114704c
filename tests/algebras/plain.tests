// Plain versions of what the package does, for the tests in this folder to compare it with. Nothing
// here uses the package's own way of evaluating, matching or enumerating.

import laws { Expression, Law, Options, Subject }
import ./cases { Algebra, Assignment, Element, conditions, functions, tuples, types }

// Evaluating

pub fn value_of(expression: Expression, algebra: Algebra, values: Assignment) -> Element? {
  match expression {
    :variable(name) => values[name]
    :call(name, arguments) => {
      results = arguments.filter_map(argument => value_of(argument, algebra, values))
      if results.size == arguments.size { algebra.evaluate(name, results) } else { none }
    }
  }
}

pub fn meets(condition: Expression?, algebra: Algebra, values: Assignment) -> Bool {
  some(:call(name, arguments)) = condition else return true
  results = arguments.filter_map(argument => value_of(argument, algebra, values))
  results.size == arguments.size and algebra.evaluate_condition(name, results) == true
}

pub fn agrees(law: Law, algebra: Algebra, values: Assignment) -> Bool {
  left = value_of(law.left, algebra, values)
  left == value_of(law.right, algebra, values) and (law.may_fail or left is not none)
}

pub fn is_broken_on(law: Law, algebra: Algebra, values: Assignment) -> Bool {
  meets(law.condition, algebra, values) and not agrees(law, algebra, values)
}

fn failing_sides(law: Law, algebra: Algebra, values: Assignment) -> List<Bool> {
  [law.left, law.right].map(side => value_of(side, algebra, values) is none)
}

// Says whether every trial that meets the first condition meets the second.
pub fn is_within(a: Expression?, b: Expression?, algebra: Algebra, trials: [Assignment]) -> Bool {
  trials.all(values => not meets(a, algebra, values) or meets(b, algebra, values))
}

// Matching

// Lists what each use of a variable has to stand for. Returns none if the functions don't line up.
fn demands(pattern: Expression, target: Expression) -> List<(Text, Expression)>? {
  match (pattern, target) {
    (:variable(name), _) => [(name, target)]
    (:call(name, patterns), :call(other, targets)) if name == other => {
      var all = List<(Text, Expression)>()
      for at, part in patterns { all.append(try demands(part, targets[at])) }
      all
    }
    else => none
  }
}

pub fn is_special_case(law: Law, general: Law) -> Bool {
  pattern = Expression.call(general.type_name, [general.left, general.right])
  [(law.left, law.right), (law.right, law.left)].any(((a, b)) => {
    needs = demands(pattern, :call(law.type_name, [a, b])) else return false
    needs.all(one => needs.all(other => one.0 != other.0 or one.1 == other.1))
  })
}

// Like `is_special_case`, but the replacement also has to give the condition, if `general` has one.
pub fn is_conditional_case(law: Law, general: Law) -> Bool {
  pattern = general.condition else return is_special_case(law, general)
  target = law.condition else return false
  is_special_case(
    Law { ..law, left: :call("if", [law.left, target]), right: :call("if", [law.right, target]) },
    Law {
      ..general,
      left: :call("if", [general.left, pattern]),
      right: :call("if", [general.right, pattern]),
    },
  )
}

fn replaced(expression: Expression, needs: [(Text, Expression)]) -> Expression {
  match expression {
    :variable(name) => needs.first_where(need => need.0 == name)?.1 else expression
    :call(name, arguments) => :call(name, arguments.map(argument => replaced(argument, needs)))
  }
}

// Lists what the general law's condition becomes, for each replacement that gives the law's sides.
// Between a law and itself, those are the swaps of variables that leave its equation the same.
fn conditions_given(law: Law, general: Law) -> List<Expression?> {
  pattern = Expression.call(general.type_name, [general.left, general.right])
  [(law.left, law.right), (law.right, law.left)]
    .filter_map(((a, b)) => demands(pattern, :call(law.type_name, [a, b])))
    .filter(needs => needs.all(one => needs.all(other => one.0 != other.0 or one.1 == other.1)))
    .map(needs => general.condition.map(call => replaced(call, needs)))
}

// Says whether the general law gives this one's equation, under a condition that's at least as
// wide.
pub fn is_covered(law: Law, general: Law, algebra: Algebra, trials: [Assignment]) -> Bool {
  conditions_given(law, general)
    .any(wide => conditions_given(law, law).any(own => is_within(own, wide, algebra, trials)))
}

// If the sides differ in just one argument, returns the law that equates those, and so on inwards.
pub fn inner_laws(law: Law) -> List<Law> {
  (:call(name, lefts), :call(other, rights)) = (law.left, law.right) else return []
  if name != other { return [] }
  [at] = List.filled_by(lefts.size, n => n).filter(n => lefts[n] != rights[n]) else return []
  function = functions.first_where(each => each.name == name) else panic("there's no {name}")
  inner = Law { ..law, type_name: function.takes[at], left: lefts[at], right: rights[at] }
  [inner] + inner_laws(inner)
}

// Enumerating

// Every expression of a type that has exactly this many symbols.
pub fn every_expression(sort: Str, size: Int) -> List<Expression> {
  var all = List<Expression>()
  for described in types {
    if described.name == sort and size == 1 {
      all.append(described.variables.map(Expression.variable))
    }
  }

  for function in functions.filter(each => each.returns == sort) {
    match function.takes {
      [] => if size == 1 { all.push(:call(function.name, [])) }
      [only] => if size > 1 {
        for inner in every_expression(only, size - 1) { all.push(:call(function.name, [inner])) }
      }
      else => for part in 1..size - 1 {
        for a in every_expression(function.takes[0], part) {
          for b in every_expression(function.takes[1], size - 1 - part) {
            all.push(:call(function.name, [a, b]))
          }
        }
      }
    }
  }

  all
}

// Every call of a condition on variables.
pub fn simple_conditions() -> List<Expression> {
  conditions.flat_map(condition => {
    names =
      condition.takes.map(sort => every_expression(sort, 1).filter(each => each is :variable(_)))
    tuples(names.map(each => each.size)).map(picks => {
      Expression.call(condition.name, List.filled_by(picks.size, at => names[at][picks[at]]))
    })
  })
}

// Renaming

fn variables_in(expression: Expression) -> List<Text> {
  match expression {
    :variable(name) => [name]
    :call(_, arguments) => arguments.flat_map(variables_in)
  }
}

// Gives each type's first name to the first of its variables that's met, and so on.
fn in_order(expression: Expression, edit met: List<Text>) -> Expression {
  match expression {
    :variable(name) => {
      _ = met.push_unique(name)
      names = types.first_where(each => each.variables.has(name))?.variables else panic("no {name}")
      :variable(names[met.filter(other => names.has(other)).find(name) else panic("it was met")])
    }
    :call(name, arguments) => :call(name, arguments.map(argument => in_order(argument, edit met)))
  }
}

pub fn shape(condition: Expression) -> Expression {
  var met = List<Text>()
  in_order(condition, edit met)
}

// Searching

// A search with no pruning, which runs each expression on every trial. Returns each equation that
// holds, and how many expressions it tried.
pub fn plain_search(algebra: Algebra, trials: [Assignment], options: Options) -> (List<Law>, Int) {
  needed = min(options.min_successes, trials.size)
  var firsts = Map<List<Element?>, Expression>(), equations = List<Law>(), tried = 0
  for size in 1..=options.max_size {
    for type_name in ["A", "B"] {
      for expression in every_expression(type_name, size) {
        if expression is :call(_, parts) and not Set.of(firsts.values()).has_all(Set.of(parts)) {
          continue
        }

        tried += 1
        behaviour = trials.map(values => value_of(expression, algebra, values))
        if behaviour.count(outcome => outcome is not none) < needed { continue }
        first = firsts.get_or_insert(behaviour, expression)
        if first == expression { continue }

        var met = List<Text>()
        left = in_order(expression, edit met)
        right = in_order(first, edit met)
        successes = trials.count(values => value_of(left, algebra, values) is not none)
        law = Law { type_name, left, right, may_fail: successes < trials.size }
        if successes >= needed and trials.all(values => agrees(law, algebra, values)) {
          equations.push(law)
        }
      }
    }
  }

  (equations, tried)
}

// Says whether a law with a condition is one that a search may give, if no other law is in its way.
pub fn is_eligible(law: Law, algebra: Algebra, trials: [Assignment]) -> Bool {
  condition = law.condition else return false
  met = trials.filter(values => meets(condition, algebra, values))
  in_sides = variables_in(law.left) + variables_in(law.right)
  not law.may_fail
    and variables_in(condition).all(name => in_sides.has(name))
    and met.size >= 2
    and met.all(values => agrees(law, algebra, values))
    and not trials.all(values => agrees(Law { ..law, may_fail: true }, algebra, values))
}

// The equations of a search with no pruning, on the trials that meet the condition.
pub fn plain_search_under(
  condition: Expression,
  algebra: Algebra,
  trials: [Assignment],
) -> List<Law> {
  met = trials.filter(values => meets(condition, algebra, values))
  var firsts = Map<List<Element?>, Expression>(), equations = List<Law>()
  for size in 1..=3 {
    for type_name in ["A", "B"] {
      for left in every_expression(type_name, size) {
        if left is :call(_, parts) and not Set.of(firsts.values()).has_all(Set.of(parts)) {
          continue
        }

        right = firsts.get_or_insert(met.map(values => value_of(left, algebra, values)), left)
        equations.push(Law { type_name, left, right, condition })
      }
    }
  }

  equations.filter(law => law.left != law.right and is_eligible(law, algebra, trials))
}

// Simplifying

// Lists every change that could be made, and keeps the first that breaks the law with the same
// sides failing, if it's in reach.
pub fn plainly_simplified(law: Law, algebra: Algebra, start: Assignment) -> Assignment {
  var values = start, left = 1000
  loop {
    changes = law.variables().flat_map(name => algebra.simpler[values[name]].map(simpler => {
      Map.of(law.variables(), other => (other, if other == name { simpler } else { values[other] }))
    }))

    at = changes.first_items(left).find_where(change => {
      is_broken_on(law, algebra, change)
        and failing_sides(law, algebra, change) == failing_sides(law, algebra, start)
    }) else return values

    values = changes[at]
    left -= at + 1
  }
}
