import ./signatures { Condition, Function, Type }

// Numbers from 0 to 2, where `less` fails on 0.
data Counting {}

Counting is Subject {
  fn evaluate(self, _name: Str, arguments: [Int]) -> Int? {
    if arguments[0] > 0 { arguments[0] - 1 } else { none }
  }

  fn evaluate_condition(self, name: Str, arguments: [Int]) -> Bool? {
    match (name, arguments) {
      ("<", [x, y]) => x < y
      ("odd", [x]) => x % 2 == 1
      else => panic("{name} can't take {arguments}")
    }
  }

  fn is_same(self, a: Int, b: Int) -> Bool { a == b }
}

// Lists conditions on the nine combinations of x and y, with how many meet each.
fn listed(max_condition_size: Int, min_successes: Int, edit budget: Budget) -> List<Text> {
  signature = Signature(
    [Type { name: "Int", variables: ["x", "y"] }],
    [Function { name: "less", takes: ["Int"], returns: "Int" }],
    [Condition { name: "<", takes: ["Int", "Int"] }, Condition { name: "odd", takes: ["Int"] }],
  )

  var values = List.filled_by(9, n => [n / 3, n % 3]).flat_map(trial => trial)
  trials = Trials(signature, Counting {}, _ => values.pop() else panic("too many"), 9)
  options = Options { max_condition_size, min_successes }
  list_conditions(signature, trials, options, edit budget).met
    .map((call, met) => "{call}: {met.count()}")
}

test "the widest conditions come first, and then the shortest" {
  var budget = Budget(100)
  expect listed(4, 3, edit budget) == [
    "less(x) < x: 6", "less(y) < y: 6", "odd(x): 3", "odd(y): 3", "x < y: 3", "y < x: 3",
    "odd(less(x)): 3", "odd(less(y)): 3", "less(x) < y: 3", "less(y) < x: 3",
  ]
}

test "each call and each argument is paid for" {
  // Size 2 has two arguments and two calls of `odd`. Size 3 adds two more of each, and four of `<`.
  (size, cost) = each((0, 0), (1, 0), (2, 4), (3, 12))
  var budget = Budget(each(cost, 100))
  _ = listed(size, 1, edit budget)
  expect budget.spent == cost and not budget.has_run_out
}

test "listing stops when the budget runs out" {
  var budget = Budget(3)
  expect listed(100, 1, edit budget) == ["odd(x): 3"] and budget.has_run_out
}
