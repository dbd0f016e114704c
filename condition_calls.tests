import ./reading { parse_law }
import ./signatures { Condition, Function, Type }
import ./widening { widened }

// Numbers from 0 to 2, where `less` fails on 0.
data Counting {}

Counting is Subject {
  fn evaluate(self, _name: Str, arguments: [Int]) -> Int? {
    if arguments[0] > 0 { arguments[0] - 1 } else { none }
  }

  fn evaluate_condition(self, name: Str, arguments: [Int]) -> Bool? {
    match (name, arguments) {
      ("<" | "below", [x, y]) => x < y
      (">", [x, y]) => x > y
      ("<=", [x, y]) => x <= y
      ("both_low", [x, y]) => x == y and x < 2
      ("both_high", [x, y]) => x == y and x > 0
      ("odd", [x]) => x % 2 == 1
      else => panic("{name} can't take {arguments}")
    }
  }

  fn is_same(self, a: Int, b: Int) -> Bool { a == b }
}

// Describes the conditions that are named, with spaces between them.
fn signature_with(names: Str) -> Signature {
  Signature(
    [Type { name: "Int", variables: ["x", "y"] }],
    [Function { name: "less", takes: ["Int"], returns: "Int" }],
    names.words().map(name => Condition {
      name,
      takes: List.filled(if name == "odd" { 1 } else { 2 }, Text("Int")),
    }),
  )
}

// The nine combinations of x and y.
fn trials_for(signature: Signature) -> Trials<Counting> {
  var values = List.filled_by(9, n => [n / 3, n % 3]).flat_map(trial => trial)
  Trials(signature, Counting {}, _ => values.pop() else panic("too many"), 9)
}

// Lists the calls, with how many trials meet each.
fn counted_calls(max_condition_size: Int, min_successes: Int, edit budget: Budget) -> List<Text> {
  signature = signature_with("< odd")
  options = Options { max_condition_size, min_successes }
  list_calls(signature, trials_for(signature), options, edit budget).met
    .map((call, met) => "{call}: {met.count()}")
}

fn calls_of(signature: Signature) -> ConditionCalls {
  var budget = Budget(1000)
  list_calls(signature, trials_for(signature), Options { min_successes: 1 }, edit budget)
}

test "the calls that are met most often come first, and then the shortest" {
  var budget = Budget(100)
  expect counted_calls(4, 3, edit budget) == [
    "less(x) < x: 6", "less(y) < y: 6", "odd(x): 3", "odd(y): 3", "x < y: 3", "y < x: 3",
    "odd(less(x)): 3", "odd(less(y)): 3", "less(x) < y: 3", "less(y) < x: 3",
  ]
}

test "each call and each argument is paid for" {
  // Size 2 has two arguments and two calls of `odd`. Size 3 adds two more of each, and four of `<`.
  (size, cost) = each((0, 0), (1, 0), (2, 4), (3, 12))
  var budget = Budget(each(cost, 100))
  _ = counted_calls(size, 1, edit budget)
  expect budget.spent == cost and not budget.has_run_out
}

test "listing stops when the budget runs out" {
  var budget = Budget(3)
  expect counted_calls(100, 1, edit budget) == ["odd(x): 3"] and budget.has_run_out
}

test "a search isn't repeated for other names or the same trials, or made under what's always met" {
  signature = signature_with("< > <= below")
  expect calls_of(signature).to_search_under(signature, 9).map((_, calls) => "{calls}")
    == ["[x <= y]", "[x < y, below(x, y)]", "[x > y]"]
}

test "a condition ensures just those that are met on all its trials" {
  signature = signature_with("< <=")
  (own, other, expected) = each(
    ("x < y", "x <= y", true),
    ("x < y", "x < y", true),
    ("x <= y", "x < y", false),
    ("x <= y", "y <= x", false),
  )

  call = parse_law(signature, "x = y if {other}").condition else panic("it has one")
  expect calls_of(signature).ensures(parse_law(signature, "x = y if {own}"), call) == expected
}

test "widening a condition loses none of its trials" {
  signature = signature_with("both_low both_high")
  name = each("both_low", "both_high")
  laws = ["x, y", "y, x"].map(arguments => parse_law(signature, "x = y if {name}({arguments})"))
  trials = trials_for(signature)
  expect widened(calls_of(signature), trials, laws[0], trials.agreeing(laws[0])) == laws
}
