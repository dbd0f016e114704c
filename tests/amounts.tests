// The tests' library of amounts of money, and labs that run it on particular trials.

import laws { Condition, Function, Lab, Signature, Subject, Type }
import random
import ./labs { lab_with_trials }

// Any of these can be planted in the code. With none, `refund` only fails on an overdraft.
pub type Bug = full_refund_fails | overdraft_panics | at_most_always_fails

// How an amount is simplified.
pub type Way = not_at_all | usual | one_less | zero_or_one_less | itself | panics

pub data Amounts { bug: Bug? = none, way: Way = :not_at_all, tolerance: Int = 0 }

pub Amounts is Subject {
  fn evaluate(self, name: Str, arguments: [Int]) -> Int? {
    match (name, arguments) {
      ("refund", [a, b]) if @bug == :full_refund_fails and b == a => none
      ("refund", [a, b]) if @bug == :overdraft_panics and b > a => panic("{b} is more than {a}")
      ("refund", [a, b]) => if b > a { none } else { a - b }
      ("zero", []) => 0
      ("limit", []) => 100
      ("+", [a, b]) => a + b
      ("*", [a, b]) => a * b
      ("/", [a, b]) => if b == 0 { none } else { a / b }
      ("%", [a, b]) => if b == 0 { none } else { a % b }
      ("cap", [a, b]) => min(a, b)
      ("clamp", [a, b, c]) => min(max(a, b), c)
      ("less", [count, a]) => max(a - count, 0)
      ("fee", [_]) => 2
      ("join", [a, b]) => if a <= 2 or b <= 2 { a + b } else { a }
      ("tax", [rate, a]) => rate * a / 100
      ("vat", [a]) => (a * 20 + 50) / 100
      ("discount", [a]) => (a * 90 + 50) / 100
      else => panic("{name} can't take {arguments}")
    }
  }

  fn evaluate_condition(self, name: Str, arguments: [Int]) -> Bool? {
    match (name, arguments) {
      ("<=", _) if @bug == :at_most_always_fails => none
      ("<=", [a, b]) => a <= b
      ("<", [a, b]) => a < b
      (">=", [a, b]) => a >= b
      ("==", [a, b]) => a == b
      ("between", [a, b, c]) => a <= b <= c
      else => panic("{name} can't take {arguments}")
    }
  }

  fn is_same(self, a: Int, b: Int) -> Bool { (a - b).abs() <= @tolerance }

  fn simpler_values(self, _type_name: Str, amount: Int) -> List<Int> {
    match @way {
      :not_at_all => []
      :panics => panic("simpler values were asked for")
      :itself => [amount]
      _ if amount == 0 => []
      :usual => Set.of([0, amount / 2, amount - 1]).keys()
      :one_less => [amount - 1]
      :zero_or_one_less => [0, amount - 1]
    }
  }
}

fn parameters(name: Str) -> List<Text> {
  match name {
    "zero" | "limit" => []
    "fee" | "vat" | "discount" => ["Amount"]
    "clamp" | "between" => ["Amount", "Amount", "Amount"]
    "less" => ["Count", "Amount"]
    "tax" => ["Rate", "Amount"]
    else => ["Amount", "Amount"]
  }
}

// These describe the functions or conditions that are named, with spaces between them.

pub fn amount_functions(names: Str) -> List<Function> {
  names.words().map(name => Function { name, takes: parameters(name), returns: "Amount" })
}

pub fn amount_conditions(names: Str) -> List<Condition> {
  names.words().map(name => Condition { name, takes: parameters(name) })
}

// Each trial has a value for a, and then for b and c if there are to be such variables.
pub fn amounts_lab(
  functions: Str = "+ cap refund",
  conditions: Str = "< <=",
  trials: List<List<Int>> = combinations(3),
  subject: Amounts = Amounts {},
) -> Lab<Amounts> {
  variables: List<Text> = ["a", "b", "c"]
  signature = Signature(
    [Type { name: "Amount", variables: variables[..trials[0].size] }],
    amount_functions(functions),
    amount_conditions(conditions),
  ) catch e {
    panic("{e}")
  }

  lab_with_trials(signature, subject, trials)
}

// The 200 trials that a lab would draw from the amounts below the limit.
pub fn drawn(seed: Int, limit: Int) -> List<List<Int>> {
  var rng = random.new(seed)
  List.filled_by(200, _ => List.filled_by(3, _ => rng.below(limit)))
}

// Every way to give this many variables the amounts from 0 to 4. The last changes fastest.
pub fn combinations(variable_count: Size) -> List<List<Int>> {
  List.filled_by(5.pow(variable_count), n => {
    List.filled_by(variable_count, at => n / 5.pow(variable_count - 1 - at) % 5)
  })
}
