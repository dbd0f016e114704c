// Arithmetic on amounts, for the tests that need particular trials.

import laws { Condition, Function, Lab, Signature, Subject, Type }
import random
import ./invoices { Way, simpler_amounts }
import ./labs { lab_with_trials }

pub data Amounts { way: Way = :usual, tolerance: Int = 0 }

pub Amounts is Subject {
  fn evaluate(self, name: Str, arguments: [Int]) -> Int? {
    match (name, arguments) {
      ("+", [a, b]) => a + b
      ("*", [a, b]) => a * b
      ("/", [a, b]) => if b == 0 { none } else { a / b }
      ("%", [a, b]) => if b == 0 { none } else { a % b }
      ("refund", [a, b]) => if b < a { a - b } else { none }
      ("fee", [_]) => 2
      ("join", [a, b]) => if a <= 2 or b <= 2 { a + b } else { a }
      ("vat", [a]) => (a * 20 + 50) / 100
      ("discount", [a]) => (a * 90 + 50) / 100
      else => panic("{name} can't take {arguments}")
    }
  }

  fn evaluate_condition(self, name: Str, arguments: [Int]) -> Bool? {
    match (name, arguments) {
      ("<", [a, b]) => a < b
      ("<=", [a, b]) => a <= b
      else => panic("{name} can't take {arguments}")
    }
  }

  fn is_same(self, a: Int, b: Int) -> Bool { (a - b).abs() <= @tolerance }

  fn simpler_values(self, _type_name: Str, amount: Int) -> List<Int> {
    simpler_amounts(amount, @way)
  }
}

fn parameters(name: Str) -> List<Text> {
  if name is "fee" | "vat" | "discount" { ["Amount"] } else { ["Amount", "Amount"] }
}

// Describes the functions and conditions that are named, with spaces between them. Each trial has a
// value for a, and then for b and c if there are to be such variables.
pub fn amounts_lab(
  functions: Str,
  conditions: Str,
  trials: [List<Int>],
  subject: Amounts = Amounts {},
) -> Lab<Amounts> {
  variables: List<Text> = ["a", "b", "c"]
  signature = Signature(
    [Type { name: "Amount", variables: variables[..trials[0].size] }],
    functions.words().map(name => Function { name, takes: parameters(name), returns: "Amount" }),
    conditions.words().map(name => Condition { name, takes: parameters(name) }),
  ) catch e {
    panic("{e}")
  }

  lab_with_trials(signature, subject, trials)
}

// The 200 trials that a lab would draw from the amounts below the limit.
pub fn drawn(seed: Int, limit: Int) -> List<List<Int>> {
  var rng = random.new(seed)
  List.filled_by(200, _ => List.filled_by(3, _ => rng.below(limit)))
}

// Every way to give this many variables the amounts from 0 to 4.
pub fn combinations(variable_count: Size) -> List<List<Int>> {
  List.filled_by(5.pow(variable_count), n => {
    List.filled_by(variable_count, at => n / 5.pow(variable_count - 1 - at) % 5)
  })
}
