// A billing library for the tests of conditions, whose trials are every combination of 0 to 4.

import laws { Condition, Function, Lab, Signature, Subject, Type }
import ./labs { lab_with_trials }

// Any of these can be planted in the code.
pub type Change = full_refund_fails | overdraft_panics | at_most_always_fails

pub data Billing { change: Change? }

pub Billing is Subject {
  fn evaluate(self, name: Str, arguments: [Int]) -> Int? {
    match (name, arguments) {
      ("refund", [a, b]) if @change == :full_refund_fails and b == a => none
      ("refund", [a, b]) if @change == :overdraft_panics and b > a => panic("{b} is more than {a}")
      ("refund", [a, b]) => if b > a { none } else { a - b }
      ("cap", [a, b]) => min(a, b)
      ("+", [a, b]) => a + b
      else => panic("{name} can't take {arguments}")
    }
  }

  fn evaluate_condition(self, name: Str, arguments: [Int]) -> Bool? {
    match (name, arguments) {
      ("<=", _) if @change == :at_most_always_fails => none
      ("<=", [a, b]) => a <= b
      ("<", [a, b]) => a < b
      (">=", [a, b]) => a >= b
      ("==", [a, b]) => a == b
      else => panic("{name} can't take {arguments}")
    }
  }

  fn is_same(self, a: Int, b: Int) -> Bool { a == b }
}

// Describes the functions and conditions that are named, with spaces between them.
pub fn billing_lab(
  functions: Str = "+ cap refund",
  conditions: Str = "< <=",
  change: Change? = none,
) -> Lab<Billing> {
  takes: List<Text> = ["Amount", "Amount"]
  signature = Signature(
    [Type { name: "Amount", variables: ["a", "b", "c"] }],
    functions.words().map(name => Function { name, takes, returns: "Amount" }),
    conditions.words().map(name => Condition { name, takes }),
  ) catch e {
    panic("{e}")
  }

  trials: List<List<Int>> = List.filled_by(125, n => [n / 25, n / 5 % 5, n % 5])
  lab_with_trials(signature, Billing { change }, trials)
}
