// Code for the tests to find laws of. It panics if it's given a value of the wrong type.

import laws { Function, Lab, Signature, Subject, Type }
import random

pub type Value = number(Int) | list(List<Int>)

// Any of these can be planted in the code.
pub type Bug = reverse_sorts | sum_fails_on_zero | division_always_fails

pub data Numbers { bug: Bug? = none }

pub Numbers is Subject {
  fn evaluate(self, name: Str, arguments: [Value]) -> Value? {
    match (name, arguments) {
      ("reverse", [:list(xs)]) if @bug == :reverse_sorts => :list(xs.sorted())
      ("+", [:number(x), :number(y)]) if @bug == :sum_fails_on_zero and x + y == 0 => none
      ("/", _) if @bug == :division_always_fails => none
      ("0", []) => :number(0)
      ("1", []) => :number(1)
      ("+", [:number(x), :number(y)]) => :number(x + y)
      ("-", [:number(x), :number(y)]) => :number(x - y)
      ("*", [:number(x), :number(y)]) => :number(x *% y)
      ("/", [:number(x), :number(y)]) => :number(try x.checked_div(y))
      ("[]", []) => :list([])
      ("++", [:list(xs), :list(ys)]) => :list(xs + ys)
      ("::", [:number(x), :list(xs)]) => :list([x] + xs)
      ("reverse", [:list(xs)]) => :list(xs.reversed())
      ("sort", [:list(xs)]) => :list(xs.sorted())
      ("take", [:number(n), :list(xs)]) => :list(xs.first_items(n))
      ("length", [:list(xs)]) => :number(xs.size)
      ("first", [:list(xs)]) => :number(try xs.first())
      else => panic("{name} can't take {arguments}")
    }
  }

  fn evaluate_condition(self, name: Str, arguments: [Value]) -> Bool? {
    match (name, arguments) {
      ("<=", [:number(x), :number(y)]) => x <= y
      else => panic("{name} can't take {arguments}")
    }
  }

  fn is_same(self, a: Value, b: Value) -> Bool {
    if (a is :number(_)) != (b is :number(_)) { panic("{a} and {b} have different types") }
    a == b
  }
}

fn described(name: Str) -> Function {
  match name {
    "0" | "1" => Function { name, returns: "Int" }
    "+" | "-" | "*" | "/" => Function { name, takes: ["Int", "Int"], returns: "Int" }
    "[]" => Function { name, returns: "List" }
    "++" => Function { name, takes: ["List", "List"], returns: "List" }
    "::" => Function { name, takes: ["Int", "List"], returns: "List" }
    "reverse" | "sort" => Function { name, takes: ["List"], returns: "List" }
    "length" | "first" => Function { name, takes: ["List"], returns: "Int" }
    else => panic("there's no {name}")
  }
}

// Describes the functions that are named, with spaces between them.
pub fn signature_of(names: Str) -> Signature {
  types = [
    Type { name: "Int", variables: ["x", "y", "z"] },
    Type { name: "List", variables: ["xs", "ys", "zs"] },
  ]

  Signature(types, names.words().map(described)) catch e { panic("{e}") }
}

pub fn generate(type_name: Str, edit rng: random.Rng) -> Value {
  if type_name == "Int" { return :number(rng.between(-9, 9)) }
  :list(List.filled_by(rng.below(5), _ => rng.between(-9, 9)))
}

pub fn numbers_lab(
  names: Str,
  bug: Bug? = none,
  seed: Int = 1,
  trial_count: Int = 200,
) -> Lab<Numbers> {
  var rng = random.new(seed)
  Lab(signature_of(names), Numbers { bug }, type_name => generate(type_name, edit rng), trial_count)
}
