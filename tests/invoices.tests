// An invoicing library with two bugs, for the tests of simplifying. `total` only adds up five
// lines, and `refund` fails on equal amounts.

import laws { Condition, Function, Lab, Signature, Subject, Type }
import ./labs { lab_with_trials }

// Rates and amounts are both numbers, so only a type's name tells them apart.
pub type Value = number(Int) | invoice(List<Int>)

pub Value is Shown {
  fn text(self) -> Text {
    match self {
      :number(number) => "{number}"
      :invoice(lines) => "{lines}"
    }
  }
}

// How an amount is simplified.
pub type Way = usual | one_less | zero_or_one_less | itself | panics

// Supplies no way to simplify.
pub data Invoices {}

pub data SimplerInvoices { way: Way = :usual, panics_on_overdraft: Bool = false }

pub Invoices is Subject {
  fn evaluate(self, name: Str, arguments: [Value]) -> Value? { call(name, arguments) }
  fn evaluate_condition(self, name: Str, arguments: [Value]) -> Bool? { answer(name, arguments) }
  fn is_same(self, a: Value, b: Value) -> Bool { a == b }
}

pub SimplerInvoices is Subject {
  fn evaluate(self, name: Str, arguments: [Value]) -> Value? {
    if @panics_on_overdraft and name == "refund" and answer("<", arguments) {
      panic("a refund was too large")
    }

    call(name, arguments)
  }

  fn evaluate_condition(self, name: Str, arguments: [Value]) -> Bool? { answer(name, arguments) }
  fn is_same(self, a: Value, b: Value) -> Bool { a == b }

  fn simpler_values(self, type_name: Str, value: Value) -> List<Value> {
    match (type_name, value) {
      ("Amount", :number(amount)) => simpler_amounts(amount, @way).map(Value.number)
      ("Rate", :number(rate)) => if rate > 10 { [:number(10)] } else { [] }
      ("Invoice", :invoice(lines)) => simpler_invoices(lines, @way).map(Value.invoice)
      else => panic("{value} isn't of the type {type_name}")
    }
  }
}

fn call(name: Str, arguments: [Value]) -> Value? {
  match (name, arguments) {
    ("zero", []) => :number(0)
    ("limit", []) => :number(100)
    ("+", [:number(a), :number(b)]) => :number(a + b)
    ("cap", [:number(a), :number(b)]) => :number(min(a, b))
    ("refund", [:number(a), :number(b)]) => if b < a { :number(a - b) } else { none }
    ("tax", [:number(rate), :number(a)]) => :number(rate * a / 100)
    ("add_line", [:number(a), :invoice(lines)]) => :invoice(lines + [a])
    ("total", [:invoice(lines)]) => :number(lines.first_items(5).sum())
    else => panic("{name} can't take {arguments}")
  }
}

fn answer(name: Str, arguments: [Value]) -> Bool {
  ("<", [:number(a), :number(b)]) = (name, arguments) else panic("{name} can't take {arguments}")
  a < b
}

pub fn simpler_amounts(amount: Int, way: Way) -> List<Int> {
  match way {
    :panics => panic("simpler values were asked for")
    :itself => [amount]
    _ if amount == 0 => []
    :usual => Set.of([0, amount / 2, amount - 1]).keys()
    :one_less => [amount - 1]
    :zero_or_one_less => [0, amount - 1]
  }
}

fn simpler_invoices(lines: [Int], way: Way) -> List<List<Int>> {
  var simpler = List.filled_by(lines.size, at => lines[..at] + lines[at + 1..])
  for at, line in lines {
    for amount in simpler_amounts(line, way) {
      simpler.push(lines[..at] + [amount] + lines[at + 1..])
    }
  }

  simpler
}

pub data Trial { a: Int = 0, b: Int = 0, r: Int = 0, i: List<Int> = [] }

fn Trial.values(self) -> List<Value> { [:number(@a), :number(@b), :number(@r), :invoice(@i)] }

pub fn invoice_lab<S: Subject of Value>(take subject: S, trials: [Trial]) -> Lab<S> {
  amounts: List<Text> = ["Amount", "Amount"]
  signature = Signature(
    [
      Type { name: "Amount", variables: ["a", "b"] },
      Type { name: "Rate", variables: ["r"] },
      Type { name: "Invoice", variables: ["i"] },
    ],
    [
      Function { name: "zero", returns: "Amount" },
      Function { name: "limit", returns: "Amount" },
      Function { name: "+", takes: amounts, returns: "Amount" },
      Function { name: "cap", takes: amounts, returns: "Amount" },
      Function { name: "refund", takes: amounts, returns: "Amount" },
      Function { name: "tax", takes: ["Rate", "Amount"], returns: "Amount" },
      Function { name: "add_line", takes: ["Amount", "Invoice"], returns: "Invoice" },
      Function { name: "total", takes: ["Invoice"], returns: "Amount" },
    ],
    [Condition { name: "<", takes: amounts }],
  ) catch e {
    panic("{e}")
  }

  lab_with_trials(signature, subject, trials.map(trial => trial.values()))
}
