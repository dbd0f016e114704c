// Adds rates and invoices to the library of amounts, for the tests that simplify values of several
// types. `total` has a planted bug: it only adds up five lines.

import laws { Function, Lab, Signature, Subject, Type }
import ./amounts { Amounts, amount_conditions, amount_functions }
import ./labs { lab_with_trials }

// Rates and amounts are both numbers, so only a type's name tells them apart.
pub type Value = number(Int) | invoice(List<Int>)

pub Value is Shown {
  fn text(self) -> Text {
    match self {
      :number(number) => "{number}"
      :invoice(lines) => "{lines}"
    }
  }
}

// Has no `simpler_values` method.
pub data Invoices { amounts: Amounts = Amounts {} }

pub data SimplerInvoices { amounts: Amounts }

pub Invoices is Subject {
  fn evaluate(self, name: Str, arguments: [Value]) -> Value? { call(@amounts, name, arguments) }

  fn evaluate_condition(self, name: Str, arguments: [Value]) -> Bool? {
    @amounts.evaluate_condition(name, numbers(arguments))
  }

  fn is_same(self, a: Value, b: Value) -> Bool { a == b }
}

pub SimplerInvoices is Subject {
  fn evaluate(self, name: Str, arguments: [Value]) -> Value? { call(@amounts, name, arguments) }

  fn evaluate_condition(self, name: Str, arguments: [Value]) -> Bool? {
    @amounts.evaluate_condition(name, numbers(arguments))
  }

  fn is_same(self, a: Value, b: Value) -> Bool { a == b }

  fn simpler_values(self, type_name: Str, value: Value) -> List<Value> {
    match (type_name, value) {
      ("Amount", :number(amount)) => @amounts.simpler_values("Amount", amount).map(Value.number)
      ("Rate", :number(rate)) => if rate > 10 { [:number(10)] } else { [] }
      ("Invoice", :invoice(lines)) => simpler_invoices(@amounts, lines).map(Value.invoice)
      else => panic("{value} isn't of the type {type_name}")
    }
  }
}

fn call(amounts: Amounts, name: Str, arguments: [Value]) -> Value? {
  match (name, arguments) {
    ("add_line", [:number(a), :invoice(lines)]) => :invoice(lines + [a])
    ("total", [:invoice(lines)]) => :number(lines.first_items(5).sum())
    else => :number(try amounts.evaluate(name, numbers(arguments)))
  }
}

fn numbers(values: [Value]) -> List<Int> {
  values.map(value => if value is :number(number) {
    number
  } else {
    panic("{value} isn't a number")
  })
}

fn simpler_invoices(amounts: Amounts, lines: [Int]) -> List<List<Int>> {
  var simpler = List.filled_by(lines.size, at => lines[..at] + lines[at + 1..])
  for at, line in lines {
    for amount in amounts.simpler_values("Amount", line) {
      simpler.push(lines[..at] + [amount] + lines[at + 1..])
    }
  }

  simpler
}

pub data Trial { a: Int = 0, b: Int = 0, r: Int = 0, i: List<Int> = [] }

fn Trial.values(self) -> List<Value> { [:number(@a), :number(@b), :number(@r), :invoice(@i)] }

pub fn invoice_lab<S: Subject of Value>(take subject: S, trials: [Trial]) -> Lab<S> {
  signature = Signature(
    [
      Type { name: "Amount", variables: ["a", "b"] },
      Type { name: "Rate", variables: ["r"] },
      Type { name: "Invoice", variables: ["i"] },
    ],
    amount_functions("zero limit + cap refund tax") + [
      Function { name: "add_line", takes: ["Amount", "Invoice"], returns: "Invoice" },
      Function { name: "total", takes: ["Invoice"], returns: "Amount" },
    ],
    amount_conditions("<"),
  ) catch e {
    panic("{e}")
  }

  lab_with_trials(signature, subject, trials.map(trial => trial.values()))
}
