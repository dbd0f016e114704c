import laws { Expression, Lab, Law, LawError }
import ./billing { Billing, billing_lab }

// Puts a condition, which compares the sides of `compared`, on an equation.
fn provided(equation: Str, name: Str, compared: Str) -> Law {
  sides = billing_lab().parse(compared)
  Law {
    ..billing_lab().parse(equation),
    condition: Expression.call(name, [sides.left, sides.right]),
  }
}

fn complaint(lab: Lab<Billing>, law: Law) -> Text {
  if lab.replay(law) is :broken(shown) { "{shown}" } else { "none" }
}

test "neither side is run on a trial that doesn't meet the condition" {
  law = provided(each("refund(a, b) + b = a", "a = refund(a, b) + b"), "<=", "b = a")
  expect billing_lab(change: :overdraft_panics).replay(law) == :passed
}

test "a side that fails where the condition is met breaks the law" {
  lab = billing_lab(change: :full_refund_fails)
  expect complaint(lab, provided("refund(a, b) + b = a", "<=", "b = a"))
    == "refund(a, b) + b = a if b <= a is broken when a = 0, b = 0: the left fails, and the right gives 0"

  expect complaint(lab, provided("refund(a, b) = refund(a, b)", "<=", "b = a"))
    .ends_with("is broken when a = 0, b = 0: the left fails, and the right fails")
}

test "a counterexample has values for the condition's variables too" {
  law = provided("cap(a, b) = a", "<=", "a = c")
  expect complaint(billing_lab(), law)
    == "cap(a, b) = a if a <= c is broken when a = 1, b = 0, c = 1: the left gives 0, and the right gives 1"

  expect billing_lab().replay(law) is :broken(shown) and not shown.is_condition_unmet
}

test "a law is broken if no trial meets its condition" {
  law = provided("cap(a, b) = b", "<", "a = a")
  expect complaint(billing_lab(), law)
    == "cap(a, b) = b if a < a is broken, since no trial met its condition"
  :broken(shown) = billing_lab().replay(law) else panic("it passed")
  expect shown.is_condition_unmet and shown.values.is_empty()
}

test "a condition that fails isn't met" {
  law = provided("cap(a, b) = a", "<=", "a = b")
  expect billing_lab().replay(law) == :passed
  expect complaint(billing_lab(change: :at_most_always_fails), law)
    == "cap(a, b) = a if a <= b is broken, since no trial met its condition"
}

test "a condition isn't met if its argument fails" {
  expect billing_lab().replay(provided("cap(a, b) = b", "<=", "refund(a, b) = a")) == :passed
}

test "a law whose condition doesn't fit is refused" {
  law = provided("cap(a, b) = a", "<=", "a = b")
  expect billing_lab(conditions: "<").replay(law) fails LawError {
    problem: "`<=` isn't a condition",
    ..,
  }

  expect billing_lab().replay(Law { ..law, may_fail: true }) fails LawError { .. }
  expect billing_lab().replay(Law { ..law, condition: each(law.left, law.right) }) fails LawError {
    ..,
  }
}
