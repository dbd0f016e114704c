import laws { Law, LawError }
import ./amounts { Amounts, amounts_lab }
import ./labs { complaints }

fn parsed(text: Str) -> Law { amounts_lab().parse(text) }

test "neither side is run on a trial that doesn't meet the condition" {
  law = parsed(each("refund(a, b) + b = a if b <= a", "a = refund(a, b) + b if b <= a"))
  expect amounts_lab(subject: Amounts { bug: :overdraft_panics }).replay(law) == :passed
}

test "a side that fails where the condition is met breaks the law" {
  lab = amounts_lab(subject: Amounts { bug: :full_refund_fails })
  expect complaints(lab, "refund(a, b) + b = a if b <= a") == [
    "refund(a, b) + b = a if b <= a is broken when a = 0, b = 0: the left fails, and the right gives 0",
  ]

  expect complaints(lab, "refund(a, b) = refund(a, b) if b <= a") == [
    "refund(a, b) = refund(a, b) if b <= a is broken when a = 0, b = 0: the left fails, and the right fails",
  ]
}

test "a counterexample has values for the condition's variables too" {
  law = "cap(a, b) = a if a <= c"
  expect complaints(amounts_lab(), law)
    == ["{law} is broken when a = 1, b = 0, c = 1: the left gives 0, and the right gives 1"]

  expect amounts_lab().replay(parsed(law)) is :broken(shown) and not shown.is_condition_unmet
}

test "a law is broken if no trial meets its condition" {
  law = "cap(a, b) = b if a < a"
  expect complaints(amounts_lab(), law) == ["{law} is broken, since no trial met its condition"]
  :broken(shown) = amounts_lab().replay(parsed(law)) else panic("it passed")
  expect shown.is_condition_unmet and shown.values.is_empty()
}

test "a condition that fails isn't met" {
  law = "cap(a, b) = a if a <= b"
  expect amounts_lab().replay(parsed(law)) == :passed
  expect complaints(amounts_lab(subject: Amounts { bug: :at_most_always_fails }), law)
    == ["{law} is broken, since no trial met its condition"]
}

test "a condition isn't met if its argument fails" {
  expect amounts_lab().replay(parsed("cap(a, b) = b if refund(a, b) <= a")) == :passed
}

test "a law whose condition doesn't fit is refused" {
  law = parsed("cap(a, b) = a if a <= b")
  expect amounts_lab(conditions: "<").replay(law) fails LawError {
    problem: "`<=` isn't a condition",
    ..,
  }

  expect amounts_lab().replay(Law { ..law, may_fail: true }) fails LawError { .. }
  expect amounts_lab().replay(Law { ..law, condition: each(law.left, law.right) }) fails LawError {
    ..,
  }
}

test "replay_all shows both kinds of broken law" {
  kept = "cap(a, b) = a if a <= b\ncap(a, b) = b if a < a\ncap(a, b) = a if a <= c"
  expect amounts_lab().replay_all(kept).map(shown => shown.is_condition_unmet) == [true, false]
}

fn problem(text: Str) -> Text {
  _ = parsed(text) catch e { return e.problem }
  "none"
}

test "a condition comes once, after `if`, and nowhere else" {
  expect problem("a = a if") == "expected an expression at column 9"
  expect problem("a = a if a + b") == "`+` isn't a condition"
  expect problem("a = a if a") == "`a` isn't a condition"
  expect problem("(a <= b) = (a <= b)") == "`<=` is a condition, and has no value"
  expect problem("a = a if (a <= b) <= c") == "`<=` is a condition, and has no value"
  expect problem("a = a if a <= b if b <= a") == "expected the law to end at column 17"
  expect problem("a = a if a <= b unless both fail")
    == "a law with a condition can't say `unless both fail`"
  expect problem("a = a unless both fail if a <= b") == "expected the law to end at column 24"
  expect problem("a = a ifa <= b") == "expected the law to end at column 7"
  expect problem("a = a if <=(a)") == "`<=` takes 2 arguments"
}
