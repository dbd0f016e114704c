import laws { Lab, Options }
import ./amounts { Amounts, Bug, Way, amounts_lab }
import ./invoices { Invoices, SimplerInvoices, Trial, invoice_lab }
import ./labs { complaints }

const long_invoice = Trial { a: 52043, i: [93257, 93277, 59993, 8045, 4582, 0] }
const pairs: List<Trial> = [Trial { a: 3, b: 9 }, Trial { a: 80, b: 70 }, Trial { a: 1, b: 100 }]

fn simplifying_lab(trials: [Trial], way: Way = :usual, bug: Bug? = none) -> Lab<SimplerInvoices> {
  invoice_lab(SimplerInvoices { amounts: Amounts { bug, way } }, trials)
}

test "a counterexample is cut down to what shows the bug" {
  lab = simplifying_lab([long_invoice])
  law = lab.parse("total(add_line(a, i)) = a + total(i)")
  :broken(shown) = lab.replay(law) else panic("it passed")
  expect "{shown}"
    == "{law} is broken when a = 1, i = [0, 0, 0, 0, 0]: the left gives 0, and the right gives 1"
}

test "with no way to simplify, the trial's own values are shown" {
  lab = invoice_lab(Invoices {}, [long_invoice])
  law = lab.parse("total(add_line(a, i)) = a + total(i)")
  :broken(shown) = lab.replay(law) else panic("it passed")
  expect shown.values.values() == [:number(long_invoice.a), :invoice(long_invoice.i)]
  expect shown.left == :number(259154) and shown.right == :number(311197)
}

test "the first trial that breaks a law is simplified, in the order of the law's variables" {
  kept = "cap(a + b, limit) = a + b\ncap(b + a, limit) = b + a"
  expect complaints(simplifying_lab(pairs), kept) == [
    "cap(a + b, limit) = a + b is broken when a = 31, b = 70: the left gives 100, and the right gives 101",
    "cap(b + a, limit) = b + a is broken when b = 21, a = 80: the left gives 100, and the right gives 101",
  ]
}

test "a side that fails still breaks the law" {
  lab = simplifying_lab([Trial { a: 52043 }], bug: :full_refund_fails)
  expect complaints(lab, "refund(a, a) = zero")
    == ["refund(a, a) = zero is broken when a = 0: the left fails, and the right gives 0"]
}

test "a wrong answer isn't simplified to a failure" {
  lab = amounts_lab("* /", "", [[71, 53]], Amounts { way: :usual })
  expect complaints(lab, "(a / b) * b = a")
    == ["(a / b) * b = a is broken when a = 1, b = 2: the left gives 0, and the right gives 1"]
}

test "one side that fails isn't simplified to two" {
  subject = Amounts { bug: :full_refund_fails, way: :usual }
  lab = amounts_lab("+ refund", "<=", [[999, 999, 999]], subject)
  law = "a + refund(b, c) = refund(a + b, c) if c <= b"
  expect complaints(lab, law)
    == ["{law} is broken when a = 1, b = 999, c = 999: the left fails, and the right gives 1"]
}

test "a change counts even if it breaks the law in another way" {
  lab = amounts_lab("/", "", [[5000]], Amounts { way: :zero_or_one_less })
  expect complaints(lab, "a / a = a")
    == ["a / a = a is broken when a = 4500: the left gives 1, and the right gives 4500"]
}

test "each value is simplified as its variable's type" {
  expect complaints(simplifying_lab([Trial { r: 25, a: 800 }]), "tax(r, a) = a")
    == ["tax(r, a) = a is broken when r = 10, a = 1: the left gives 0, and the right gives 1"]
}

test "each law gets 1,000 changes" {
  expect complaints(simplifying_lab([Trial { a: 5000 }], :one_less), "a = zero\na + a = a") == [
    "a = zero is broken when a = 4000: the left gives 4000, and the right gives 0",
    "a + a = a is broken when a = 4000: the left gives 8000, and the right gives 4000",
  ]
}

test "a change counts even if it isn't kept" {
  expect complaints(simplifying_lab([Trial { a: 5000 }], :zero_or_one_less), "a = zero")
    == ["a = zero is broken when a = 4500: the left gives 4500, and the right gives 0"]
}

test "a replay ends even if the simpler values go round in a circle" {
  expect complaints(simplifying_lab([Trial { a: 5000 }], :itself), "a = zero")
    == ["a = zero is broken when a = 5000: the left gives 5000, and the right gives 0"]
}

test "neither a search nor a law that passes asks for simpler values" {
  lab = simplifying_lab(pairs, :panics, :full_refund_fails)
  expect lab.replay(lab.parse("a + b = b + a")) == :passed

  options = Options { max_size: 5 }
  found = lab.discover(options)
  unsimplified = invoice_lab(Invoices { amounts: Amounts { bug: :full_refund_fails } }, pairs)
  expect found == unsimplified.discover(options)
  expect not found.laws.is_empty() and lab.replay_all("{found}") == []
}

test "simpler values still meet the condition, and no side is run on those that don't" {
  lab = simplifying_lab([Trial { a: 80, b: 70 }], bug: :overdraft_panics)
  law = "refund(a, b) = a if b < a"
  expect complaints(lab, law)
    == ["{law} is broken when a = 2, b = 1: the left gives 1, and the right gives 2"]
}

test "a variable that's only in the condition is simplified too" {
  expect complaints(simplifying_lab([Trial { a: 70, b: 80 }]), "a = zero if a < b")
    == ["a = zero if a < b is broken when a = 1, b = 2: the left gives 1, and the right gives 0"]
}

test "a change counts even if it doesn't meet the condition" {
  law = "a = limit if zero < a"
  expect complaints(simplifying_lab([Trial { a: 5000 }], :zero_or_one_less), law)
    == ["{law} is broken when a = 4500: the left gives 4500, and the right gives 100"]
}

test "a change that makes both sides fail isn't kept, whether or not the law allows that" {
  lab = simplifying_lab([Trial { a: 80 }], bug: :full_refund_fails)
  equation = "refund(a + a, a) = refund(a, zero) + a"
  expect complaints(lab, "{equation}\n{equation} unless both fail") == [
    "{equation} is broken when a = 1: the left gives 1, and the right gives 2",
    "{equation} unless both fail is broken when a = 1: the left gives 1, and the right gives 2",
  ]
}

test "a law that no one trial breaks isn't simplified" {
  lab = simplifying_lab(pairs, :panics, :full_refund_fails)
  law = "refund(a, a) = refund(b, b) unless both fail"
  expect complaints(lab, law) == [
    "{law} is broken by failing on every trial, as when a = 3, b = 9: the left fails, and the right fails",
  ]

  expect complaints(lab, "a = b if a < a")
    == ["a = b if a < a is broken, since no trial met its condition"]
}
