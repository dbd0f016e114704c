import laws { Options }
import ./amounts { Amounts, amounts_lab }
import ./invoices { Invoices, SimplerInvoices, Trial, Way, invoice_lab }

const long_invoice = Trial { a: 52043, i: [93257, 93277, 59993, 8045, 4582, 0] }
const pairs: List<Trial> = [Trial { a: 3, b: 9 }, Trial { a: 80, b: 70 }, Trial { a: 1, b: 100 }]

// Returns what's said after each law that's broken.
fn complaints(kept: Str, trials: [Trial], way: Way = :usual) -> List<Text> {
  invoice_lab(SimplerInvoices { way }, trials)
    .replay_all(kept)
    .map(shown => "{shown}".trim_prefix("{shown.law} is broken "))
}

test "a counterexample is cut down to what shows the bug" {
  lab = invoice_lab(SimplerInvoices {}, [long_invoice])
  law = lab.parse("total(add_line(a, i)) = a + total(i)")
  :broken(shown) = lab.replay(law) else panic("it passed")
  expect "{shown}"
    == "{law} is broken when a = 1, i = [0, 0, 0, 0, 0]: the left gives 0, and the right gives 1"
}

test "with no way to simplify, the trial's own values are shown" {
  lab = invoice_lab(Invoices {}, [long_invoice])
  law = lab.parse("total(add_line(a, i)) = a + total(i)")
  :broken(shown) = lab.replay(law) else panic("it passed")
  expect shown.values.values() == [:number(long_invoice.a), :invoice(long_invoice.i)]
  expect shown.left == :number(259154) and shown.right == :number(311197)
}

test "the first trial that breaks a law is simplified, in the order of the law's variables" {
  expect complaints("cap(a + b, limit) = a + b\ncap(b + a, limit) = b + a", pairs) == [
    "when a = 31, b = 70: the left gives 100, and the right gives 101",
    "when b = 21, a = 80: the left gives 100, and the right gives 101",
  ]
}

test "a side that fails still breaks the law" {
  expect complaints("refund(a, a) = zero", [Trial { a: 52043 }])
    == ["when a = 0: the left fails, and the right gives 0"]
}

// Replays a law of amounts on one trial, and returns what's said after the law.
fn complaint(law: Str, trial: List<Int>, way: Way = :usual) -> Text {
  lab = amounts_lab("+ * / refund", "<=", [trial], Amounts { way })
  [shown] = lab.replay_all(law) else panic("it passed")
  "{shown}".trim_prefix("{law} is broken ")
}

test "a wrong answer isn't simplified to a failure" {
  expect complaint("(a / b) * b = a", [71, 53])
    == "when a = 1, b = 2: the left gives 0, and the right gives 1"
}

test "one side that fails isn't simplified to two" {
  expect complaint("a + refund(b, c) = refund(a + b, c) if c <= b", [999, 999, 999])
    == "when a = 1, b = 999, c = 999: the left fails, and the right gives 1"
}

test "a change counts even if it breaks the law in another way" {
  expect complaint("a / a = a", [5000], :zero_or_one_less)
    == "when a = 4500: the left gives 1, and the right gives 4500"
}

test "each value is simplified as its variable's type" {
  expect complaints("tax(r, a) = a", [Trial { r: 25, a: 800 }])
    == ["when r = 10, a = 1: the left gives 0, and the right gives 1"]
}

test "each law gets 1,000 changes" {
  expect complaints("a = zero\na + a = a", [Trial { a: 5000 }], :one_less) == [
    "when a = 4000: the left gives 4000, and the right gives 0",
    "when a = 4000: the left gives 8000, and the right gives 4000",
  ]
}

test "a change counts even if it isn't kept" {
  expect complaints("a = zero", [Trial { a: 5000 }], :zero_or_one_less)
    == ["when a = 4500: the left gives 4500, and the right gives 0"]
}

test "a replay ends even if the simpler values go round in a circle" {
  expect complaints("a = zero", [Trial { a: 5000 }], :itself)
    == ["when a = 5000: the left gives 5000, and the right gives 0"]
}

test "neither a search nor a law that passes asks for simpler values" {
  lab = invoice_lab(SimplerInvoices { way: :panics }, pairs)
  expect lab.replay(lab.parse("a + b = b + a")) == :passed

  options = Options { max_size: 5 }
  found = lab.discover(options)
  expect found == invoice_lab(Invoices {}, pairs).discover(options)
  expect not found.laws.is_empty() and lab.replay_all("{found}") == []
}

test "simpler values still meet the condition, and no side is run on those that don't" {
  lab = invoice_lab(SimplerInvoices { panics_on_overdraft: true }, [Trial { a: 80, b: 70 }])
  expect lab.replay_all("refund(a, b) = a if b < a").map(shown => "{shown}") == [
    "refund(a, b) = a if b < a is broken when a = 2, b = 1: the left gives 1, and the right gives 2",
  ]
}

test "a variable that's only in the condition is simplified too" {
  expect complaints("a = zero if a < b", [Trial { a: 70, b: 80 }])
    == ["when a = 1, b = 2: the left gives 1, and the right gives 0"]
}

test "a change counts even if it doesn't meet the condition" {
  expect complaints("a = limit if zero < a", [Trial { a: 5000 }], :zero_or_one_less)
    == ["when a = 4500: the left gives 4500, and the right gives 100"]
}

test "a change that makes both sides fail isn't kept, whether or not the law allows that" {
  equation = "refund(a + a, a) = refund(a, zero) + a"
  expect complaints("{equation}\n{equation} unless both fail", [Trial { a: 80 }]) == [
    "when a = 1: the left gives 1, and the right gives 2",
    "when a = 1: the left gives 1, and the right gives 2",
  ]
}

test "a law that no one trial breaks isn't simplified" {
  expect complaints("refund(a, a) = refund(b, b) unless both fail", pairs, :panics)
    == ["by failing on every trial, as when a = 3, b = 9: the left fails, and the right fails"]

  lab = invoice_lab(SimplerInvoices { way: :panics }, pairs)
  expect lab.replay_all("a = b if a < a").map(shown => "{shown}")
    == ["a = b if a < a is broken, since no trial met its condition"]
}
