import laws { Lab, Law, LawError }
import ./amounts { amounts_lab, combinations }
import ./invoices { Invoices, Trial, invoice_lab }
import ./labs { complaints, lab_with_trials }
import ./subjects { Numbers, Value, numbers_lab, signature_of }

// A lab whose trials give x these values, and every other variable a zero or an empty list.
fn lab_with_x(names: Str, xs: [Int]) -> Lab<Numbers> {
  others: List<Value> = [:number(0), :number(0), :list([]), :list([]), :list([])]
  lab_with_trials(signature_of(names), Numbers {}, xs.map(x => [Value.number(x)] + others))
}

test "a law passes until the code changes, and then shows values that break it" (seed: Int) {
  law = numbers_lab("reverse").parse("reverse(reverse(xs)) = xs")
  expect numbers_lab("reverse", seed: seed).replay(law) == :passed

  :broken(found) = numbers_lab("reverse", :reverse_sorts, seed).replay(law) else panic("it passed")
  expect found.law == law and found.values.keys() == ["xs"]
  :list(xs) = found.values["xs"] else panic("xs isn't a list")
  expect not xs.is_sorted() and found.left == :list(xs.sorted()) and found.right == :list(xs)
}

test "one trial is enough to break a law, wherever it comes" {
  var xs = List.filled(5, 1)
  expect complaints(lab_with_x("*", xs), "x * x = x") == []
  xs[each(0..5)] = 3
  expect complaints(lab_with_x("*", xs), "x * x = x") == [
    "x * x = x is broken when x = number(3): the left gives number(9), and the right gives number(3)",
  ]
}

test "each broken law is shown, with the first trial that breaks it" {
  expect complaints(lab_with_x("+ 0 1", [0, 2, 3]), "0 = 1\nx + 0 = x\ny = x") == [
    "0 = 1 is broken: the left gives number(0), and the right gives number(1)",
    "y = x is broken when y = number(0), x = number(2): the left gives number(0), and the right gives number(2)",
  ]
}

test "a broken law is shown once for each of its lines, unless another line is refused" {
  lab = amounts_lab("cap", "", combinations(2))
  shown = "cap(a, b) = a is broken when a = 1, b = 0: the left gives 0, and the right gives 1"
  expect complaints(lab, "cap(a, b) = a\ncap(a, b) = a") == [shown, shown]
  expect lab.replay_all("cap(a, b) = a\ncap(a) = a") fails LawError {
    law: "cap(a) = a",
    problem: "`cap` takes 2 arguments",
  }
}

test "a comment has to be a whole line, and its `#` a word of its own" {
  lab = amounts_lab("cap", "")
  expect lab.replay_all("cap(a, a) = a # kept") fails LawError {
    problem: "`#` isn't described",
    ..,
  }

  expect lab.replay_all("#kept") fails LawError { problem: "expected `=` at column 6", .. }
}

test "a lone CR ends a line, even a comment" {
  lab = invoice_lab(Invoices {}, [Trial { a: 1, b: 2 }])
  expect lab.replay_all("# kept\ra + a = a\ra + b = b + a\r\n# more\ra + b = a\n")
      .map(shown => "{shown.law}")
    == ["a + a = a", "a + b = a"]
}

table Line     | words: Str {
  true_law     | "x + y = y + x"
  false_law    | "x + x = x"
  indented_law | " \tx + 1 = x "
  comment      | "# x = y"
  bare_comment | "#"
  blank        | ""
}

table LineEnding | characters: Str {
  lf             | "\n"
  cr_lf          | "\r\n"
  cr             | "\r"
}

test "every false law is shown, whatever is around it and however the lines end" (
  lines: List<(Line, LineEnding)>,
  last: Line,
  has_byte_order_mark: Bool,
) {
  var text = Text(if has_byte_order_mark { "\u{feff}" } else { "" })
  for (line, ending) in lines { text.add(line.words + ending.characters) }
  text.add(last.words)

  false_laws =
    (lines.map(((line, _)) => line) + [last]).filter(line => line is :false_law | :indented_law)
  expect lab_with_x("+ 1", [3]).replay_all(text).map(shown => "{shown.law}")
    == false_laws.map(line => "{line.words.trim()}")
}

test "a text with no laws passes" {
  expect complaints(numbers_lab("+"), each("", "# kept\r")) == []
}

test "a failure on one side breaks any law" {
  lab = lab_with_x("/ 1", [4, 0])
  law = lab.parse(each("x / x = 1", "x / x = 1 unless both fail"))
  :broken(found) = lab.replay(law) else panic("it passed")
  expect found.values["x"] == :number(0) and found.left is none and found.right == :number(1)
  expect lab.replay(Law { ..law, left: law.right, right: law.left }) is :broken(_)
}

test "a failure on both sides breaks a law unless it allows for that" {
  expect complaints(numbers_lab("+"), "x + y = y + x") == []
  lab = numbers_lab("+", :sum_fails_on_zero)
  :broken(found) = lab.replay(lab.parse("x + y = y + x")) else panic("it passed")
  expect found.left is none and found.right is none
  expect complaints(lab, "x + y = y + x unless both fail") == []
}

test "code that always fails doesn't pass" {
  law = "x / x = (x + x) / (x + x) unless both fail"
  expect complaints(numbers_lab("+ /"), law) == []
  [complaint] = complaints(numbers_lab("+ /", :division_always_fails), law) else panic("it passed")
  expect complaint.ends_with("the left fails, and the right fails")
}

test "one success is enough for a law that may fail" {
  var xs = List.filled(20, 0)
  xs[each(0, 19)] = 4
  expect complaints(lab_with_x("/ 1", xs), "x / x = (x / 1) / x unless both fail") == []
}

test "a law that's only broken by always failing says so" {
  expect complaints(lab_with_x("/ 0 1", [4, 5]), "x / 0 = 1 / 0 unless both fail") == [
    "x / 0 = 1 / 0 unless both fail is broken by failing on every trial, as when x = number(4): the left fails, and the right fails",
  ]

  expect complaints(numbers_lab("/ 0 1"), "0 / 0 = 1 / 0 unless both fail") == [
    "0 / 0 = 1 / 0 unless both fail is broken by failing on every trial: the left fails, and the right fails",
  ]
}

test "a law that no longer fits the signature is refused" {
  law = numbers_lab("sort").parse("sort(sort(xs)) = sort(xs)")
  expect numbers_lab("reverse").replay(law) fails LawError { problem: "`sort` isn't described", .. }
  expect numbers_lab("reverse").replay_all("{law}") fails LawError { .. }
  expect numbers_lab("sort").replay(Law { ..law, right: :variable("ws") }) fails LawError { .. }
  expect numbers_lab("sort").replay(Law { ..law, right: :variable("x") }) fails LawError { .. }
}
