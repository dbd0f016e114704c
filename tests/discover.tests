import laws { Function, Lab, Options, Signature, Subject, SymbolCount, Type }
import random
import ./amounts { Amounts, amount_functions, combinations }
import ./labs { lab_with_trials, law_texts }
import ./subjects { numbers_lab }

fn laws_of(names: Str, max_size: Int) -> List<Text> {
  law_texts(numbers_lab(names).discover(Options { max_size }))
}

test "reversing a list twice gives it back" {
  found = numbers_lab("reverse").discover()
  expect "{found}" == "reverse(reverse(xs)) = xs" and found.ending == :complete
}

test "laws that follow from earlier ones are left out" {
  expect laws_of("[] ++ reverse", 7) == [
    "reverse([]) = []",
    "xs ++ [] = xs",
    "[] ++ xs = xs",
    "reverse(reverse(xs)) = xs",
    "(xs ++ ys) ++ zs = xs ++ (ys ++ zs)",
    "reverse(xs) ++ reverse(ys) = reverse(ys ++ xs)",
  ]

  expect laws_of("0 +", 7) == ["x + y = y + x", "x + 0 = x", "(x + y) + z = x + (y + z)"]
  expect laws_of("+ *", 7).has("(x * y) + (x * z) = x * (y + z)")
}

test "the form of a law with the least nesting is chosen" {
  expect laws_of(each("reverse ++", "++ reverse"), 5) == [
    "reverse(reverse(xs)) = xs",
    "(xs ++ ys) ++ zs = xs ++ (ys ++ zs)",
    "reverse(xs) ++ reverse(ys) = reverse(ys ++ xs)",
  ]
}

test "with no pruning effort, only instances are left out" {
  found = numbers_lab("0 +").discover(Options { max_size: 3, pruning_effort: 0 })
  expect "{found}" == "x + y = y + x\nx + 0 = x\n0 + x = x"
}

test "a little effort goes far, since pruning knows which smaller expressions are the same" {
  found = numbers_lab("0 +").discover(Options { pruning_effort: 2 })
  expect "{found}" == "x + y = y + x\nx + 0 = x\n(x + y) + z = x + (y + z)"
}

test "laws that may fail are used in pruning too" {
  // Without them, `first(xs ++ (xs ++ xs)) = first(xs) unless both fail` would be here too.
  expect laws_of("++ first", 6) == [
    "first(xs ++ xs) = first(xs) unless both fail",
    "(xs ++ ys) ++ zs = xs ++ (ys ++ zs)",
    "first(xs ++ (xs ++ ys)) = first(xs ++ ys) unless both fail",
    "first(xs ++ (ys ++ xs)) = first(xs ++ ys) unless both fail",
    "first(xs ++ (ys ++ ys)) = first(xs ++ ys) unless both fail",
  ]
}

test "laws can relate several types" {
  expect laws_of(":: first", 5) == ["first(x :: xs) = x"]
  expect laws_of("sort length", 4) == ["sort(sort(xs)) = sort(xs)", "length(sort(xs)) = length(xs)"]
}

// `less` takes a Count, which no function returns.
fn counting_lab(counts: List<Text>) -> Lab<Amounts> {
  types = [
    Type { name: "Amount", variables: ["a", "b"] },
    Type { name: "Count", variables: counts },
  ]
  signature = Signature(types, amount_functions("cap less"))
  lab_with_trials(signature, Amounts {}, combinations(2 + counts.size))
}

test "a function is left out if nothing gives one of the types that it takes" {
  found = counting_lab([]).discover()
  expect found.ending == :complete
  expect law_texts(found)
    == ["cap(a, b) = cap(b, a)", "cap(a, a) = a", "cap(a, cap(a, b)) = cap(a, b)"]

  expect law_texts(counting_lab(["n"]).discover())
    .has("cap(less(n, a), less(n, b)) = less(n, cap(a, b))")
}

test "a law whose sides can fail says so" {
  expect laws_of("++ first", 4) == ["first(xs ++ xs) = first(xs) unless both fail"]
}

test "expressions that always fail have no laws" {
  expect numbers_lab("/ 0 1", :division_always_fails).discover().laws == []
  expect laws_of("[] first", 7) == []
}

test "a law needs enough trials that succeed" {
  lab = numbers_lab("++ first")
  expect lab.discover(Options { max_size: 4, min_successes: 100 }).laws.size == 1
  expect lab.discover(Options { max_size: 4, min_successes: 199 }).laws == []
}

test "a law that never fails needs no more trials than there are" {
  found = numbers_lab("reverse").discover(Options { min_successes: 1000 })
  expect "{found}" == "reverse(reverse(xs)) = xs"
}

test "the budget runs out only if an expression is left untried" {
  // There are six variables, three reversed lists, and three that are reversed twice.
  budget = each(0..=13)
  found = numbers_lab("reverse").discover(Options { budget })
  expect found.expressions_tried == min(budget, 12)
  expect found.laws.size == if budget >= 10 { 1 } else { 0 }
  expect found.ending == match budget {
    0..=5 => :out_of_budget(1)
    6..=8 => :out_of_budget(2)
    9..=11 => :out_of_budget(3)
    else => :complete
  }
}

test "the text of a search that was cut short says so, and can be replayed" {
  lab = numbers_lab("reverse")
  text = "{lab.discover(Options { budget: 10 })}"
  expect text.lines()
    == ["reverse(reverse(xs)) = xs", "# The budget ran out at size 3, so there may be more laws."]

  expect lab.replay_all(text) == []
    and numbers_lab("reverse", :reverse_sorts).replay_all(text).size == 1
}

test "a search stops when it finds one law too many, and says so" {
  lab = numbers_lab("0 +")
  expect lab.discover(Options { max_laws: 3 }).ending == :complete
  found = lab.discover(Options { max_laws: 2 })
  expect found.ending == :too_many_laws(5)
  expect "{found}"
    == "x + y = y + x\nx + 0 = x\n# There are more laws of size 5 than max_laws allows."
  expect lab.discover(Options { max_laws: 0 }).laws == []
}

test "the largest options are safe" {
  found = numbers_lab("reverse sort").discover(Options { max_size: 100, budget: 1 << 56 })
  expect found.ending == :complete

  // Sizes 1, 3 and 5 have 6, 18 and 144 expressions.
  expect numbers_lab("+ *").discover(Options { max_size: 100, budget: 200 }).ending
    == :out_of_budget(7)
}

test "an empty signature has no laws" {
  found = Lab(Signature([], []), Measures {}, _ => panic("nothing to generate")).discover()
  expect found.laws == [] and found.ending == :complete and found.expressions_tried == 0
}

// Its one function counts up, and wraps around at `size`.
data Dial { size: Int }

Dial is Subject {
  fn evaluate(self, _name: Str, arguments: [Int]) -> Int? { (arguments[0] + 1) % @size }
  fn is_same(self, a: Int, b: Int) -> Bool { a == b }
}

test "the deepest law that any max_size allows reads back" {
  var max_size: SymbolCount = 1
  while SymbolCount.of(max_size + 1) is some(larger) { max_size = larger }
  turns = max_size - 1
  turn = Function { name: "turn", takes: ["Dial"], returns: "Dial" }
  signature = Signature([Type { name: "Dial", variables: ["d"] }], [turn])
  lab = Lab(signature, Dial { size: turns }, _ => 0, 1)
  found = lab.discover(Options { max_size })
  expect "{found}" == "turn(".repeat(turns) + "d" + ")".repeat(turns) + " = d"
  expect lab.parse("{found}") == found.laws[0] and lab.replay_all("{found}") == []
}

// Floats, which count as the same if they're close.
data Measures {}

Measures is Subject {
  fn evaluate(self, name: Str, arguments: [F64]) -> F64? {
    match (name, arguments) {
      ("nudge", [x]) => x + 0.6
      ("nan", [_]) => 0.0 / 0.0
      else => panic("{name} can't take {arguments}")
    }
  }

  fn is_same(self, a: F64, b: F64) -> Bool { (a - b).abs() < 1.0 }
}

fn measures_lab(name: Str, trials: [List<F64>]) -> Lab<Measures> {
  function = Function { name, takes: ["Length"], returns: "Length" }
  signature = Signature([Type { name: "Length", variables: ["a", "b"] }], [function])
  lab_with_trials(signature, Measures {}, trials)
}

// 50 trials, each with two lengths below 100.
fn lengths(edit rng: random.Rng) -> List<List<F64>> {
  List.filled_by(50, _ => List.filled_by(2, _ => 100.0 * rng.float()))
}

test "the user's comparison decides what's the same" {
  var rng = random.new(1)
  expect "{measures_lab("nudge", lengths(edit rng)).discover()}" == "nudge(a) = a"
  expect measures_lab("nan", lengths(edit rng)).discover().laws == []
}

test "a law that only held for one variable's values isn't returned" {
  // In the one trial, a is too large to be near anything, and `nudge(b) = b` holds.
  expect measures_lab("nudge", [[F64.infinity(), 0.0]]).discover().laws == []
}
