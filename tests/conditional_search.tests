import laws { Condition, Discovery, Function, Lab, Options, Signature, Type }
import ./amounts { amounts_lab, combinations, drawn }
import ./labs { lab_with_trials, law_texts }
import ./subjects { Numbers, Value }

fn conditional(found: Discovery) -> List<Text> {
  found.laws.filter(law => law.condition is not none).map(law => "{law}")
}

test "laws with conditions are found, and leave the others as they were" {
  functions = each("+ cap refund", "refund cap +", "cap refund +")
  found = amounts_lab(functions, each("< <=", "<= <")).discover(Options { max_size: 5 })
  expect found.ending == :complete
  expect law_texts(found).has("cap(a, b) = a if a <= b")
    and law_texts(found).has("refund(a, b) + b = a if b <= a")
  expect found.laws.filter(law => law.condition is none)
    == amounts_lab(functions, "").discover(Options { max_size: 5 }).laws

  // The first doesn't need its condition, and the second holds under a wider one.
  expect not law_texts(found).has("a + b = b + a if a <= b")
  expect not law_texts(found).any(text => text.contains(" < "))
}

test "laws that follow from earlier ones are left out" {
  // So `cap(a, b) + c = a + c if a <= b` isn't here, and nor is `cap(a, b) = b if b <= a`.
  expect conditional(amounts_lab().discover(Options { max_size: 5 })) == [
    "cap(a, b) = a if a <= b",
    "cap(a, b + c) = a if a <= b",
    "refund(a, b) + b = a if b <= a",
    "refund(a, refund(a, b)) = b if b <= a",
    "a + refund(b, c) = refund(b + a, c) if c <= b",
  ]
}

test "a condition has to be met as often as min_successes asks" {
  lab = amounts_lab("cap", "<")
  plain = "cap(a, b) = cap(b, a)\ncap(a, a) = a"
  expect "{lab.discover(Options { max_size: 3, min_successes: 50 })}"
    == "{plain}\ncap(a, b) = a if a < b"
  found = lab.discover(Options { max_size: 3, min_successes: 51 })
  expect "{found}" == plain and found.ending == :complete
}

test "laws with conditions count towards max_laws" {
  found = amounts_lab("cap", "<").discover(Options { max_size: 3, min_successes: 50, max_laws: 2 })
  expect law_texts(found) == ["cap(a, b) = cap(b, a)", "cap(a, a) = a"]
  expect found.ending == :too_many_laws(3)
}

test "a condition that makes two variables the same has just one law" {
  expect conditional(amounts_lab("+ cap", "==").discover(Options { max_size: 5 }))
    == ["a = b if a == b"]
}

test "the wider condition stays, even if it's written the other way round" {
  found = amounts_lab("cap", each("< >=", ">= <")).discover(Options { max_size: 3 })
  expect conditional(found)[0] == "cap(a, b) = a if b >= a"
}

test "of two conditions that the same trials meet, the first stays" {
  (conditions, law) =
    each(("<= >=", "cap(a, b) = a if a <= b"), (">= <=", "cap(a, b) = a if b >= a"))
  found = amounts_lab("cap", conditions).discover(Options { max_size: 3 })
  expect conditional(found).filter(text => text.starts_with("cap(a, b) = a")) == [law]
}

test "a condition is searched under, even if one naming of another is met on the same trials" {
  trials = combinations(3).filter(trial => trial[0] != trial[2])
  found = amounts_lab("%", each("<= <", "< <=", "<"), trials).discover(Options { max_size: 3 })
  expect law_texts(found) == ["a % b = a if a < b"] and found.ending == :complete
}

test "the law of remainders is found on any seed, whichever condition comes first" {
  set_time_limit(120s)
  conditions = each("<= <", "< <=")
  trials = drawn(each(1..=100), 100)
  is_tied = conditions == "<= <" and trials.all(trial => trial[0] != trial[1])
  expect law_texts(amounts_lab("%", conditions, trials).discover())
    .has(if is_tied { "a % b = a if a <= b" } else { "a % b = a if a < b" })
}

test "an equation isn't given again under the same condition with its variables swapped" {
  options = Options { max_size: 3, max_condition_size: 4, pruning_effort: each(100, 0) }
  found = amounts_lab("fee join", "<=", combinations(2)).discover(options)
  expect found.ending == :complete
  expect law_texts(found) == ["fee(a) = fee(b)", "join(a, b) = join(b, a) if b <= fee(a)"]
}

test "with no room for a condition, the search is the one with none described" {
  options = Options { max_size: 5, max_condition_size: each(0, 1, 2) }
  expect amounts_lab().discover(options) == amounts_lab(conditions: "").discover(options)
}

test "the budget pays for conditions, and for each expression that's tried under one" {
  // Listing the conditions takes 3 arguments and 9 calls. Then there are 3 variables and 9 calls of
  // `cap`, which are each tried with no condition and again under `a < b`.
  budget = each(0..=37)
  found = amounts_lab("cap", "<").discover(Options { max_size: 3, budget })
  expect found.expressions_tried == min(budget, 36)
  expect found.ending == match budget {
    0..=17 => :out_of_budget(1)
    18..=35 => :out_of_budget(3)
    else => :complete
  }
}

test "an expression that fails where its condition is met isn't built on" {
  // Under `a <= b`, only `refund(a, a)` and `refund(b, a)` are kept at size 3.
  // Each is an argument of 6 calls of size 5.
  lab = amounts_lab("refund", "<=")
  cost = [3, 5].map(max_size => {
    lab.discover(Options { max_size }).expressions_tried
      - lab.discover(Options { max_size, max_condition_size: 0 }).expressions_tried
  })

  expect cost[1] - cost[0] == 2 * 6
}

// Its trials pair each list of up to three 0s and 1s with each n from 0 to 3.
fn take_lab() -> Lab<Numbers> {
  signature = Signature(
    [Type { name: "List", variables: ["xs"] }, Type { name: "Int", variables: ["n"] }],
    [
      Function { name: "length", takes: ["List"], returns: "Int" },
      Function { name: "take", takes: ["Int", "List"], returns: "List" },
    ],
    [Condition { name: "<=", takes: ["Int", "Int"] }],
  )

  var trials = List<List<Value>>()
  for length in 0..=3 {
    for bits in 0..1 << length {
      xs = List.filled_by(length, at => (bits >> at) & 1)
      for n in 0..=3 { trials.push([:list(xs), :number(n)]) }
    }
  }

  lab_with_trials(signature, Numbers {}, trials)
}

test "a condition's size has a limit of its own" {
  expect "{take_lab().discover(Options { max_size: 3, max_condition_size: 4 })}"
    == "take(n, xs) = xs if length(xs) <= n"

  expect take_lab().discover(Options { max_size: 3 }).laws == []
}

test "a condition of three arguments is only tried if it may have four symbols" {
  lab = amounts_lab("clamp", "between")
  found = lab.discover(Options { max_size: 4 })
  expect found.ending == :complete
  expect law_texts(found)
    == ["clamp(a, b, c) = clamp(b, a, c)", "clamp(a, b, a) = a", "clamp(a, a, b) = clamp(b, b, a)"]

  expect law_texts(lab.discover(Options { max_size: 4, max_condition_size: 4 }))
    .has("clamp(a, b, c) = a if between(b, a, c)")
}

test "a law only gets its condition if some trial shows that it's needed" {
  rising = combinations(2).filter(trial => trial[0] < trial[1])
  options = Options { max_size: 3 }
  expect law_texts(amounts_lab("cap", "<=", rising).discover(options)) == ["cap(a, b) = a"]
  expect law_texts(amounts_lab("cap", "<=", rising + [[1, 0]]).discover(options))
    == ["cap(a, b) = cap(b, a)", "cap(a, a) = a", "cap(a, b) = a if a <= b"]
}
