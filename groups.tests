import random
import ./signatures { Function, Signature, Type }

// Arithmetic modulo 5, where dividing by zero fails. A fingerprint is the value modulo `buckets`.
data Clockwork { buckets: Int }

Clockwork is Subject {
  fn evaluate(self, name: Str, arguments: [Int]) -> Int? {
    match (name, arguments) {
      ("0", []) => 0
      ("+", [x, y]) => (x + y) % 5
      ("/", [x, y]) => try x.checked_div(y)
      else => panic("{name} can't take {arguments}")
    }
  }

  fn is_same(self, a: Int, b: Int) -> Bool { a == b }
  fn fingerprint(self, value: Int) -> u64 { u64(value % @buckets) }
}

test "groups agree with running every expression on every trial" {
  signature = Signature(
    [Type { name: "Int", variables: ["x", "y"] }],
    [
      Function { name: "0", returns: "Int" },
      Function { name: "+", takes: ["Int", "Int"], returns: "Int" },
      Function { name: "/", takes: ["Int", "Int"], returns: "Int" },
    ],
  )

  var rng = random.new(each(1, 2))
  trial_count = each(1, 4, 30)
  needed = trial_count.ceil_div(2)
  trials = Trials(signature, Clockwork { buckets: each(1, 2, 5) }, _ => rng.below(5), trial_count)
  var groups = Groups<Clockwork>.new(signature, trials.numbers()), behaviours = List<List<Int?>>()
  for size in 1..=7 {
    for candidate in groups.catalog.candidates(size, 100_000) {
      expression = groups.catalog.expression(candidate.node)
      behaviour = trials.values.map(values => trials.outcome(expression, values))
      placement = groups.place(trials, candidate, needed)
      if behaviour.count(outcome => outcome is not none) < needed {
        expect placement == :fails_too_often
      } else if behaviours.find(behaviour) is some(id) {
        expect placement == :same_as(id)
      } else {
        expect placement == :first_of_its_kind
        behaviours.push(behaviour)
      }
    }
  }

  expect groups.catalog.nodes.size == behaviours.size
}

test "one trial is enough to tell two expressions apart, wherever it comes" {
  signature = Signature([Type { name: "Int", variables: ["x", "y"] }], [])
  var values = List.filled(2 * 300, 0)
  values[each(0, 301, 599)] = 1
  trials =
    Trials(signature, Clockwork { buckets: 1 }, _ => values.pop() else panic("too many"), 300)
  var groups = Groups<Clockwork>.new(signature, trials.numbers())
  for candidate in groups.catalog.candidates(1, 2) { _ = groups.place(trials, candidate, 1) }
  expect groups.catalog.nodes.size == 2
}

test "only the chosen trials count" {
  signature = Signature([Type { name: "Int", variables: ["x", "y"] }], [])

  // x and y only differ in trial 1.
  var values: List<Int> = [3, 3, 2, 1, 0, 0]
  trials = Trials(signature, Clockwork { buckets: 1 }, _ => values.pop() else panic("too many"), 3)
  (first, group_count) = each((0, 1), (1, 2))
  var groups = Groups<Clockwork>.new(signature, [first, 2])
  for candidate in groups.catalog.candidates(1, 2) { _ = groups.place(trials, candidate, 2) }
  expect groups.catalog.nodes.size == group_count
}
