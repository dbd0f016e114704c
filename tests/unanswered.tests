// A subject only has to answer conditions once one is run.

import laws { Lab, Options, Signature, Subject, Type }
import random
import runtime
import sim
import tasks
import ./amounts { Amounts, amount_conditions, amount_functions }
import ./labs { law_texts }

// Has no `evaluate_condition` method.
data Unanswering {}

Unanswering is Subject {
  fn evaluate(self, name: Str, arguments: [Int]) -> Int? { Amounts {}.evaluate(name, arguments) }
  fn is_same(self, a: Int, b: Int) -> Bool { a == b }
}

fn unanswering_lab() -> Lab<Unanswering> {
  types = [Type { name: "Amount", variables: ["a", "b"] }]
  signature = Signature(types, amount_functions("cap"), amount_conditions("<="))
  var rng = random.new(1)
  Lab(signature, Unanswering {}, _ => rng.below(5))
}

test "a search or a replay that runs no condition needs no answers" {
  lab = unanswering_lab()
  expect law_texts(lab.discover(Options { max_size: 3, max_condition_size: 0 }))
    == ["cap(a, b) = cap(b, a)", "cap(a, a) = a"]
  expect lab.replay_all("cap(a, a) = a") == []
}

test "a replay that runs a condition panics, and names the method that's missing" {
  lab = unanswering_lab()
  sim.allow_panics(1)
  _ = tasks.isolated(() => lab.replay_all("cap(a, b) = a if a <= b")) catch tasks.StopReport(_) {
    expect runtime.last_stop() is some(stop) and stop.message.contains("`evaluate_condition`")
    return
  }

  panic("it didn't panic")
}
