// Searches at the largest size until a limit is reached, on functions that each strain one part of
// the search.

import laws { Condition, Discovery, Function, Lab, Options, Signature, Subject, Type }
import random

data Integers {}

Integers is Subject {
  fn evaluate(self, name: Str, arguments: [Int]) -> Int? {
    match (name, arguments) {
      ("+", [x, y]) => x + y
      ("min", [x, y]) => min(x, y)
      ("scramble", [x, y]) => ((x *% 6364136223846793005) ^ (x >> 17)) +% (y *% 48271) +% (y >> 23)
      ("choose", [x, y, z]) => if x % 2 == 0 { y } else { z }
      else => panic("{name} isn't evaluated")
    }
  }

  fn evaluate_condition(self, _name: Str, arguments: [Int]) -> Bool? {
    arguments is [x, y] and x < y
  }

  fn is_same(self, a: Int, b: Int) -> Bool { a == b }
  fn fingerprint(self, value: Int) -> u64 { u64.wrap(value) }
}

fn search(
  name: Str,
  argument_count: Size,
  max_laws: Size = 500,
  max_condition_size: Int = 0,
) -> Discovery {
  function = Function { name, takes: List.filled(argument_count, Text("Int")), returns: "Int" }
  less = Condition { name: "<", takes: ["Int", "Int"] }
  signature = Signature([Type { name: "Int", variables: ["x", "y", "z"] }], [function], [less])
  var rng = random.new(1)
  lab = Lab(signature, Integers {}, _ => rng.below(1_000_000))
  found = lab.discover(Options { max_size: 100, max_laws, max_condition_size })
  if not lab.replay_all("{found}").is_empty() { panic("a law of {name} didn't replay") }
  Console.print("{name}: {found.laws.size} laws, {found.expressions_tried} tried, {found.ending}")
  found
}

fn main() {
  // Nearly every expression equals another, and two laws account for them all.
  sums = search("+", 2)
  if sums.laws.map(law => "{law}") != ["x + y = y + x", "(x + y) + z = x + (y + z)"]
      or sums.ending is not :out_of_budget(_) {
    panic("+ gave {sums}")
  }

  // No two expressions are equal.
  scrambles = search("scramble", 2)
  if not scrambles.laws.is_empty() or scrambles.expressions_tried != 100_000 {
    panic("scramble gave {scrambles}")
  }

  // There's no end to the laws that pruning can't derive.
  choices = search("choose", 3, max_laws: 200)
  if choices.laws.size != 200 or choices.ending is not :too_many_laws(_) {
    panic("choose gave {choices.laws.size} laws")
  }

  // There are thousands of conditions to search under.
  sifted = search("scramble", 2, max_condition_size: 9)
  if not sifted.laws.is_empty() or sifted.expressions_tried != 100_000 {
    panic("scramble gave {sifted} with conditions")
  }

  // Many conditions are met on the same trials, so each equation is proposed under them all.
  shared_sums = search("+", 2, max_condition_size: 11)
  if shared_sums.laws != sums.laws or shared_sums.ending is not :out_of_budget(_) {
    panic("+ gave {shared_sums} with conditions")
  }

  // Listing the conditions takes the whole budget.
  if search("+", 2, max_condition_size: 100).ending != :out_of_budget(1) {
    panic("the largest conditions didn't use up the budget")
  }

  // There are only so many different expressions, so there are only so many conditions.
  least = search("min", 2, max_condition_size: 100)
  if least.ending != :complete or not "{least}".lines().has("min(x, y) = x if x < y") {
    panic("min gave {least}")
  }
}
