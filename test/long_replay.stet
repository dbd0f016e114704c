// Replays as many laws as a search gives by default, each of which spends all its changes on long
// lists.

import laws { Function, Lab, Signature, Subject, Type }

data Lists {}

Lists is Subject {
  fn evaluate(self, _name: Str, arguments: [List<Int>]) -> List<Int>? {
    arguments.flat_map(list => list)
  }

  fn is_same(self, a: List<Int>, b: List<Int>) -> Bool { a == b }

  fn simpler_values(self, _type_name: Str, list: List<Int>) -> List<List<Int>> {
    if list.is_empty() { [] } else { [[], list[1..]] }
  }
}

fn main() {
  signature = Signature(
    [Type { name: "List", variables: ["xs", "ys"] }],
    [Function { name: "++", takes: ["List", "List"], returns: "List" }],
  )

  lab = Lab(signature, Lists {}, _ => List.filled(2_000, 7))
  broken = lab.replay_all("xs ++ ys = ys\n".repeat(500))

  // Emptying xs would mend the law, so every second change is kept, and ys is never reached.
  if broken.size != 500 { panic("{broken.size} laws were broken") }
  for shown in broken {
    sizes = shown.values.map((_, list) => list.size)
    if sizes != [1_500, 2_000] { panic("the lists have the sizes {sizes}") }
  }

  Console.print("{broken.size} laws were simplified")
}
