// Finds the laws of a small drawing library, and then uses them to catch a bug in a later version.

import laws { Function, Lab, Options, Signature, Subject, Type }
import random

// The drawing library. A picture is the set of cells that are inked.

type Picture = Set<(Int, Int)>
type Version = original | buggy

fn mirror(picture: Picture) -> Picture { Set.of(picture.map(((x, y)) => (-x, y))) }

fn turn(picture: Picture) -> Picture { Set.of(picture.map(((x, y)) => (-y, x))) }

// The buggy version loses whatever slides past the left edge of its canvas.
fn slide(distance: Int, picture: Picture, version: Version) -> Picture {
  cells = picture.map(((x, y)) => (x + distance, y))
  Set.of(cells.filter(((x, _)) => version == :original or x >= -6))
}

// What the package needs to know about it.

type Value = distance(Int) | picture(Picture)

Value is Shown {
  fn text(self) -> Text {
    match self {
      :distance(cells) => "{cells}"
      :picture(picture) => "{picture.keys().sorted()}"
    }
  }
}

data Drawing { version: Version }

Drawing is Subject {
  fn evaluate(self, name: Str, arguments: [Value]) -> Value? {
    match (name, arguments) {
      ("blank", []) => :picture(Set())
      ("over", [:picture(p), :picture(q)]) => :picture(p.union(q))
      ("mirror", [:picture(p)]) => :picture(mirror(p))
      ("turn", [:picture(p)]) => :picture(turn(p))
      ("slide", [:distance(d), :picture(p)]) => :picture(slide(d, p, @version))
      ("+", [:distance(d), :distance(e)]) => :distance(d + e)
      else => panic("{name} isn't evaluated")
    }
  }

  fn is_same(self, a: Value, b: Value) -> Bool { a == b }
}

fn generate(type_name: Str, edit rng: random.Rng) -> Value {
  if type_name == "Distance" { return :distance(rng.between(-5, 5)) }
  :picture(Set.of(List.filled_by(rng.below(4), _ => (rng.between(-3, 3), rng.between(-3, 3)))))
}

fn lab_for(version: Version) -> Lab<Drawing> {
  signature = Signature(
    [
      Type { name: "Picture", variables: ["p", "q", "r"] },
      Type { name: "Distance", variables: ["d", "e", "f"] },
    ],
    [
      Function { name: "blank", returns: "Picture" },
      Function { name: "over", takes: ["Picture", "Picture"], returns: "Picture" },
      Function { name: "mirror", takes: ["Picture"], returns: "Picture" },
      Function { name: "turn", takes: ["Picture"], returns: "Picture" },
      Function { name: "slide", takes: ["Distance", "Picture"], returns: "Picture" },
      Function { name: "+", takes: ["Distance", "Distance"], returns: "Distance" },
    ],
  )

  var rng = random.new(2027)
  Lab(signature, Drawing { version }, type_name => generate(type_name, edit rng))
}

fn main() {
  // A project would paste this text into a test.
  kept = "{lab_for(:original).discover(Options { max_size: 5 })}"
  Console.print("The laws of the original version:\n{kept}\n\nReplayed against the buggy version:")
  for counterexample in lab_for(:buggy).replay_all(kept) { Console.print("{counterexample}") }
}
