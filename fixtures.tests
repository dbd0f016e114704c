// Lets a test write its laws as text.

import ./expressions { Law }
import ./reading
import ./signatures { Condition, Function, Signature, Type }

pub fn arithmetic() -> Signature {
  Signature(
    [
      Type { name: "Int", variables: ["x", "y", "z"] },
      Type { name: "Unit", variables: ["u", "v"] },
    ],
    [
      Function { name: "0", returns: "Int" },
      Function { name: "-", takes: ["Int"], returns: "Int" },
      Function { name: "+", takes: ["Int", "Int"], returns: "Int" },
      Function { name: "*", takes: ["Int", "Int"], returns: "Int" },
    ],
    [Condition { name: "<=", takes: ["Int", "Int"] }, Condition { name: "even", takes: ["Int"] }],
  ) catch e {
    panic("{e}")
  }
}

pub fn law(text: Str) -> Law {
  reading.parse_law(arithmetic(), text) catch e { panic("{e}") }
}
