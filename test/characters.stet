// Tries every Unicode character as a name, and at the start and the end of one.

import laws { Expression, Function, Lab, Law, Signature, Subject, Type }

// Every call fails, so `replay_all` returns each law that it has read.
data Failing {}

Failing is Subject {
  fn evaluate(self, _name: Str, _arguments: [Int]) -> Int? { none }
  fn is_same(self, _a: Int, _b: Int) -> Bool { false }
}

// Returns false if the name is refused, and panics if it's accepted but doesn't read back.
fn is_usable(name: Str, argument_count: Size) -> Bool {
  function = Function { name, takes: List.filled(argument_count, Text("T")), returns: "T" }
  signature = Signature([Type { name: "T", variables: ["var"] }], [function]) catch _ {
    return false
  }

  side = Expression.call(name, List.filled(argument_count, Expression.variable("var")))
  law = Law { type_name: "T", left: side, right: side }
  if Lab(signature, Failing {}, _ => 0, 1).replay_all("{law}").map(broken => broken.law) != [law] {
    panic("`{law}` didn't read back")
  }

  true
}

fn main() {
  for code in 0..=0x10ffff {
    c = Char.of(u32(code)) else continue
    can_end = not c.is_space() and c is not '(' | ')' | ','
    can_begin = can_end and c != '\u{feff}'
    can_stand_alone = can_begin and c is not '=' | '#'
    if is_usable("{c}", 2) != can_stand_alone
        or is_usable("{c}a", 0) != can_begin
        or is_usable("a{c}", 0) != can_end {
      panic("a name with U+{code.hex(4)} was wrongly accepted or refused")
    }
  }
}
