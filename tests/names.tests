// Checks that a law's text reads back, whatever names a Signature has accepted.

import laws { Condition, Expression, Function, Lab, Law, Signature, SignatureError, Subject, Type }

// Every call fails, so `replay_all` returns each law that it has read.
data Failing {}

Failing is Subject {
  fn evaluate(self, _name: Str, _arguments: [Int]) -> Int? { none }
  fn evaluate_condition(self, _name: Str, _arguments: [Int]) -> Bool? { none }
  fn is_same(self, _a: Int, _b: Int) -> Bool { false }
}

// What a name stands for: a variable, or a function of this many arguments.
type Arity = Int where 0 <= it <= 3
data Symbol { name: Text, arity: Arity? }

fn failing_lab(symbols: [Symbol], conditions: [Condition] = []) -> Lab<Failing>
    fails SignatureError {
  variables = symbols.filter(symbol => symbol.arity is none).map(symbol => symbol.name)
  functions = symbols.filter_map(symbol => {
    Function { name: symbol.name, takes: List.filled(try symbol.arity, Text("T")), returns: "T" }
  })

  Lab(Signature([Type { name: "T", variables }], functions, conditions), Failing {}, _ => 0, 1)
}

fn expect_to_read_back(lab: Lab<Failing>, law: Law) {
  expect lab.parse("{law}") == law
  expect lab.replay_all("{law}\n{law}").map(broken => broken.law) == [law, law]
}

// Pieces that mean something to the notation, or to code that splits and trims text.
const pieces: List<Text> = [
  "x",
  "if",
  "unless",
  "both",
  "fail",
  "=",
  "#",
  "+",
  "-",
  "0",
  "∪",
  "é",
  "\u{301}",
  "\"",
  "\\",
  "//",
  "(",
  ")",
  ",",
  " ",
  "\r",
  "\u{0}",
  "\u{b}",
  "\u{1c}",
  "\u{85}",
  "\u{a0}",
  "\u{200b}",
  "\u{feff}",
]

type Piece = known(u8) | other(Char)
type Spelling = List<Piece> where it.size <= 3

fn spelled(spelling: Spelling) -> Text {
  spelling
    .map(piece => match piece {
      :known(at) => pieces[Int(at) % pieces.size]
      :other(c) => "{c}"
    })
    .join("")
}

// Uses up one pick for each symbol, and then uses the first symbol, which is a variable.
fn built(symbols: [Symbol], edit picks: List<u8>) -> Expression {
  symbol = symbols[Int(picks.pop() else 0) % symbols.size]
  arity = symbol.arity else return :variable(symbol.name)
  :call(symbol.name, List.filled_by(arity, _ => built(symbols, edit picks)))
}

type Picks = List<u8> where it.size <= 30

test "a law reads back, with any names that are accepted" (
  wanted: List<(Spelling, Arity?)>,
  left_picks: Picks,
  right_picks: Picks,
  may_fail: Bool,
) {
  var symbols: List<Symbol> = [Symbol { name: "x", arity: none }]
  for (spelling, arity) in wanted {
    symbol = Symbol { name: spelled(spelling), arity }
    _ = failing_lab(symbols + [symbol]) catch _ { continue }
    symbols.push(symbol)
  }

  var for_left: List<u8> = copy left_picks, for_right: List<u8> = copy right_picks
  left = built(symbols, edit for_left)
  law = Law { type_name: "T", left, right: built(symbols, edit for_right), may_fail }
  expect_to_read_back(failing_lab(symbols), law)
}

test "a law with a condition reads back, whichever of its names is awkward" {
  name = pieces[each(0..pieces.size)]
  takes = List.filled(each(1, 2, 3), Text("T"))
  y = Expression.variable("y")
  plain: List<Symbol> = [Symbol { name: "y", arity: none }, Symbol { name: "*", arity: 2 }]
  lab = failing_lab(plain, [Condition { name, takes }]) catch :unwritable_name(_) { return }
  expect_conditions_to_read_back(lab, name, takes.size, y)

  arities: List<Arity?> = [none, 0, 1, 2]
  for arity in arities {
    used: Expression = if arity is some(count) {
      :call(name, List.filled(count, y))
    } else {
      :variable(name)
    }

    for condition in ["<", "p"] {
      other = failing_lab(plain + [Symbol { name, arity }], [Condition { name: condition, takes }])
      expect_conditions_to_read_back(other, condition, takes.size, used)
    }
  }
}

// Puts `used` on each side of the `if`, with and without parentheses.
fn expect_conditions_to_read_back(lab: Lab<Failing>, name: Str, arity: Size, used: Expression) {
  parts: List<Expression> = [used, :call("*", [used, used])]
  for side in parts {
    for argument in parts {
      condition = Expression.call(name, List.filled(arity, argument))
      expect_to_read_back(lab, Law { type_name: "T", left: side, right: side, condition })
    }
  }
}

test "a name of one or two awkward pieces is refused, or reads back in every position" {
  first = pieces[each(0..pieces.size)]
  others: List<Symbol> = [
    Symbol { name: "y", arity: none },
    Symbol { name: "f", arity: 2 },
    Symbol { name: "*", arity: 2 },
  ]

  y = Expression.variable("y")
  arities: List<Arity?> = [none, 0, 1, 2, 3]
  for name in [first] + pieces.map(second => first + second) {
    for arity in arities {
      lab = failing_lab(others + [Symbol { name, arity }]) catch :unwritable_name(_) { continue }
      used: Expression = if arity is some(count) {
        :call(name, List.filled(count, y))
      } else {
        :variable(name)
      }

      sides: List<Expression> = [used, :call("f", [used, used]), :call("*", [used, used])]
      for side in sides {
        for may_fail in [false, true] {
          expect_to_read_back(lab, Law { type_name: "T", left: side, right: side, may_fail })
        }
      }
    }
  }
}
