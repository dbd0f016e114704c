import ./signatures { Condition, Function, Type }

// Its names are chosen to be easy to misread.
fn awkward() -> Signature {
  Signature(
    [Type { name: "Int", variables: ["x", "unless", "?"] }, Type { name: "Bool" }],
    [
      Function { name: "even", takes: ["Int"], returns: "Bool" },
      Function { name: "[]", returns: "Int" },
      Function { name: "-1", returns: "Int" },
      Function { name: "-", takes: ["Int"], returns: "Int" },
      Function { name: "#of", takes: ["Int"], returns: "Int" },
      Function { name: "+", takes: ["Int", "Int"], returns: "Int" },
      Function { name: "==", takes: ["Int", "Int"], returns: "Int" },
      Function { name: "größer", takes: ["Int", "Int"], returns: "Int" },
      Function { name: "?:", takes: ["Int", "Int", "Int"], returns: "Int" },
    ],
    [Condition { name: "if", takes: ["Int"] }, Condition { name: "<", takes: ["Int", "Int"] }],
  ) catch e {
    panic("{e}")
  }
}

fn problem(text: Str) -> Text {
  _ = parse_law(awkward(), text) catch e { return e.problem }
  "none"
}

// Builds an Int expression, using up one pick for each symbol.
fn built(signature: Signature, edit picks: List<u8>) -> Expression {
  pick = Int(picks.pop() else 0) % 11
  if pick < 3 { return :variable(signature.variables[pick].name) }
  function = signature.functions[pick - 2]
  :call(function.name, function.takes.map(_ => built(signature, edit picks)))
}

test "a law reads back from its text" (
  left_picks: List<u8>,
  right_picks: List<u8>,
  may_fail: Bool,
) {
  signature = awkward()
  var for_left = copy left_picks.first_items(deepest_nesting - 1)
  var for_right = copy right_picks.first_items(deepest_nesting - 1)
  left = built(signature, edit for_left)
  law = Law { type_name: "Int", left, right: built(signature, edit for_right), may_fail }
  expect parse_laws(signature, "{law}") == [law]
}

test "extra spaces and parentheses are allowed" {
  expect "{parse_law(awkward(), " even( (x) )  =\teven(+(x,-1)) ")}" == "even(x) = even(x + -1)"
}

test "blank lines and comments are skipped" {
  laws = parse_laws(awkward(), "# Kept laws\r\n\n  \n#\n  #of(x) = x\r\n  # x = ?\nx = x + []")
  expect laws.map(law => "{law}") == ["#of(x) = x", "x = x + []"]
}

test "a file may begin with a byte order mark" {
  expect parse_laws(awkward(), "\u{feff}x = ?") == [parse_law(awkward(), "x = ?")]
}

test "text that isn't a law is refused" {
  expect problem("") == "expected an expression at column 1"
  expect problem("x") == "expected `=` at column 2"
  expect problem("x =") == "expected an expression at column 4"
  expect problem("x + x + x = x") == "expected `=` at column 7"
  expect problem("x = x = x") == "expected the law to end at column 7"
  expect problem("x = x unless") == "expected the law to end at column 7"
  expect problem("-(x = x") == "expected `)` at column 5"
  expect parse_laws(awkward(), "x = x\n x = y\n") fails LawError {
    law: "x = y",
    problem: "`y` isn't described",
  }
}

test "a law that doesn't fit the signature is refused" {
  expect problem("odd(x) = even(x)") == "`odd` isn't described"
  expect problem("x+x = x") == "`x+x` isn't described"
  expect problem("x = -(x, x)") == "`-` takes 1 argument"
  expect problem("x = größer") == "`größer` takes 2 arguments"
  expect problem("x = even(x)") == "`even(x)` has the type Bool, and not Int"
  expect problem("-(even(x)) = x") == "`even(x)` has the type Bool, and not Int"
}

test "nesting is limited" {
  nested = "-(".repeat(deepest_nesting - 1) + "x" + ")".repeat(deepest_nesting - 1)
  expect problem("{nested} = x") == "none"
  expect problem("-({nested}) = x") == "it's nested more than 100 deep"
  expect problem("(".repeat(100_000)) == "it's nested more than 100 deep"
}

test "a condition's arguments have to be well typed" {
  expect problem("x = x if if(even(x))") == "`even(x)` has the type Bool, and not Int"
}

test "a condition's nesting is limited too" {
  nested = "-(".repeat(deepest_nesting - 2) + "x" + ")".repeat(deepest_nesting - 2)
  law = parse_law(awkward(), "x = x if <({nested}, x)")
  expect parse_law(awkward(), "{law}") == law
  expect problem("x = x if -({nested}) < x") == "it's nested more than 100 deep"
  expect problem("x = x if " + "(".repeat(100_000)) == "it's nested more than 100 deep"
}

test "an operator is a level of nesting, even where it needs no parentheses" {
  // This has 51 levels of parentheses, but would print with 101.
  nested = "+(".repeat(51) + "x" + " + x, x)".repeat(51)
  expect problem("{nested} = x") == "it's nested more than 100 deep"
}

// The ways to put one more level around an expression's text.
table Layer       | before: Str | after: Str {
  parentheses     | "("         | ")"
  call            | "-("        | ")"
  prefix_operator | "+("        | ", x)"
  left_operand    | ""          | " + x"
  right_operand   | "x + "      | ""
}

type Layers = List<Layer> where 1 <= it.size <= 4

test "a text that's accepted prints as one that reads back the same" (
  layers: Layers,
  repeats: u8,
  is_on_left: Bool,
) {
  var side = Text("x"), is_infix = false
  for at in 0..Int(repeats) {
    layer = layers[at % layers.size]
    will_be_infix = layer is :left_operand | :right_operand
    if is_infix and will_be_infix { side = "({side})" }
    side = "{layer.before}{side}{layer.after}"
    is_infix = will_be_infix
  }

  law = parse_law(awkward(), if is_on_left { "{side} = x" } else { "x = {side}" }) catch e {
    expect repeats >= deepest_nesting and e.problem == "it's nested more than 100 deep"
    return
  }

  expect parse_laws(awkward(), "{law}") == [law]
}

test "no text causes a panic" (text: Text) { _ = problem(text) }
