const number = Type { name: "Int", variables: ["x", "y"] }

fn constant(name: Str) -> Function { Function { name, returns: "Int" } }

test "variables keep their order and know their types" {
  signature =
    Signature([number, Type { name: "Bool" }, Type { name: "List", variables: ["xs"] }], [])
  expect signature.variables.map(each => "{each.name}: {each.type_name}")
    == ["x: Int", "y: Int", "xs: List"]
}

test "a function can only use types that are described" {
  expect Signature(
    [number],
    [Function { name: "f", takes: ["Int", "List"], returns: "Int" }],
  ) fails :unknown_type("List")

  expect Signature([number], [Function { name: "f", returns: "int" }]) fails :unknown_type("int")
}

test "a name means one thing" {
  expect Signature([number, Type { name: "Int" }], []) fails :duplicate_type("Int")
  expect Signature([number], [constant("0"), constant("0")]) fails :duplicate_name("0")
  expect Signature([number], [constant("x")]) fails :duplicate_name("x")
  expect Signature([number, Type { name: "Size", variables: ["y"] }], []) fails :duplicate_name("y")
}

test "a name that couldn't be read back is refused" {
  name = each("", "=", "#", "a b", "a\nb", "f(", ")", "a,b", "\u{feff}", "\u{feff}x", "\u{feff}#")
  expect Signature([number], [constant(name)]) fails :unwritable_name(_)
  expect Signature([Type { name: "Int", variables: [name] }], []) fails :unwritable_name(_)
}

test "any other name is allowed" {
  name = each("==", "[]", "-1", "Shape.area", "größe", "∪", "Int", "x\u{feff}")
  expect Signature([number], [constant(name)]).functions == [constant(name)]
}

fn question(name: Str, type_name: Str = "Int") -> Condition {
  Condition { name, takes: [type_name] }
}

test "conditions keep their order, and may have any name that a function may" {
  conditions = [question("if"), question("<="), question("is_even")]
  expect Signature([number], [], conditions).conditions == conditions
  expect Signature(
    [number],
    [],
    [question(each("", "=", "#", "a b", "f("))],
  ) fails :unwritable_name(_)
}

test "a condition can't share a name, or take a type that isn't described" {
  name = each("x", "0", "odd")
  expect Signature(
    [number],
    [constant("0")],
    [question("odd"), question(name)],
  ) fails :duplicate_name(_)
  expect Signature([number], [], [question("is_empty", "List")]) fails :unknown_type("List")
}

fn refusal(types: [Type], functions: [Function], conditions: [Condition]) -> Text {
  _ = Signature(types, functions, conditions) catch e { return "{e}" }
  "none"
}

test "a refusal says what's wrong, and calls a condition a function" {
  amount = Type { name: "Amount" }
  cap = Function { name: "cap", takes: ["Amount", "Amount"], returns: "Amount" }
  expect refusal([amount, amount], [], []) == "the type `Amount` is described twice"
  expect refusal([amount], [cap], [question("cap", "Amount")])
    == "more than one function or variable is named `cap`"
  expect refusal([amount], [], [question("is_high", "Rate")])
    == "a function uses the type `Rate`, which isn't described"
}
