fn x() -> Expression { :variable("x") }
fn y() -> Expression { :variable("y") }
fn call(name: Str, take arguments: List<Expression> = []) -> Expression { :call(name, arguments) }

test "a call has parentheses, and a constant doesn't" {
  expect "{call("clamp", [x(), call("0"), call("abs", [y()])])}" == "clamp(x, 0, abs(y))"
}

test "a symbol goes between two arguments" {
  sum = call("+", [x(), y()])
  expect "{sum}" == "x + y"
  expect "{call("∪", [sum, call("*", [x(), call("[]")])])}" == "(x + y) ∪ (x * [])"
  expect "{call("max", [sum, x()])}" == "max(x + y, x)"
  expect "{call("*", [call("-", [sum]), x()])}" == "-(x + y) * x"
}

test "a law says if its sides may fail" {
  law = Law { type_name: "Int", left: call("/", [x(), y()]), right: x() }
  expect "{law}" == "x / y = x"
  expect "{Law { ..law, may_fail: true }}" == "x / y = x unless both fail"
}

test "every symbol is counted, and each variable is listed once" {
  left = call("+", [y(), call("+", [call("0"), y()])])
  expect left.symbol_count() == 5
  expect Law { type_name: "Int", left, right: call("+", [x(), y()]) }.variables() == ["y", "x"]
}
