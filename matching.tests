import ./fixtures { arithmetic, law }

test "an instance is recognized either way round" {
  general = law("x + 0 = x")
  expect is_instance(law(each("x + 0 = x", "y + 0 = y", "0 + 0 = 0", "-(z) = -(z) + 0")), general)
  expect is_instance(law("y + (x * y) = (x * y) + y"), law("x + y = y + x"))
}

test "a variable stands for one expression on both sides" {
  expect not is_instance(law(each("x + 0 = y", "0 + x = x", "x * 0 = x")), law("x + 0 = x"))
  expect not is_instance(law("x + y = y + x"), law("x + x = x + x"))
}

test "a law about one type has no instances in another" {
  expect is_instance(law("v = u"), law("u = v"))
  expect not is_instance(law("x + 0 = x"), law("u = v"))
}

test "the same replacement has to give the condition" {
  general = law("x * y = x if x <= y")
  expect is_instance(law(each("y * x = y if y <= x", "-(z) = -(z) * 0 if -(z) <= 0")), general)
  expect not is_instance(
    law(each("x * y = x if y <= x", "x * y = x if even(x)", "x * x = x")),
    general,
  )
}

test "adding a condition to an instance leaves it one" {
  expect is_instance(law("y + 0 = y if even(y)"), law("x + 0 = x"))
}

test "a condition may only match one way round" {
  expect is_instance(law("x * y = y * x if y <= x"), law("x * y = y * x if x <= y"))
}

fn applies(text: Str, earlier: Str) -> Bool {
  only_applies(arithmetic(), law(text), [law(earlier)])
}

test "a law that's applied inside a larger expression is recognized" {
  expect applies("-(z + (y * x)) = -(z + y) if y <= x", "x * y = x if x <= y")
  expect applies("z + z = 0 + 0 if even(z)", "x = 0 if even(x)")
  expect applies("-(y * 0) = -(z * 0) if even(y)", "x * 0 = y * 0")
}

test "the rest of the sides, the condition and the type all have to match" {
  expect not applies("z + z = 0 + y if even(z)", "x = 0 if even(x)")
  expect not applies("y + z = y * 0 if even(z)", "x = 0 if even(x)")
  expect not applies("y + z = y + 0 if even(y)", "x = 0 if even(x)")
  expect not applies("-(x) = -(y) if even(x)", "u = v")
}

test "variables are replaced all at once" {
  swap = law("x = y")
  var bindings = Bindings()
  bindings["x"] = swap.right
  bindings["y"] = swap.left
  expect "{substitute(law("x + (y * z) = 0").left, bindings)}" == "y + (x * z)"
}
