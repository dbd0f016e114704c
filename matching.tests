import ./fixtures { law }

test "an instance is recognized either way round" {
  general = law("x + 0 = x")
  expect is_instance(law(each("x + 0 = x", "y + 0 = y", "0 + 0 = 0", "-(z) = -(z) + 0")), general)
  expect is_instance(law("y + (x * y) = (x * y) + y"), law("x + y = y + x"))
}

test "a variable stands for one expression on both sides" {
  expect not is_instance(law(each("x + 0 = y", "0 + x = x", "x * 0 = x")), law("x + 0 = x"))
  expect not is_instance(law("x + y = y + x"), law("x + x = x + x"))
}

test "a law about one type has no instances in another" {
  expect is_instance(law("v = u"), law("u = v"))
  expect not is_instance(law("x + 0 = x"), law("u = v"))
}

test "variables are replaced all at once" {
  swap = law("x = y")
  var bindings = Bindings()
  bindings["x"] = swap.right
  bindings["y"] = swap.left
  expect "{substitute(law("x + (y * z) = 0").left, bindings)}" == "y + (x * z)"
}
