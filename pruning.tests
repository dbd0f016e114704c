import ./fixtures { law }

fn follows(goal: Str, earlier: [Str], effort: Size = 100) -> Bool {
  var rules = Rules()
  for text in earlier { rules.learn(law(text)) }
  rules.imply(law(goal), effort, call => law(goal).condition == call)
}

const commutes = "x + y = y + x"
const associates = "(x + y) + z = x + (y + z)"

test "laws are chained, in either direction and at any depth" {
  expect follows("0 + x = x", [commutes, "x + 0 = x"])
  expect follows("-(z + (y + x)) = -(y + (x + z))", [commutes, associates])
}

test "a derivation may grow on the way" {
  distributes = "(x * y) + (x * z) = x * (y + z)"
  expect follows("(x + x) * y = x * (y + y)", ["x * y = y * x", distributes])
}

test "a rule may bring in a variable of its own" {
  expect follows("-(z) * 0 = (x + z) * 0", ["x * 0 = y * 0"])
}

test "a law that doesn't follow is kept" {
  expect not follows(associates, [commutes]) and not follows(commutes, [associates])
  expect not follows("x * y = y * x", [commutes, associates], 1 << 56)
  expect not follows("0 + x = x", ["x + 0 = x"])
}

test "a rule with a condition is only used where that's known to be met" {
  earlier = [commutes, "x + y = x if x <= y"]
  expect follows("-(y + z) = -(z) if z <= y", earlier)
  expect not follows(each("-(y + z) = -(z) if y <= z", "-(y + z) = -(z)"), earlier)
}

test "with no effort, nothing is derived" {
  expect not follows("0 + x = x", [commutes, "x + 0 = x"], 0)
}

test "a rule that copies a variable doesn't grow without end" {
  expect not follows("-(x) = -(y)", ["-(x + x) = -(x)"], 1 << 56)
}
