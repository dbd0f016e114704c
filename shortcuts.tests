import ./enumeration { Candidate }
import ./fixtures { arithmetic, law }

// Keeps an expression and its parts, unless they're already known.
fn kept(edit catalog: Catalog, expression: Expression) -> Id {
  node = node_of(edit catalog, expression)
  symbol_count = expression.symbol_count()
  catalog.find(node) else catalog.keep(Candidate { node, type_name: "Int", symbol_count })
}

fn node_of(edit catalog: Catalog, expression: Expression) -> Node {
  match expression {
    :variable(name) => :variable(name)
    :call(name, arguments) => :call(name, arguments.map(argument => kept(edit catalog, argument)))
  }
}

// `known` has equalities between smaller expressions, which can't be used as rules.
fn follows(goal: Str, earlier: [Str], known: [Str] = [], effort: Size = 100) -> Bool {
  var catalog = Catalog(arithmetic()), rules = Rules()
  for text in earlier { rules.learn(law(text)) }
  for text in known {
    id = kept(edit catalog, law(text).right)
    node = node_of(edit catalog, law(text).left)
    catalog.equate(node, id)
  }

  id = kept(edit catalog, law(goal).right)
  node = node_of(edit catalog, law(goal).left)
  leads_to(rules, catalog, node, id, effort)
}

test "rules are chained at the top, within the effort" {
  earlier = ["x + y = y + x", "x + 0 = x"]
  expect follows("0 + -(z) = -(z)", earlier, effort: 2)
  expect not follows("0 + -(z) = -(z)", earlier, effort: 1)
}

test "new arguments are looked up" {
  associates = ["(x + y) + z = x + (y + z)"]
  expect follows("(x + z) + y = x + (y + z)", associates, ["z + y = y + z"])
  expect not follows("(x + z) + y = x + (y + z)", associates)
}

test "reaching some other expression isn't enough" {
  expect follows("y + 0 = y", ["x + 0 = x"]) and not follows("y + 0 = z", ["x + 0 = x"])
}

test "a pattern has to match in full" {
  expect follows("-(y) * -(y) = -(y)", ["x * x = x"])
  expect not follows("-(y) * -(z) = -(y)", ["x * x = x"])
  expect not follows("y + -(z) = y", ["x + 0 = x"]) and not follows("y + z = y", ["x + 0 = x"])
}

test "a rule with a condition isn't used" {
  expect not follows("y + 0 = y", ["x + 0 = x if even(x)"])
}
