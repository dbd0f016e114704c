import ./signatures { Function, Type }

fn lists() -> Signature {
  Signature(
    [Type { name: "Int", variables: ["x"] }, Type { name: "List", variables: ["xs", "ys"] }],
    [
      Function { name: "[]", returns: "List" },
      Function { name: "length", takes: ["List"], returns: "Int" },
      Function { name: "::", takes: ["Int", "List"], returns: "List" },
    ],
  ) catch e {
    panic("{e}")
  }
}

// Returns a catalog that has kept every expression up to a size.
fn catalog_of(signature: Signature, largest: Int) -> Catalog {
  var catalog = Catalog(signature)
  for size in 1..=largest {
    for candidate in catalog.candidates(size, 100_000) { _ = catalog.keep(candidate) }
  }

  catalog
}

fn texts(signature: Signature, size: Int, limit: Size = 100_000) -> List<Text> {
  catalog = catalog_of(signature, size - 1)
  catalog.candidates(size, limit).map(each => "{catalog.expression(each.node)}")
}

test "only well-typed expressions are listed" {
  expect texts(lists(), 1) == ["x", "xs", "ys", "[]"]
  expect texts(lists(), 2) == ["length(xs)", "length(ys)", "length([])"]
  expect texts(lists(), 3) == ["x :: xs", "x :: ys", "x :: []"]
  expect texts(lists(), 4).first_items(5) == [
    "length(x :: xs)", "length(x :: ys)", "length(x :: [])", "length(xs) :: xs", "length(xs) :: ys",
  ]
}

test "every binary tree is listed once" {
  plus = Function { name: "+", takes: ["Int", "Int"], returns: "Int" }
  signature = Signature([Type { name: "Int", variables: ["x"] }], [plus])
  for operators, catalan in [1, 1, 2, 5, 14, 42, 132] {
    trees = texts(signature, 2 * operators + 1)
    expect trees.size == catalan and Set.of(trees).size == catalan
    expect texts(signature, 2 * operators + 2) == []
  }
}

test "a limit only cuts the list short" {
  size = each(1..=7)
  all = texts(lists(), size)
  for limit in 0..=all.size + 1 { expect texts(lists(), size, limit) == all.first_items(limit) }
}

test "a huge level costs no more than the part that's asked for" {
  types = [Type { name: "Int", variables: ["x", "y", "z"] }, Type { name: "Void" }]
  wide = Function { name: "wide", takes: List.filled(40, Text("Int")), returns: "Int" }
  impossible = Function { name: "impossible", takes: wide.takes[1..] + ["Void"], returns: "Int" }
  expect texts(Signature(types, [impossible, wide]), 41, 10).size == 10
}
