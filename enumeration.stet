// Lists well-typed expressions a size at a time, building each from smaller ones that were kept.

import ./expressions { Expression }
import ./signatures { Signature }

// The position of a node in a Catalog.
internal type Id = Size

// The top of an expression, whose arguments are in a Catalog.
internal type Node = variable(Text) | call(Text, List<Id>)

internal data Candidate { node: Node, type_name: Text, symbol_count: Int }

// The expressions that larger ones may be built from.
internal type Catalog {
  internal readonly signature: Signature,
  internal readonly nodes: List<Node> = [],
  // Each node again, with its type and size.
  internal readonly kept: ProofOnly<List<Candidate>> = proof_only([]),
  // The ids for each type and symbol count. No list is empty.
  shelves: Map<Text, Map<Int, List<Id>>> = Map(),
  // The id of each node that was kept, or of the one that it's known to be the same as.
  ids: Map<Node, Id> = Map(),
}
  claim @kept.size == @nodes.size
  claim every id, node in @nodes { @kept[id].node == node }
  claim every candidate in @kept { is_well_typed(@signature, @kept, candidate) }
  claim every type_name, shelf in @shelves {
    every symbol_count, ids in shelf {
      every id in ids {
        id < @kept.size
          and @kept[id].type_name == type_name
          and @kept[id].symbol_count == symbol_count
      }
    }
  }

internal fn Catalog.new(take signature: Signature) -> Catalog { Catalog { signature } }

internal fn Catalog.keep(edit self, candidate: Candidate) -> Id {
  proved require is_well_typed(@signature, @kept, candidate)

  claim result == old @kept.size and @kept == old @kept + [candidate]
  claim @signature == old @signature

  id = @nodes.size
  @nodes.push(candidate.node)
  @kept = proof_only(@kept + [candidate])
  @ids[candidate.node] = id
  edit shelf = @shelves.get_or_insert(candidate.type_name, Map())
  shelf.get_or_insert(candidate.symbol_count, []).push(id)
  id
}

internal fn Catalog.equate(edit self, node: Node, id: Id) { @ids[node] = id }

internal fn Catalog.find(self, node: Node) -> Id? { try @ids.get(node) }

internal fn Catalog.expression(self, node: Node) -> Expression {
  claim every type_name: Text {
    if has_type(@signature, @kept, node, type_name) { @signature.has_type(result, type_name) }
  }

  match node {
    :variable(name) => :variable(name)
    // allow(may-not-terminate): each argument has fewer symbols than the node that holds it.
    :call(name, arguments) => :call(name, arguments.map(id => @expression(@nodes[id])))
  }
}

// Returns the first `limit` candidates that have this many symbols. It does no work for the rest,
// which may be too many to count.
internal fn Catalog.candidates(self, symbol_count: Int, limit: Int) -> List<Candidate> {
  claim every candidate in result { is_well_typed(@signature, @kept, candidate) }

  var found = List<Candidate>()
  if symbol_count == 1 {
    for variable in @signature.variables.first_items(limit) {
      node = Node.variable(variable.name)
      found.push(Candidate { node, type_name: variable.type_name, symbol_count })
    }
  }

  for function in @signature.functions {
    for arguments in take @argument_lists(function.takes, symbol_count - 1, limit - found.size) {
      node = Node.call(function.name, arguments)
      found.push(Candidate { node, type_name: function.returns, symbol_count })
    }
  }

  found
}

// Returns the first `limit` ways to fill these parameters with exactly `total` symbols.
fn Catalog.argument_lists(self, types: [Text], total: Int, limit: Int) -> List<List<Id>> {
  decreases types.size
  claim every ids in result { have_types(@kept, ids, types) }

  // Ruling out dead ends first keeps the work in proportion to what's returned.
  if limit == 0 or not @can_fill(types, total) { return [] }
  [first_type, ..] = types else return [[]]

  var lists = List<List<Id>>()
  for symbol_count, ids in @shelves[first_type] {
    // allow(deep-input): each parameter takes at least one of the `total` symbols.
    rests = @argument_lists(types[1..], total - symbol_count, limit - lists.size)
    if rests.is_empty() { continue }
    for id in ids {
      for rest in rests {
        lists.push([id] + rest)
        if lists.size == limit { return lists }
      }
    }
  }

  lists
}

fn Catalog.can_fill(self, types: [Text], total: Int) -> Bool {
  var sums = Set.of([0])
  for type_name in types {
    shelf = @shelves.get(type_name) else return false
    var longer = Set<Int>()
    for sum in sums {
      for symbol_count, _ in shelf {
        if sum + symbol_count <= total { longer.add(sum + symbol_count) }
      }
    }

    sums = longer
  }

  sums.has(total)
}

// The candidate is a variable of its type, or a call that gives its type, on kept expressions of
// the types that the function takes.
internal spec fn is_well_typed(
  signature: Signature,
  kept: [Candidate],
  candidate: Candidate,
) -> Bool {
  has_type(signature, kept, candidate.node, candidate.type_name)
}

spec fn has_type(signature: Signature, kept: [Candidate], node: Node, type_name: Str) -> Bool {
  match node {
    :variable(name) => signature.has_type(:variable(name), type_name)
    :call(name, ids) => any function in signature.functions {
      function.name == name
        and function.returns == type_name
        and have_types(kept, ids, function.takes)
    }
  }
}

spec fn have_types(kept: [Candidate], ids: [Id], types: [Text]) -> Bool {
  ids.size == types.size
    and every at, id in ids { id < kept.size and kept[id].type_name == types[at] }
}
