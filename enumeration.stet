// Lists well-typed expressions a size at a time, building each from smaller ones that were kept.

import ./expressions { Expression }
import ./signatures { Signature }

// The position of a node in a Catalog.
internal type Id = Size

// The top of an expression, whose arguments are in a Catalog.
internal type Node = variable(Text) | call(Text, List<Id>)

internal data Candidate { node: Node, type_name: Text, symbol_count: Int }

// The expressions that larger ones may be built from.
internal type Catalog {
  internal readonly signature: Signature,
  internal readonly nodes: List<Node> = [],
  // Each node again, with its type and size.
  internal readonly kept: ProofOnly<List<Candidate>> = proof_only([]),
  // The ids for each type and symbol count. No list is empty.
  shelves: Map<Text, Map<Int, List<Id>>> = Map(),
  // The id of each node that was kept, or of the one that it's known to be the same as.
  ids: Map<Node, Id> = Map(),
}
  claim @kept.size == @nodes.size
  claim every id, node in @nodes { @kept[id].node == node }
  claim every candidate in @kept { is_buildable(@signature, @kept, candidate) }
  claim every candidate in @kept { candidate.symbol_count >= 1 }
  // Each id is on the right shelf, and none is missing.
  claim every type_name, shelf in @shelves {
    every symbol_count, ids in shelf {
      every id in ids {
        id < @kept.size
          and @kept[id].type_name == type_name
          and @kept[id].symbol_count == symbol_count
      }
    }
  }
  claim every id, candidate in @kept {
    @shelves.get(candidate.type_name) is some(shelf)
      and shelf.get(candidate.symbol_count) is some(ids)
      and ids.has(id)
  }

internal fn Catalog.new(take signature: Signature) -> Catalog { Catalog { signature } }

internal fn Catalog.keep(edit self, candidate: Candidate) -> Id {
  proved require is_buildable(@signature, @kept, candidate)

  claim result == old @kept.size and @kept == old @kept + [candidate]
  claim @signature == old @signature

  // It can only be part of something larger.
  claim every other: Candidate {
    if other.symbol_count <= candidate.symbol_count {
      is_buildable(@signature, @kept, other) == is_buildable(@signature, old @kept, other)
    }
  }

  id = @nodes.size
  @nodes.push(candidate.node)
  @kept = proof_only(@kept + [candidate])
  @ids[candidate.node] = id
  edit shelf = @shelves.get_or_insert(candidate.type_name, Map())
  shelf.get_or_insert(candidate.symbol_count, []).push(id)
  id
}

internal fn Catalog.equate(edit self, node: Node, id: Id) { @ids[node] = id }

internal fn Catalog.find(self, node: Node) -> Id? { try @ids.get(node) }

internal fn Catalog.expression(self, node: Node) -> Expression {
  claim every type_name: Text {
    if has_type(@signature, @kept, node, type_name) { @signature.has_type(result, type_name) }
  }

  claim every condition in @signature.conditions {
    if node is :call(name, ids)
        and name == condition.name
        and have_types(@kept, ids, condition.takes) {
      @signature.is_condition(result)
    }
  }

  match node {
    :variable(name) => :variable(name)
    // allow(may-not-terminate): each argument has fewer symbols than the node that holds it.
    :call(name, arguments) => :call(name, arguments.map(id => @expression(@nodes[id])))
  }
}

// Returns the first `limit` candidates that have this many symbols. It does no work for the rest,
// which may be too many to count.
internal fn Catalog.candidates(self, symbol_count: Int, limit: Int) -> List<Candidate> {
  proved require limit >= 0

  claim every candidate in result {
    is_buildable(@signature, @kept, candidate) and candidate.symbol_count == symbol_count
  }

  claim result.size >= limit or every candidate: Candidate {
    if is_buildable(@signature, @kept, candidate) and candidate.symbol_count == symbol_count {
      result.has(candidate)
    }
  }

  var found = List<Candidate>()
  if symbol_count == 1 {
    for variable in @signature.variables.first_items(limit) {
      node = Node.variable(variable.name)
      found.push(Candidate { node, type_name: variable.type_name, symbol_count })
    }
  }

  for function in @signature.functions {
    for arguments in take @argument_lists(function.takes, symbol_count - 1, limit - found.size) {
      node = Node.call(function.name, arguments)
      found.push(Candidate { node, type_name: function.returns, symbol_count })
    }
  }

  found
}

// Returns the first `limit` ways to fill these parameters with exactly `total` symbols.
internal fn Catalog.argument_lists(self, types: [Text], total: Int, limit: Int) -> List<List<Id>> {
  decreases types.size
  proved require limit >= 0

  claim every ids in result { @fills(ids, types, total) }
  claim result.size <= limit
  claim result.size == limit or every ids: List<Id> {
    if @fills(ids, types, total) { result.has(ids) }
  }

  // Ruling out dead ends first keeps the work in proportion to what's returned.
  if limit == 0 or not @can_fill(types, total) { return [] }
  [first_type, ..] = types else return [[]]

  var lists = List<List<Id>>()
  shelf = @shelves[first_type]
  for symbol_count, ids in shelf {
    // `lists` has every way that starts with one of the sizes that are done.
    invariant lists.size < limit and every list in lists { @fills(list, types, total) }
    invariant every list: List<Id> {
      if @fills(list, types, total) and not _rest.has(@kept[list[0]].symbol_count) {
        lists.has(list)
      }
    }

    spec before = lists

    // allow(deep-input): each parameter takes at least one of the `total` symbols.
    rests = @argument_lists(types[1..], total - symbol_count, limit - lists.size)
    prove every list: List<Id> {
      if @fills(list, types, total) and @kept[list[0]].symbol_count == symbol_count {
        ids.has(list[0]) and (rests.size == limit - lists.size or rests.has(list[1..]))
      }
    }

    if rests.is_empty() { continue }
    for at, id in ids {
      // If the limit cut `rests` short, the first id will use up the limit here too.
      invariant lists.size >= before.size + if at > 0 { rests.size } else { 0 }
      invariant every list in before { lists.has(list) }
      invariant every list: List<Id> {
        if list.size > 0 and ids[..at].has(list[0]) and rests.has(list[1..]) { lists.has(list) }
      }

      for done, rest in rests {
        invariant lists.size < limit and every list in lists { @fills(list, types, total) }
        invariant every list: List<Id> {
          if list.size > 0 and list[0] == id and rests[..done].has(list[1..]) { lists.has(list) }
        }

        lists.push([id] + rest)
        if lists.size == limit { return lists }
      }
    }
  }

  lists
}

fn Catalog.can_fill(self, types: [Text], total: Int) -> Bool {
  claim every ids: List<Id> {
    if @fills(ids, types, total) { result }
  }

  claim if types.is_empty() { result == (total == 0) }

  var sums = Set.of([0])
  for at, type_name in types {
    invariant every ids: List<Id> {
      if @fills(ids, types, total) { sums.has(symbols_in(@kept, ids[..at])) }
    }

    shelf = @shelves.get(type_name) else return false
    sums = longer_sums(sums, shelf, total)
    prove every ids: List<Id> {
      if @fills(ids, types, total) { sums.has(symbols_in(@kept, ids[..at + 1])) }
    } by {
      prove shelf.has(@kept[ids[at]].symbol_count)
      prove symbols_in(@kept, ids[..at + 1])
        == symbols_in(@kept, ids[..at]) + @kept[ids[at]].symbol_count
      prove symbols_in(@kept, ids[..at + 1]) <= total
    }
  }

  sums.has(total)
}

// Adds each of a shelf's sizes to each sum, and keeps those that are within the total.
fn longer_sums(sums: Set<Int>, shelf: Map<Int, List<Id>>, total: Int) -> Set<Int> {
  claim every sum in sums {
    every symbol_count, _ in shelf {
      if sum + symbol_count <= total { result.has(sum + symbol_count) }
    }
  }

  var longer = Set<Int>()
  for sum in sums {
    for symbol_count, _ in shelf {
      if sum + symbol_count <= total { longer.add(sum + symbol_count) }
    }
  }

  longer
}

// The candidate is a variable of its type, or a call that gives its type, on kept expressions of
// the types that the function takes. Its symbol count is right too.
internal spec fn is_buildable(
  signature: Signature,
  kept: [Candidate],
  candidate: Candidate,
) -> Bool {
  has_type(signature, kept, candidate.node, candidate.type_name)
    and candidate.symbol_count == match candidate.node {
      :variable(_) => 1
      :call(_, ids) => 1 + symbols_in(kept, ids)
    }
}

spec fn symbols_in(kept: [Candidate], ids: [Id]) -> Int {
  ids.sum(id => kept.get(id)?.symbol_count else 0)
}

// This recurses as `argument_lists` does, and its claim says what it comes to.
spec fn Catalog.fills(self, ids: [Id], types: [Text], total: Int) -> Bool {
  decreases types.size
  claim result == (have_types(@kept, ids, types) and symbols_in(@kept, ids) == total)

  if types.is_empty() { return ids.is_empty() and total == 0 }
  id = ids.first() else return false
  first = @kept.get(id) else return false
  first.type_name == types[0] and @fills(ids[1..], types[1..], total - first.symbol_count)
}

spec fn has_type(signature: Signature, kept: [Candidate], node: Node, type_name: Str) -> Bool {
  match node {
    :variable(name) => signature.has_type(:variable(name), type_name)
    :call(name, ids) => any function in signature.functions {
      function.name == name
        and function.returns == type_name
        and have_types(kept, ids, function.takes)
    }
  }
}

spec fn have_types(kept: [Candidate], ids: [Id], types: [Text]) -> Bool {
  ids.size == types.size
    and every at, id in ids { id < kept.size and kept[id].type_name == types[at] }
}
