// A quick first try at deriving a law, which settles most of them.
//
// By the time a size is searched, the laws account for every equality between smaller expressions,
// apart from those that turned out to be chance. So it's often enough to rewrite only the top of an
// expression, and look up what its new arguments are the same as. Each step then takes the same
// time, however large the expression is.

import ./enumeration { Catalog, Id, Node }
import ./expressions { Expression }
import ./pruning { Rules }

// Says whether the rules turn a node into the goal, by rewriting at most `effort` nodes. Rules
// with conditions aren't used.
internal fn leads_to(rules: Rules, catalog: Catalog, start: Node, goal: Id, effort: Size) -> Bool {
  var reached: List<Node> = [start], bindings = Map<Text, Id>()
  for at in 0..effort {
    node = copy (reached.get(at) else break)
    :call(name, arguments) = node else continue
    for rule in rules.for_function(name) {
      if rule.condition is not none { continue }
      bindings.clear()
      if not bind_call(catalog, rule.pattern, name, arguments, edit bindings) { continue }
      rewritten = node_for(catalog, rule.replacement, bindings) else continue
      if catalog.find(rewritten) == goal { return true }
      _ = reached.push_unique(rewritten)
    }
  }

  false
}

fn bind(catalog: Catalog, pattern: Expression, id: Id, edit bindings: Map<Text, Id>) -> Bool {
  if pattern is :variable(name) { return bindings.get_or_insert(name, id) == id }
  :call(name, arguments) = catalog.nodes[id] else return false
  bind_call(catalog, pattern, name, arguments, edit bindings)
}

fn bind_call(
  catalog: Catalog,
  pattern: Expression,
  name: Str,
  arguments: [Id],
  edit bindings: Map<Text, Id>,
) -> Bool {
  :call(pattern_name, patterns) = pattern else return false
  if pattern_name != name { return false }
  for at, part in patterns {
    if not bind(catalog, part, arguments[at], edit bindings) { return false }
  }

  true
}

// Returns none if an argument isn't in the catalog, as when it's too large to have been tried.
fn node_for(catalog: Catalog, replacement: Expression, bindings: Map<Text, Id>) -> Node? {
  match replacement {
    :variable(name) => if bindings.get(name) is some(id) {
      catalog.nodes[id]
    } else {
      :variable(name)
    }
    :call(name, parts) => {
      var arguments = List<Id>()
      for part in parts {
        arguments.push(try catalog.find(try node_for(catalog, part, bindings)))
      }

      :call(name, arguments)
    }
  }
}
