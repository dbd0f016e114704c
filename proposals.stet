// Tries the expressions of one size, and proposes an equation for each that behaves like another.

import ./budgets { Budget }
import ./enumeration { Candidate, Id, Node, is_buildable }
import ./expressions { Expression, Law }
import ./groups { Groups }
import ./matching { Bindings, keeps_types, substitute }
import ./pruning { Rules }
import ./search { Options }
import ./shortcuts
import ./signatures { Signature }
import ./trials { Subject, Trials }

// Leaves out the equations that are quickly seen to follow from the rules.
internal fn propose<S: Subject>(
  edit groups: Groups<S>,
  trials: Trials<S>,
  size: Int,
  rules: Rules,
  options: Options,
  edit budget: Budget,
) -> Set<Law> {
  spec signature = old groups.catalog.signature

  claim groups.catalog.signature == signature
  claim every proposal in result { signature.fits(proposal) }
  claim if (old groups).has_finished(size - 1) {
    groups.has_finished(if budget.has_run_out { size - 1 } else { size })
  }

  needed_successes = min(options.min_successes, trials.values.size)
  candidates = groups.catalog.candidates(size, budget.worth_listing())
  var proposals = Set<Law>(), duplicates = List<(Node, Id)>()
  spec before = groups
  for at, candidate in candidates[..budget.spend(candidates.size)] {
    invariant groups.placed == before.placed + candidates[..at]
    invariant every other: Candidate {
      if other.symbol_count <= size {
        is_buildable(signature, groups.catalog.kept, other)
          == is_buildable(signature, before.catalog.kept, other)
      }
    }

    invariant groups.catalog.signature == signature
    invariant every proposal in proposals { signature.fits(proposal) }

    :same_as(id) = groups.place(trials, candidate, needed_successes) else continue
    duplicates.push((candidate.node, id))
    if shortcuts.leads_to(rules, groups.catalog, candidate.node, id, options.pruning_effort) {
      continue
    }

    left = groups.catalog.expression(candidate.node)
    right = groups.catalog.expression(groups.catalog.nodes[id])
    proposals.add(renamed(groups.catalog.signature, Law {
      type_name: candidate.type_name,
      left,
      right,
    }))
  }

  // This has to wait until the size is finished, or a law could be derived from itself.
  spec after = groups
  for (node, id) in duplicates {
    invariant groups.catalog.signature == signature
    invariant groups.catalog.kept == after.catalog.kept and groups.placed == after.placed

    groups.equate(node, id)
  }

  proposals
}

// Renames variables so that each type's are met in the signature's order: x, then y, then z.
internal fn renamed(signature: Signature, law: Law) -> Law {
  claim if signature.fits(law) { signature.fits(result) }

  var unused = copy signature.variables, new_names = Map<Text, Expression>()
  for name in law.variables() {
    invariant every other in unused { signature.variables.has(other) }
    invariant every variable in signature.variables {
      if new_names.get(variable.name) is some(new) { signature.has_type(new, variable.type_name) }
    }

    variable = signature.variable(name) else panic("a proposal's variables are the signature's")
    at = unused.find_where(other => other.type_name == variable.type_name)
      else panic("a type has as many names as it has variables")

    new_names[name] = :variable(unused.remove(at).name)
  }

  var bindings = Bindings()
  for name, variable in new_names { bindings[name] = variable }
  prove keeps_types(signature, bindings)
  Law { ..law, left: substitute(law.left, bindings), right: substitute(law.right, bindings) }
}
