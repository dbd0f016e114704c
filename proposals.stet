// Tries the expressions of one size, and proposes an equation for each that behaves like another.

import ./budgets { Budget }
import ./enumeration { Candidate, Id, Node, is_buildable }
import ./expressions { Law }
import ./groups { Groups }
import ./options { Options }
import ./pruning { Rules }
import ./renaming { renamed }
import ./shortcuts
import ./subjects { Subject }
import ./trials { Trials }

// Takes the search on all the trials through one more size, and proposes laws with no condition.
internal fn propose_plain<S: Subject>(
  edit groups: Groups<S>,
  trials: Trials<S>,
  size: Int,
  rules: Rules,
  options: Options,
  edit budget: Budget,
) -> Set<Law> {
  spec signature = old groups.catalog.signature

  claim groups.catalog.signature == signature
  claim every proposal in result { signature.fits(proposal) and proposal.condition is none }
  claim every renamed(_, _) returned proposal {
    result.has(proposal) and proposal.condition is none
  }

  claim budget.continues(old budget)
  claim budget.spent == old budget.spent + Groups.place.calls.size
  claim if (old groups).has_finished(size - 1) {
    groups.has_finished(size - 1) and (budget.has_run_out or groups.has_finished(size))
  }

  needed = options.needed_successes(groups.trial_numbers.size)
  effort = options.pruning_effort
  var proposals = Set<Law>()
  for equation in find_equations(edit groups, trials, size, needed, rules, effort, edit budget) {
    proposals.add(renamed(groups.catalog.signature, equation))
  }

  proposals
}

// Tries the expressions of one size on the groups' trials, and equates each that behaves like an
// earlier one with it. Leaves out the equations that are quickly seen to follow from the rules.
internal fn find_equations<S: Subject>(
  edit groups: Groups<S>,
  trials: Trials<S>,
  size: Int,
  needed_successes: Int,
  rules: Rules,
  pruning_effort: Size,
  edit budget: Budget,
) -> List<Law> {
  spec signature = old groups.catalog.signature

  claim groups.catalog.signature == signature
  claim every equation in result {
    signature.fits(equation) and equation.condition is none and not equation.may_fail
  }

  claim budget.continues(old budget)
  claim budget.spent == old budget.spent + Groups.place.calls.size
  claim if (old groups).has_finished(size - 1) {
    groups.has_finished(size - 1) and (budget.has_run_out or groups.has_finished(size))
  }

  candidates = groups.catalog.candidates(size, budget.worth_listing())
  var equations = List<Law>(), duplicates = List<(Node, Id)>()
  spec before = groups
  for at, candidate in candidates[..budget.spend(candidates.size)] {
    invariant groups.placed == before.placed + candidates[..at]
    invariant every other: Candidate {
      if other.symbol_count <= size {
        is_buildable(signature, groups.catalog.kept, other)
          == is_buildable(signature, before.catalog.kept, other)
      }
    }

    :same_as(id) = groups.place(trials, candidate, needed_successes) else continue
    duplicates.push((candidate.node, id))
    if shortcuts.leads_to(rules, groups.catalog, candidate.node, id, pruning_effort) { continue }
    left = groups.catalog.expression(candidate.node)
    right = groups.catalog.expression(groups.catalog.nodes[id])
    equations.push(Law { type_name: candidate.type_name, left, right })
  }

  // This has to wait until the size is finished, or a law could be derived from itself.
  for (node, id) in duplicates { groups.equate(node, id) }

  equations
}
