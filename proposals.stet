// Tries the expressions of one size, and proposes an equation for each that behaves like another.

import ./budgets { Budget }
import ./enumeration { Candidate, Id, Node, is_buildable }
import ./expressions { Expression, Law }
import ./groups { Groups }
import ./options { Options }
import ./pruning { Rules }
import ./renaming { renamed }
import ./shortcuts
import ./subjects { Subject }
import ./trials { Trials }

// Leaves out the equations that are quickly seen to follow from the rules. With conditions,
// `groups` compares expressions on the trials that meet them, and an equation is proposed under
// each.
internal fn propose<S: Subject>(
  edit groups: Groups<S>,
  trials: Trials<S>,
  conditions: [Expression],
  size: Int,
  rules: Rules,
  options: Options,
  edit budget: Budget,
) -> Set<Law> {
  spec signature = old groups.catalog.signature

  proved require every call in conditions { groups.catalog.signature.is_condition(call) }

  claim groups.catalog.signature == signature
  claim every proposal in result {
    signature.fits(proposal) and (proposal.condition is none) == conditions.is_empty()
  }

  claim every renamed(_, _) returned proposal { result.has(proposal) }
  claim every renamed(_, _) returned proposal {
    (proposal.condition is none) == conditions.is_empty()
  }

  claim budget.continues(old budget)
  claim budget.spent == old budget.spent + Groups.place.calls.size
  claim if (old groups).has_finished(size - 1) {
    groups.has_finished(size - 1) and (budget.has_run_out or groups.has_finished(size))
  }

  // A side can't fail on a trial that meets its law's condition.
  trial_count = groups.trial_numbers.size
  needed_successes = if conditions.is_empty() {
    options.needed_successes(trial_count)
  } else {
    trial_count
  }

  candidates = groups.catalog.candidates(size, budget.worth_listing())
  var proposals = Set<Law>(), duplicates = List<(Node, Id)>()
  spec before = groups
  for at, candidate in candidates[..budget.spend(candidates.size)] {
    invariant groups.placed == before.placed + candidates[..at]
    invariant every other: Candidate {
      if other.symbol_count <= size {
        is_buildable(signature, groups.catalog.kept, other)
          == is_buildable(signature, before.catalog.kept, other)
      }
    }

    invariant every proposal in proposals {
      signature.fits(proposal) and (proposal.condition is none) == conditions.is_empty()
    }

    :same_as(id) = groups.place(trials, candidate, needed_successes) else continue
    duplicates.push((candidate.node, id))
    if shortcuts.leads_to(rules, groups.catalog, candidate.node, id, options.pruning_effort) {
      continue
    }

    left = groups.catalog.expression(candidate.node)
    right = groups.catalog.expression(groups.catalog.nodes[id])
    equation = Law { type_name: candidate.type_name, left, right }
    if conditions.is_empty() { proposals.add(renamed(groups.catalog.signature, equation)) }
    for condition in conditions {
      proposals.add(renamed(groups.catalog.signature, Law { ..equation, condition }))
    }
  }

  // This has to wait until the size is finished, or a law could be derived from itself.
  for (node, id) in duplicates { groups.equate(node, id) }

  proposals
}
