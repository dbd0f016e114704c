// Groups expressions by how they behave on the trials.
//
// Only the first expression of each group is kept. Each type has a decision tree over the trials,
// so a new expression is run on just enough of them to tell it from the others, and then is
// compared in full with at most one.

import ./enumeration { Candidate, Catalog, Id, Node, is_buildable }
import ./signatures { Signature }
import ./subjects { Subject }
import ./trials { Trials }

internal type Groups<S: Subject> {
  internal readonly catalog: Catalog,
  // The trials that expressions are compared on. Elsewhere here, a trial is a position in this
  // list.
  internal readonly trial_numbers: List<Size>,
  // What a kept expression gives on each trial. Most are never used as arguments, so this is only
  // filled in when one is.
  remembered: Map<Id, List<S.Value?>>,
  decisions: List<Decision<S.Value>>,
  // The position in `decisions` where each type's tree starts.
  roots: Map<Text, Size>,
  // The type whose tree each decision is in.
  owners: ProofOnly<List<Text>> = proof_only([]),
  // Every candidate that has been tried.
  internal readonly placed: ProofOnly<List<Candidate>> = proof_only([]),
}
  // A type's tree only leads to expressions of that type.
  claim @owners.size == @decisions.size
  claim every type_name, at in @roots { @owners.get(at) == type_name }
  claim every at, decision in @decisions {
    if decision is :group(id) {
      id < @catalog.kept.size and @catalog.kept[id].type_name == @owners[at]
    }
  }
  claim every at, decision in @decisions {
    if decision is :fork(_, branches) {
      every _, similar in branches {
        every branch in similar { @owners.get(branch.next) == @owners[at] }
      }
    }
  }

// A fork has a branch for each outcome of its trial, filed by fingerprint.
type Decision<Value> = group(Id) | fork(Size, Map<u64, List<Branch<Value>>>)
type Branch<Value> { outcome: Value?, next: Size }

internal type Placement = first_of_its_kind | same_as(Id) | fails_too_often

internal fn Groups.new(take signature: Signature, take trial_numbers: List<Size>) -> Groups<S> {
  Groups {
    catalog: Catalog(signature),
    trial_numbers,
    remembered: Map(),
    decisions: [],
    roots: Map(),
  }
}

// Finds a candidate's group, or keeps it as the first of a new one. One that succeeds on too few
// trials is dropped, since anything that's built from it would fail at least as often.
internal fn Groups.place(
  edit self,
  trials: Trials<S>,
  candidate: Candidate,
  needed_successes: Int,
) -> Placement {
  proved require is_buildable(@catalog.signature, @catalog.kept, candidate)

  claim @catalog.signature == old @catalog.signature
  claim @catalog.kept
    == old @catalog.kept + if result is :first_of_its_kind { [candidate] } else { [] }
  claim @placed == old @placed + [candidate]
  claim every other: Candidate {
    if other.symbol_count <= candidate.symbol_count {
      is_buildable(@catalog.signature, @catalog.kept, other)
        == is_buildable(@catalog.signature, old @catalog.kept, other)
    }
  }

  claim if result is :same_as(id) {
    id < @catalog.kept.size and @catalog.kept[id].type_name == candidate.type_name
  }

  @placed = proof_only(@placed + [candidate])
  node = candidate.node
  if node is :call(_, arguments) {
    for id in arguments { @remember(trials, id) }
  }

  if not @succeeds_often(trials, node, needed_successes) { return :fails_too_often }
  var at = @roots.get(candidate.type_name) else {
    @roots[candidate.type_name] = @start_group(candidate)
    return :first_of_its_kind
  }

  loop {
    invariant @owners.get(at) == candidate.type_name

    match @decisions[at] {
      :group(id) => {
        trial = @first_difference(trials, node, id) else return :same_as(id)
        @split(trials, at, id, trial)
      }
      :fork(trial, branches) => {
        outcome = @outcome(trials, node, trial)
        at = follow(trials.subject, branches, outcome) else {
          @add_branch(trials.subject, at, outcome, @start_group(candidate))
          return :first_of_its_kind
        }
      }
    }
  }
}

internal fn Groups.equate(edit self, node: Node, id: Id) { @catalog.equate(node, id) }

fn Groups.start_group(edit self, candidate: Candidate) -> Size {
  proved require is_buildable(@catalog.signature, @catalog.kept, candidate)

  @decisions.push(:group(@catalog.keep(candidate)))
  @owners = proof_only(@owners + [candidate.type_name])
  @decisions.size - 1
}

// Puts a fork in a group's place, with the group as its only branch.
fn Groups.split(edit self, trials: Trials<S>, at: Size, id: Id, trial: Size) {
  proved require @decisions.get(at) is some(:group(held)) and held == id

  claim identical(@catalog, old @catalog)
    and @placed == old @placed
    and @owners == old @owners + [old @owners[at]]

  @decisions[at] = :fork(trial, Map())
  @decisions.push(:group(id))
  @owners = proof_only(@owners + [@owners[at]])
  @add_branch(trials.subject, at, @outcome(trials, @catalog.nodes[id], trial), @decisions.size - 1)
}

fn Groups.add_branch(edit self, subject: S, at: Size, take outcome: S.Value?, next: Size) {
  proved require at < @owners.size and @owners.get(next) == @owners[at]

  :fork(_, branches) = edit @decisions[at] else panic("only a fork has branches")
  branches.get_or_insert(fingerprint(subject, outcome), []).push(Branch { outcome, next })
}

fn follow<S: Subject>(
  subject: S,
  branches: Map<u64, List<Branch<S.Value>>>,
  outcome: S.Value?,
) -> Size? {
  similar = try branches.get(fingerprint(subject, outcome))
  similar.first_where(branch => are_alike(subject, outcome, branch.outcome))?.next
}

fn fingerprint<S: Subject>(subject: S, outcome: S.Value?) -> u64 {
  if outcome is some(value) { subject.fingerprint(value) } else { 0 }
}

fn are_alike<S: Subject>(subject: S, a: S.Value?, b: S.Value?) -> Bool {
  match (a, b) {
    (some(left), some(right)) => subject.is_same(left, right)
    (none, none) => true
    else => false
  }
}

fn Groups.first_difference(self, trials: Trials<S>, node: Node, id: Id) -> Size? {
  known = @remembered.get(id)
  for trial in 0..@trial_numbers.size {
    outcome = @outcome(trials, node, trial)
    is_alike = if known is some(outcomes) {
      are_alike(trials.subject, outcome, outcomes[trial])
    } else {
      are_alike(trials.subject, outcome, @outcome(trials, @catalog.nodes[id], trial))
    }

    if not is_alike { return trial }
  }

  none
}

fn Groups.succeeds_often(self, trials: Trials<S>, node: Node, needed: Int) -> Bool {
  var successes = 0
  for trial in 0..@trial_numbers.size {
    if @outcome(trials, node, trial) is not none { successes += 1 }
    if successes >= needed { return true }
  }

  false
}

fn Groups.remember(edit self, trials: Trials<S>, id: Id) {
  if @remembered.has(id) { return }
  outcomes =
    List.filled_by(@trial_numbers.size, trial => @outcome(trials, @catalog.nodes[id], trial))
  @remembered[id] = outcomes
}

// Makes at most one call of the evaluator, since a node's arguments have been remembered.
fn Groups.outcome(self, trials: Trials<S>, node: Node, trial: Int) -> S.Value? {
  match node {
    :variable(name) => trials.values[@trial_numbers[trial]][name]
    :call(name, arguments) => {
      var values = List<S.Value>()
      for id in arguments { values.push(try @remembered[id][trial]) }
      trials.subject.evaluate(name, values)
    }
  }
}

// Everything of up to this size that can be built from the kept expressions has been tried.
internal spec fn Groups.has_finished(self, size: Int) -> Bool {
  opaque

  every candidate: Candidate {
    if candidate.symbol_count <= size
        and is_buildable(@catalog.signature, @catalog.kept, candidate) {
      @placed.has(candidate)
    }
  }
}
