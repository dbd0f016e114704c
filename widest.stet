// Chooses the widest of the conditions that an equation holds under. To be wider than another, a
// condition has to be met on all of its trials, and not just on more.

import bitset { BitSet }
import ./condition_calls { ConditionCalls }
import ./expressions { Law }
import ./renaming { renamed, turned }
import ./signatures { Signature }
import ./subjects { Subject }
import ./trials { Trials }

// The trials that meet a law's condition as it's written, and with its variables swapped so as to
// leave the equation the same. A swap can only do that by turning each side into the other, so
// there's at most one. If there's none, the two sets are the same.
data Reach { law: Law, written: BitSet, swapped: BitSet }

// Leaves out each law whose equation is also under a condition that's at least as wide. An equation
// has to be written the same way in all its laws. The rest keep their order.
internal fn widest<S: Subject>(
  signature: Signature,
  trials: Trials<S>,
  listed: ConditionCalls,
  laws: [Law],
) -> List<Law> {
  proved require every law in laws { law.condition is not none }

  claim every renamed(_, _) returned other { other.condition is not none }
  claim every law in result { laws.has(law) }
  claim every law in laws {
    any other in result { other.equation() == law.equation() }
  }

  var kept = Set<Law>()
  by_equation = laws.group_by(law => law.equation())
  for equation, rivals in by_equation {
    invariant every law in laws {
      _rest.has(law.equation())
        or any other in laws { kept.has(other) and other.equation() == law.equation() }
    }

    chosen = widest_reaches(rivals.map(law => reach_of(signature, trials, listed, law)))
    kept.extend(chosen.map(reach => reach.law))
    prove rivals.has(chosen[0].law)
    prove laws.has(chosen[0].law)
      and chosen[0].law.equation() == equation
      and kept.has(chosen[0].law)
  }

  laws.filter(law => kept.has(law))
}

fn reach_of<S: Subject>(
  signature: Signature,
  trials: Trials<S>,
  listed: ConditionCalls,
  law: Law,
) -> Reach {
  claim result.law == law

  other = turned(signature, law)
  written = listed.meeting(trials, law)
  is_symmetric = other.left == law.left and other.right == law.right
  Reach {
    law,
    written,
    swapped: if is_symmetric { listed.meeting(trials, other) } else { written },
  }
}

// Takes the first that has none wider, drops those that it covers, and starts again. Sorting
// wouldn't do, since a condition can be met on more trials than another as it's written, and on
// fewer when it's swapped.
fn widest_reaches(reaches: [Reach]) -> List<Reach> {
  claim every reach in result {
    any given in reaches { given.law == reach.law }
  }

  claim result.is_empty() == reaches.is_empty()

  var rest = copy reaches, kept = List<Reach>()
  while not rest.is_empty() {
    invariant every reach in rest {
      any given in reaches { given.law == reach.law }
    }

    decreases rest.size

    at = rest.find_where(reach => not rest.any(other => other.is_wider_than(reach))) else {
      // By chance, each is narrower than another, so any of them can go.
      _ = rest.pop()
      continue
    }

    chosen = rest.remove(at)
    rest.retain(other => not chosen.covers(other))
    kept.push(chosen)
  }

  kept
}

// With some swap or none, it's met on all of the other's trials. So the other's law adds nothing.
fn Reach.covers(self, other: Reach) -> Bool {
  @for_some_swap(other, (own, its) => own.has_all(its))
}

// It should stay in place of the other. Two conditions that the same trials meet as they're written
// are tied, even if they differ when swapped, and so are two that each have trials to spare.
fn Reach.is_wider_than(self, other: Reach) -> Bool {
  @covers_with_trials_to_spare(other)
    and not other.covers_with_trials_to_spare(self)
    and @written.key() != other.written.key()
}

// This can be true both ways round, since each way may use a different swap. The trials are only a
// sample, so a condition that's the wider of two as they're written can be the narrower when both
// are swapped.
fn Reach.covers_with_trials_to_spare(self, other: Reach) -> Bool {
  @for_some_swap(other, (own, its) => own.has_all(its) and not its.has_all(own))
}

// Says whether the test passes with either condition swapped, or both, or neither.
fn Reach.for_some_swap(self, other: Reach, passes: fn(BitSet, BitSet) -> Bool) -> Bool {
  passes(@written, other.written)
    or passes(@written, other.swapped)
    or passes(@swapped, other.written)
    or passes(@swapped, other.swapped)
}
