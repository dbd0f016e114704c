// Puts expressions in place of variables, and recognizes when that's been done.

import ./expressions { Expression, Law }
import ./signatures { Signature }

// Most matches fail partway, so nothing is copied until one is used.
internal type Bindings = Map<Str, read Expression>

// Replaces each variable that has a binding, all at once.
internal fn substitute(pattern: Expression, bindings: Bindings) -> Expression {
  claim every signature: Signature {
    every type_name: Text {
      if keeps_types(signature, bindings) and signature.has_type(pattern, type_name) {
        signature.has_type(result, type_name)
      }
    }
  }

  claim every signature: Signature {
    if keeps_types(signature, bindings) and signature.is_condition(pattern) {
      signature.is_condition(result)
    }
  }

  match pattern {
    :variable(name) => bindings.get(name) else pattern
    :call(name, arguments) => :call(name, arguments.map(argument => substitute(argument, bindings)))
  }
}

// Adds the bindings that turn the pattern into the target, and returns false if none can.
internal fn bind(pattern: Expression, target: Expression, edit bindings: Bindings) -> Bool {
  from pattern, target
  claim every other: Bindings {
    if is_part_of(old bindings, other) and turns_into(pattern, other, target) {
      result and is_part_of(bindings, other)
    }
  }

  match pattern {
    :variable(name) => {
      if bindings.get(name) is some(bound) { return bound == target }
      bindings[name] = target
      true
    }
    :call(name, patterns) => {
      :call(target_name, targets) = target else return false
      if name != target_name or patterns.size != targets.size { return false }
      for at in 0..patterns.size {
        invariant every other: Bindings {
          if is_part_of(old bindings, other) and turns_into(pattern, other, target) {
            is_part_of(bindings, other)
          }
        }

        if not bind(patterns[at], targets[at], edit bindings) { return false }
      }

      true
    }
  }
}

// Says whether a law is the general one, either way round, with expressions put in place of its
// variables. The types matter because a law such as `a = b` would otherwise match every other. If
// the general law has a condition, the same replacement has to give this one's.
internal fn is_instance(law: Law, general: Law) -> Bool {
  claim every bindings: Bindings {
    if is_substitution(law, general, bindings) { result }
  }

  law.type_name == general.type_name
    and (has_parts(general, law.left, law.right, law.condition)
      or has_parts(general, law.right, law.left, law.condition))
}

fn has_parts(general: Law, left: Expression, right: Expression, condition: Expression?) -> Bool {
  var bindings = Bindings()
  if not (bind(general.left, left, edit bindings) and bind(general.right, right, edit bindings)) {
    return false
  }

  pattern = general.condition else return true
  condition is some(target) and bind(pattern, target, edit bindings)
}

// Says whether a law's sides differ only by instances of earlier laws. Rewriting finds most such
// laws too, but not if a side is a lone variable, or has variables that the other lacks.
internal fn only_applies(signature: Signature, law: Law, earlier: [Law]) -> Bool {
  if law.left == law.right or earlier.any(general => is_instance(law, general)) { return true }
  (:call(name, lefts), :call(right_name, rights)) = (law.left, law.right) else return false
  if name != right_name { return false }
  function = signature.function(name) else panic("a proposal's functions are the signature's")
  for at, type_name in function.takes {
    inner = Law { ..law, type_name, left: lefts[at], right: rights[at] }

    // allow(may-not-terminate): the inner law's sides are arguments of this one's.
    if not only_applies(signature, inner, earlier) { return false }
  }

  true
}

// Whether these bindings turn the general law into the other one, which names the same type.
internal spec fn is_substitution(law: Law, general: Law, bindings: Bindings) -> Bool {
  law.type_name == general.type_name
    and gives_sides(general, bindings, law)
    and gives_condition(general, bindings, law)
}

// Whether these bindings turn the general law's condition, if it has one, into the other's.
internal spec fn gives_condition(general: Law, bindings: Bindings, law: Law) -> Bool {
  pattern = general.condition else return true
  law.condition is some(target) and turns_into(pattern, bindings, target)
}

// Whether these bindings turn the general law's sides into the other's, either way round.
internal spec fn gives_sides(general: Law, bindings: Bindings, law: Law) -> Bool {
  (turns_into(general.left, bindings, law.left) and turns_into(general.right, bindings, law.right))
    or (turns_into(general.left, bindings, law.right)
      and turns_into(general.right, bindings, law.left))
}

spec fn turns_into(pattern: Expression, bindings: Bindings, target: Expression) -> Bool {
  match pattern {
    :variable(name) => bindings.get(name) is some(bound) and bound == target
    :call(name, patterns) => target is :call(target_name, targets)
      and name == target_name
      and patterns.size == targets.size
      and every at in 0..patterns.size { turns_into(patterns[at], bindings, targets[at]) }
  }
}

spec fn is_part_of(part: Bindings, whole: Bindings) -> Bool {
  every name, expression in part { whole.get(name) is some(bound) and bound == expression }
}

// Each variable that has a binding is replaced by an expression of its own type.
internal spec fn keeps_types(signature: Signature, bindings: Bindings) -> Bool {
  every variable in signature.variables {
    if bindings.get(variable.name) is some(bound) { signature.has_type(bound, variable.type_name) }
  }
}

// If two laws fit the signature, comparing the types that they name can't hide an instance.
internal proof fn instances_share_a_type(
  signature: Signature,
  law: Law,
  general: Law,
  bindings: Bindings,
) {
  about keeps_types(signature, bindings), gives_sides(general, bindings, law)

  require signature.fits(law) and signature.fits(general)
  require keeps_types(signature, bindings) and gives_sides(general, bindings, law)

  claim law.type_name == general.type_name
}
