// Gives variables their first names, so that a law is written the same way however it was found.

import ./expressions { Expression, Law }
import ./matching { Bindings, keeps_types, substitute }
import ./signatures { Signature }

// Renames variables so that each type's are met in the signature's order: x, then y, then z.
internal fn renamed(signature: Signature, law: Law) -> Law {
  claim if signature.fits(law) { signature.fits(result) }
  claim (result.condition is none) == (law.condition is none)

  names = law.variables()
  Law {
    ..law,
    left: with_first_names(signature, names, law.left),
    right: with_first_names(signature, names, law.right),
    condition: law.condition.map(call => with_first_names(signature, names, call)),
  }
}

// The same law with its sides the other way round, and its variables renamed to suit.
internal fn turned(signature: Signature, law: Law) -> Law {
  renamed(signature, Law { ..law, left: law.right, right: law.left })
}

// `names` has each of the expression's variables, in the order that they're to be renamed.
internal fn with_first_names(
  signature: Signature,
  names: [Text],
  expression: Expression,
) -> Expression {
  claim every type_name: Text {
    if signature.has_type(expression, type_name) { signature.has_type(result, type_name) }
  }

  claim if signature.is_condition(expression) { signature.is_condition(result) }

  var unused = copy signature.variables, new_names = Map<Text, Expression>()
  for name in names {
    invariant every other in unused { signature.variables.has(other) }
    invariant every variable in signature.variables {
      if new_names.get(variable.name) is some(new) { signature.has_type(new, variable.type_name) }
    }

    variable = signature.variable(name) else panic("a proposal's variables are the signature's")
    at = unused.find_where(other => other.type_name == variable.type_name)
      else panic("a type has as many names as it has variables")

    new_names[name] = :variable(unused.remove(at).name)
  }

  var bindings = Bindings()
  for name, variable in new_names { bindings[name] = variable }
  prove keeps_types(signature, bindings)
  substitute(expression, bindings)
}
