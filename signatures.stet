// The user's description of their types, functions and conditions.

import ./expressions { Expression, Law }

// A type, and the names of the variables that stand for its values in a law. A type with no
// variables needs no generator, and its values only come from functions.
pub data Type { name: Text, variables: List<Text> = [] }

// A function's name and types. One that takes nothing is a constant.
pub data Function { name: Text, takes: List<Text> = [], returns: Text }

// A question about values, which a law may depend on, and the types that it takes.
pub data Condition { name: Text, takes: List<Text> } where takes.size >= 1

internal data Variable { name: Text, type_name: Text }

// A description that has been checked. Everything keeps the order that it was given in.
pub type Signature {
  internal readonly variables: List<Variable>,
  internal readonly functions: List<Function>,
  internal readonly conditions: List<Condition>,
}
  // So an expression has at most one type.
  claim @variables.all_distinct(variable => variable.name)
  claim @functions.all_distinct(function => function.name)
  claim @conditions.all_distinct(condition => condition.name)

// A condition counts as a function here.
pub type SignatureError =
  | duplicate_type(Text)
  | duplicate_name(Text)
  | unknown_type(Text)
  | unwritable_name(Text)

SignatureError is Shown {
  fn text(self) -> Text {
    match self {
      :duplicate_type(name) => "the type `{name}` is described twice"
      :duplicate_name(name) => "more than one function or variable is named `{name}`"
      :unknown_type(name) => "a function uses the type `{name}`, which isn't described"
      :unwritable_name(name) =>
        "`{name}` can't be a name: it's empty, `=` or `#`, begins with a byte order mark, "
          + "or has a space, a comma or a parenthesis"
    }
  }
}

pub fn Signature.new(
  types: [Type],
  functions: [Function],
  conditions: [Condition] = [],
) -> Signature fails SignatureError {
  // It holds just what was described.
  claim if succeeds {
    result.functions == functions and result.conditions == conditions
  }

  claim if succeeds { result.variables == types.flat_map(variables_of) }

  var type_names = Set<Text>(), names = Set<Text>(), variables = List<Variable>()
  for at, described in types {
    invariant variables == types[..at].flat_map(variables_of)
    invariant variables.all_distinct(variable => variable.name)
    invariant every variable in variables { names.has(variable.name) }

    if not type_names.add(described.name) { fail :duplicate_type(described.name) }
    for done, name in described.variables {
      invariant variables == types[..at].flat_map(variables_of) + variables_of(described)[..done]
      invariant variables.all_distinct(variable => variable.name)

      reserve_name(edit names, name)
      variables.push(Variable { name, type_name: described.name })
    }
  }

  for at, function in functions {
    invariant every earlier in functions[..at] { names.has(earlier.name) }

    reserve_name(edit names, function.name)
    for type_name in function.takes + [function.returns] {
      if not type_names.has(type_name) { fail :unknown_type(type_name) }
    }
  }

  for condition in conditions {
    reserve_name(edit names, condition.name)
    for type_name in condition.takes {
      if not type_names.has(type_name) { fail :unknown_type(type_name) }
    }
  }

  Signature { variables, functions: copy functions, conditions: copy conditions }
}

// Refuses a name that would make a law's text ambiguous, since it couldn't be read back.
fn reserve_name(edit names: Set<Text>, name: Str) fails SignatureError {
  claim if succeeds { not (old names).has(name) }
  claim if succeeds {
    every other: Text {
      names.has(other) == (other == name or (old names).has(other))
    }
  }

  if name is "" | "=" | "#" or not name.chars.all(is_name_char) { fail :unwritable_name(name) }

  // This is dropped from the start of a text, which would leave another name, or even a comment.
  if name.starts_with("\u{feff}") { fail :unwritable_name(name) }
  if not names.add(name) { fail :duplicate_name(name) }
}

internal fn is_name_char(c: Char) -> Bool { not c.is_space() and c is not '(' | ')' | ',' }

internal fn Signature.variable(self, name: Str) -> read Variable? {
  @variables.first_where(variable => variable.name == name)
}

internal fn Signature.function(self, name: Str) -> read Function? {
  @functions.first_where(function => function.name == name)
}

internal fn Signature.condition(self, name: Str) -> read Condition? {
  @conditions.first_where(condition => condition.name == name)
}

// Both sides of the law are well typed, and have the type that it names. If it has a condition,
// that's well typed too, and the sides may not fail.
internal spec fn Signature.fits(self, law: Law) -> Bool {
  opaque

  @has_type(law.left, law.type_name)
    and @has_type(law.right, law.type_name)
    and if law.condition is some(call) { @is_condition(call) and not law.may_fail } else { true }
}

// The expression calls a condition, with arguments of the types that it takes.
internal spec fn Signature.is_condition(self, call: Expression) -> Bool {
  call is :call(name, arguments) and any condition in @conditions {
    condition.name == name
      and condition.takes.size == arguments.size
      and every at in 0..arguments.size { @has_type(arguments[at], condition.takes[at]) }
  }
}

internal spec fn Signature.has_type(self, expression: Expression, type_name: Str) -> Bool {
  match expression {
    :variable(name) => any variable in @variables {
      variable.name == name and variable.type_name == type_name
    }
    :call(name, arguments) => any function in @functions {
      function.name == name
        and function.returns == type_name
        and function.takes.size == arguments.size
        and every at in 0..arguments.size { @has_type(arguments[at], function.takes[at]) }
    }
  }
}

spec fn variables_of(described: Type) -> [Variable] {
  described.variables.map(name => Variable { name, type_name: described.name })
}
