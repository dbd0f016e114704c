// The user's description of their types and functions.

// A type, and the names of the variables that stand for its values in a law. A type with no
// variables needs no generator, and its values only come from functions.
pub data Type { name: Text, variables: List<Text> = [] }

// A function's name and types. One that takes nothing is a constant.
pub data Function { name: Text, takes: List<Text> = [], returns: Text }

internal data Variable { name: Text, type_name: Text }

// A description that has been checked. Variables and functions keep the order they were given in.
pub type Signature {
  internal readonly variables: List<Variable>,
  internal readonly functions: List<Function>,
}

pub type SignatureError =
  | duplicate_type(Text)
  | duplicate_name(Text)
  | unknown_type(Text)
  | unwritable_name(Text)

SignatureError is Shown {
  fn text(self) -> Text {
    match self {
      :duplicate_type(name) => "the type `{name}` is described twice"
      :duplicate_name(name) => "more than one function or variable is named `{name}`"
      :unknown_type(name) => "a function uses the type `{name}`, which isn't described"
      :unwritable_name(name) =>
        "`{name}` can't be a name: it's empty, `=` or `#`, begins with a byte order mark, "
          + "or has a space, a comma or a parenthesis"
    }
  }
}

pub fn Signature.new(types: [Type], functions: [Function]) -> Signature fails SignatureError {
  var type_names = Set<Text>(), names = Set<Text>(), variables = List<Variable>()
  for described in types {
    if not type_names.add(described.name) { fail :duplicate_type(described.name) }
    for name in described.variables {
      reserve_name(edit names, name)
      variables.push(Variable { name, type_name: described.name })
    }
  }

  for function in functions {
    reserve_name(edit names, function.name)
    for type_name in function.takes + [function.returns] {
      if not type_names.has(type_name) { fail :unknown_type(type_name) }
    }
  }

  Signature { variables, functions: copy functions }
}

// Refuses a name that would make a law's text ambiguous, since it couldn't be read back.
fn reserve_name(edit names: Set<Text>, name: Str) fails SignatureError {
  if name is "" | "=" | "#" or not name.chars.all(is_name_char) { fail :unwritable_name(name) }

  // This is dropped from the start of a text, which would leave another name, or even a comment.
  if name.starts_with("\u{feff}") { fail :unwritable_name(name) }
  if not names.add(name) { fail :duplicate_name(name) }
}

internal fn is_name_char(c: Char) -> Bool { not c.is_space() and c is not '(' | ')' | ',' }

internal fn Signature.variable(self, name: Str) -> read Variable? {
  @variables.first_where(variable => variable.name == name)
}

internal fn Signature.function(self, name: Str) -> read Function? {
  @functions.first_where(function => function.name == name)
}
