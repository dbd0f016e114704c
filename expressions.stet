// Expressions, the laws that equate them, and how both are written.

import unicode

// A constant is a call with no arguments.
pub type Expression = variable(Text) | call(Text, List<Expression>)

// Says that two expressions of one type are the same for all values of their variables. If
// `may_fail` is set, they may instead both fail. If there's a `condition`, which is a call of one,
// it only speaks of the values that meet it. A law can't have both.
pub data Law {
  type_name: Text,
  left: Expression,
  right: Expression,
  may_fail: Bool = false,
  condition: Expression? = none,
}

// Counts each use of a variable or a function.
pub fn Expression.symbol_count(self) -> Int {
  match self {
    :variable(_) => 1
    :call(_, arguments) => 1 + arguments.sum(argument => argument.symbol_count())
  }
}

// Counts the symbols on the longest path from the top.
internal fn Expression.depth(self) -> Int {
  :call(_, arguments) = self else return 1
  var deepest = 0
  for argument in arguments { deepest = max(deepest, argument.depth()) }
  1 + deepest
}

internal fn Law.equation(self) -> Law { Law { ..self, condition: none } }

// Returns the names of a law's variables, in the order that a reader meets them.
pub fn Law.variables(self) -> List<Text> {
  claim every name: Text { result.has(name) == @mentions(name) }

  var names = List<Text>()
  @left.collect_variables(edit names)
  @right.collect_variables(edit names)
  if @condition is some(condition) { condition.collect_variables(edit names) }
  names
}

internal fn Expression.variables(self) -> List<Text> {
  claim every name: Text { result.has(name) == @mentions(name) }

  var names = List<Text>()
  @collect_variables(edit names)
  names
}

fn Expression.collect_variables(self, edit names: List<Text>) {
  claim every name: Text {
    names.has(name) == ((old names).has(name) or @mentions(name))
  }

  match self {
    :variable(name) => _ = names.push_unique(name)
    :call(_, arguments) => for argument in arguments { argument.collect_variables(edit names) }
  }
}

// Whether a variable of this name is on either side, or in the condition.
internal spec fn Law.mentions(self, name: Str) -> Bool {
  @left.mentions(name)
    or @right.mentions(name)
    or (@condition is some(call) and call.mentions(name))
}

internal spec fn Expression.mentions(self, name: Str) -> Bool {
  match self {
    :variable(own_name) => own_name == name
    :call(_, arguments) => any argument in arguments { argument.mentions(name) }
  }
}

// A function of two arguments is written between them if its name is all symbols, as `++` is.
internal fn is_operator(name: Str) -> Bool {
  not name.is_empty() and name.chars.all(unicode.is_punctuation_or_symbol)
}

pub Expression is Shown {
  fn text(self) -> Text {
    match self {
      :variable(name) => name
      :call(name, []) => name
      :call(name, [left, right]) if is_operator(name) => "{operand(left)} {name} {operand(right)}"
      :call(name, arguments) => "{name}({arguments.map(argument => "{argument}").join(", ")})"
    }
  }
}

// Operators have no precedence, so one that's inside another gets parentheses.
fn operand(expression: Expression) -> Text {
  match expression {
    :call(name, [_, _]) if is_operator(name) => "({expression})"
    else => "{expression}"
  }
}

pub Law is Shown {
  fn text(self) -> Text {
    proviso = if @condition is some(condition) { " if {condition}" } else { "" }
    "{@left} = {@right}{proviso}{if @may_fail { " unless both fail" } else { "" }}"
  }
}
