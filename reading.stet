// Reads laws back from the text that they print as, and checks their types.

import scan
import ./expressions { Expression, Law, is_operator }
import ./signatures { Signature, is_name_char }

// Work on an expression is recursive, so its depth has to be limited to protect the stack.
internal const deepest_nesting = 100

const too_deep: Text = "it's nested more than {deepest_nesting} deep"

// A law that can't be read, or that doesn't fit the signature.
pub data LawError { law: Text, problem: Text }

LawError is Shown {
  fn text(self) -> Text { "`{@law}`: {@problem}" }
}

type Misfit { problem: Text }

// Reads one law from each line that isn't blank or a comment, which begins with `# `. A line ends
// with LF, CR LF or a lone CR.
internal fn parse_laws(signature: Signature, text: Str) -> List<Law> fails LawError {
  claim succeeds == every line in law_lines(text) { parse_law(signature, line.trim()) succeeds }
  claim if succeeds {
    every law in result { signature.fits(law) }
  }

  claim if succeeds {
    result.size == law_lines(text).size and every at, line in law_lines(text) {
      parse_law(signature, line.trim()) returns law and law == result[at]
    }
  }

  var laws = List<Law>()
  lines = text.lines().flat_map(line => line.split_text("\r"))
  for line in lines.filter(line => line.words().first() is some(word) and word != "#") {
    laws.push(parse_law(signature, line.trim()))
  }

  laws
}

// The lines that are neither blank nor comments.
internal spec fn law_lines(text: Str) -> [Str] {
  text.lines()
    .flat_map(line => line.split_text("\r"))
    .filter(line => not line.word_list().is_empty() and line.word_list()[0] != "#")
}

internal fn parse_law(signature: Signature, text: Str) -> Law fails LawError {
  claim if succeeds { signature.fits(result) }

  var input = scan.new(text)
  law = read_law(signature, edit input) catch e {
    problem = match e {
      scan.ParseError(error) => "{error.message} at column {error.column}"
      Misfit(misfit) => misfit.problem
      TooDeep(_) => too_deep
    }

    fail LawError { law: text, problem }
  }

  // A law may print with more levels of parentheses than it was read with, but no more than this.
  condition_depth = law.condition?.depth() else 0
  if max(max(law.left.depth(), law.right.depth()), condition_depth) > deepest_nesting {
    fail LawError { law: text, problem: too_deep }
  }

  check_law(signature, law)
  law
}

// Fails unless both sides are well typed, and have the law's type, and any condition is well typed.
internal fn check_law(signature: Signature, law: Law) fails LawError {
  claim succeeds == signature.fits(law)

  {
    expect_type(signature, law.left, law.type_name)
    expect_type(signature, law.right, law.type_name)
    if law.condition is some(condition) {
      expect_condition(signature, condition)
      if law.may_fail {
        fail Misfit { problem: "a law with a condition can't say `unless both fail`" }
      }
    }
  } catch misfit {
    fail LawError { law: "{law}", problem: misfit.problem }
  }
}

fn expect_condition(signature: Signature, call: Expression) fails Misfit {
  claim succeeds == signature.is_condition(call)

  :call(name, arguments) = call else fail Misfit { problem: "`{call}` isn't a condition" }
  condition = signature.condition(name) else fail Misfit { problem: "`{name}` isn't a condition" }
  expect_arguments(signature, name, arguments, condition.takes)
}

fn expect_arguments(signature: Signature, name: Str, arguments: [Expression], types: [Text])
    fails Misfit {
  claim succeeds
    == (arguments.size == types.size
      and every at in 0..arguments.size { signature.has_type(arguments[at], types[at]) })

  if arguments.size != types.size {
    fail Misfit { problem: "`{name}` takes {types.size.with_noun("argument", "arguments")}" }
  }

  for at, argument in arguments { expect_type(signature, argument, types[at]) }
}

fn expect_type(signature: Signature, expression: Expression, expected: Str) fails Misfit {
  claim succeeds == signature.has_type(expression, expected)

  actual = type_of(signature, expression)
  if actual != expected {
    fail Misfit { problem: "`{expression}` has the type {actual}, and not {expected}" }
  }
}

fn type_of(signature: Signature, expression: Expression) -> Text fails Misfit {
  claim if succeeds { signature.has_type(expression, result) }
  claim every type_name: Text {
    if signature.has_type(expression, type_name) { succeeds and result == type_name }
  }

  match expression {
    :variable(name) => {
      variable = signature.variable(name) else fail Misfit { problem: "`{name}` isn't a variable" }
      variable.type_name
    }
    :call(name, arguments) => {
      function = signature.function(name) else {
        is_misplaced = signature.condition(name) is not none
        fault = if is_misplaced { "is a condition, and has no value" } else { "isn't described" }
        fail Misfit { problem: "`{name}` {fault}" }
      }

      expect_arguments(signature, name, arguments, function.takes)
      function.returns
    }
  }
}

// law = expression "=" expression ["if" expression] ["unless both fail"]
//
// An expression can only be continued by an operator, so `if` is still free to be a name.
fn read_law(signature: Signature, edit input: scan.Scanner) -> Law {
  left = read_expression(signature, edit input)
  if not eat_name(edit input, "=") { fail input.error("expected `=`") }
  right = read_expression(signature, edit input)
  condition = if eat_name(edit input, "if") {
    some(read_expression(signature, edit input))
  } else {
    none
  }

  may_fail = input.eat_token("unless both fail")
  if input.skip_to_token() is not none { fail input.error("expected the law to end") }
  Law { type_name: type_of(signature, left), left, right, may_fail, condition }
}

// expression = operand [operator operand]
fn read_expression(signature: Signature, edit input: scan.Scanner) -> Expression {
  left = read_operand(signature, edit input)
  name = next_name(input)
  if name == "=" or not is_operator(name) { return left }
  _ = input.eat_token(name)
  :call(name, [left, read_operand(signature, edit input)])
}

// operand = "(" expression ")" | name ["(" expression {"," expression} ")"]
fn read_operand(signature: Signature, edit input: scan.Scanner) -> Expression {
  max_depth deepest_nesting

  if input.eat_token("(") {
    inner = read_expression(signature, edit input)
    input.expect_token(")")
    return inner
  }

  name = next_name(input)
  if name is "" | "=" { fail input.error("expected an expression") }
  _ = input.eat_token(name)
  if not input.eat_token("(") {
    return if signature.variable(name) is none { :call(name, []) } else { :variable(name) }
  }

  var arguments: List<Expression> = [read_expression(signature, edit input)]
  while input.eat_token(",") { arguments.push(read_expression(signature, edit input)) }
  input.expect_token(")")
  :call(name, arguments)
}

// Returns the name that comes next, which may be empty, and doesn't consume it.
fn next_name(input: scan.Scanner) -> Text {
  var ahead = copy input
  _ = ahead.skip_to_token()
  ahead.eat_chars_while(is_name_char)
}

fn eat_name(edit input: scan.Scanner, name: Str) -> Bool {
  next_name(input) == name and input.eat_token(name)
}
