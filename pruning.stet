// Decides whether a law follows from those that were found before it.
//
// That can't be decided in general. So both sides are rewritten by the earlier laws, smallest
// expression first, until they meet or the effort is used up. Giving up is safe, because it only
// leaves a law in the results that wasn't needed.

import ./expressions { Expression, Law }
import ./matching { Bindings, bind, substitute }

// The laws found so far, as rewrite rules that are filed by the function at the top of the pattern.
internal type Rules { by_function: Map<Text, List<Rule>> }

// `growth` is how many more symbols the replacement has than the pattern.
internal data Rule {
  pattern: Expression,
  replacement: Expression,
  condition: Expression?,
  growth: Int,
}

// A derivation may have to grow before it shrinks, as in multiplying out. But nearly any expression
// can be grown in many ways, so it's only allowed this many more symbols than the law has.
const slack = 4

// The expressions that one side of a law has been rewritten to, and those that are still to
// rewrite.
type Side { largest: Int, reached: Set<Expression> = Set(), waiting: Heap<Waiting> = Heap() }

type Waiting { expression: Expression, symbol_count: Int, order: Int }

internal fn Rules.new() -> Rules { Rules { by_function: Map() } }

internal fn Rules.learn(edit self, law: Law) {
  @add(law.left, law.right, law.condition)
  @add(law.right, law.left, law.condition)
}

// A lone variable or constant isn't used as a pattern, since turning `x` into `x + 0` would fill
// the search with padding. Any variable that only the replacement has is left as it is.
fn Rules.add(edit self, pattern: Expression, replacement: Expression, condition: Expression?) {
  :call(name, arguments) = pattern else return
  if arguments.is_empty() and replacement.symbol_count() > 1 { return }
  growth = replacement.symbol_count() - pattern.symbol_count()
  @by_function.get_or_insert(name, []).push(Rule { pattern, replacement, condition, growth })
}

internal fn Rules.for_function(self, name: Str) -> [Rule] { @by_function.get(name) else [] }

// `effort` is the most expressions to rewrite on each side. A rule with a condition is only used
// where `is_known` says that the condition is met wherever the law applies.
internal fn Rules.imply(self, law: Law, effort: Size, is_known: fn(Expression) -> Bool) -> Bool {
  largest = max(law.left.symbol_count(), law.right.symbol_count()) + slack
  var left = Side { largest }, right = Side { largest }
  left.reach(law.left)
  right.reach(law.right)
  for _ in 0..effort {
    if @advance(edit left, right, is_known) or @advance(edit right, left, is_known) { return true }
    if left.waiting.is_empty() and right.waiting.is_empty() { break }
  }

  false
}

// Rewrites a side's smallest waiting expression, and returns true if that meets the other side.
fn Rules.advance(self, edit side: Side, other: Side, is_known: fn(Expression) -> Bool) -> Bool {
  next = side.waiting.pop(is_sooner) else return false
  for rewritten in take @rewrites(next.expression, side.largest - next.symbol_count, is_known) {
    if other.reached.has(rewritten) { return true }
    side.reach(rewritten)
  }

  false
}

fn Side.reach(edit self, take expression: Expression) {
  symbol_count = expression.symbol_count()
  if symbol_count > @largest or not @reached.add(expression) { return }
  @waiting.push(Waiting { expression, symbol_count, order: @reached.size }, is_sooner)
}

fn is_sooner(a: Waiting, b: Waiting) -> Bool {
  (a.symbol_count, a.order) < (b.symbol_count, b.order)
}

// Returns each result of using one rule at one place, skipping rules that grow by more than `room`.
fn Rules.rewrites(
  self,
  expression: Expression,
  room: Int,
  is_known: fn(Expression) -> Bool,
) -> List<Expression> {
  :call(name, arguments) = expression else return []
  var results = List<Expression>()
  var bindings = Bindings()
  for rule in @for_function(name) {
    bindings.clear()
    if rule.growth <= room and bind(rule.pattern, expression, edit bindings) {
      if rule.condition is some(call) and not is_known(substitute(call, bindings)) { continue }
      results.push(substitute(rule.replacement, bindings))
    }
  }

  for at, argument in arguments {
    for rewritten in take @rewrites(argument, room, is_known) {
      var changed = copy arguments
      changed[at] = rewritten
      results.push(:call(name, changed))
    }
  }

  results
}
