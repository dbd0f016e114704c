// Counts the expressions that a search tries.

internal type Budget {
  internal readonly total: Size,
  internal readonly spent: Size = 0,
  // Something was left untried.
  internal readonly has_run_out: Bool = false,
}
  claim @spent <= @total
  claim if @has_run_out { @spent == @total }

internal fn Budget.new(total: Size) -> Budget { Budget { total } }

// How many expressions to list. One more than can be afforded shows whether the budget is enough.
internal fn Budget.worth_listing(self) -> Int { @total - @spent + 1 }

// Pays for as many of this number of expressions as it can, and returns how many that is.
internal fn Budget.spend(edit self, wanted: Size) -> Size {
  affordable = min(wanted, @total - @spent)
  @spent += affordable
  if affordable < wanted { @has_run_out = true }
  affordable
}

// It has the earlier budget's total, and has run out if that had.
internal spec fn Budget.continues(self, earlier: Budget) -> Bool {
  @total == earlier.total and (@has_run_out or not earlier.has_run_out)
}
