test "a budget only runs out when it can't pay for everything" {
  var budget = Budget(5)
  expect budget.spend(3) == 3 and budget.worth_listing() == 3
  expect budget.spend(2) == 2 and budget.spend(0) == 0 and not budget.has_run_out
  expect budget.spend(1) == 0 and budget.has_run_out and budget.spent == 5
}
