test "a budget is spent by hours and by rounds, and may be overspent" {
  var budget = Budget(400)
  budget.spend_round(:auction, 24)
  budget.spend(204)
  expect budget.spent == 300 and budget.has_quarter_left()

  budget.spend(1)
  expect not budget.has_quarter_left() and not budget.is_spent()

  budget.spend(each(99, 500))
  expect budget.is_spent()
}

test "a quarter is of the whole budget, however much of that is left" {
  var budget = Budget(400)
  budget.spend(390)
  expect budget.quarter() == Budget(100)
}
