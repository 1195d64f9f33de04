test "a tally says what its offers leave unmet, and the faults that their windows leave" {
  empty = Tally(Forecast { demand_kw: 100, reserve_kw: 30 }, flexible_kw: 5)
  steam = Offer { low: 40, high: 90, output_kw: 80 }
  one = empty.plus(steam, 25)
  expect (one.unmet_kw, one.unmet_reserve_kw) == (20, 20)
  expect (one.faults.shortage_kw, one.faults.surplus_kw) == (5, -60)
  expect one.minus(steam, 25) == empty

  // With wind to meet the demand, steam could keep all 25 of its reserve.
  two = one.plus(Offer { high: 50, output_kw: 20 }, 0)
  expect (two.unmet_kw, two.unmet_reserve_kw, two.faults.missing_reserve_kw()) == (0, 20, 5)
}
