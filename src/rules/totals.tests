test "unbilled time and switching lower the true rate, and raise the break-even rate" {
  totals = Totals {
    earned: 240,
    worked: 150,
    unbilled: 30,
    billed: 120,
    switches: 2,
    switching: 30,
  }

  expect totals.billed_rate() == 120.00 and totals.true_rate() == 80.00
  expect totals.break_even_rate(100) == 150.00
  expect totals.shortfall(100) == 60.00 and totals.shortfall(50) == 0
  expect totals.shortfall(80.01) == 0.03 and totals.shortfall(80) == 0
}

test "a fee for no time has no rate, and no shortfall" {
  idle = Totals { earned: 1000 }
  expect idle.true_rate() is none and idle.break_even_rate(100) is none
  expect idle.shortfall(100) == 0 and Totals {}.shortfall(100) == 0
}

test "rounding a charge to the cent doesn't leave a shortfall" {
  expect Totals { earned: 83.33, worked: 50 }.shortfall(100) == 0
  expect Totals { earned: 83.32, worked: 50 }.shortfall(100) == 0.01
}
