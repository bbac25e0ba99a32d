fn quarters(direction: Direction, worked: [Length]) -> List<Int> {
  worked.map(minutes => Int(Rounding { increment_minutes: 15, direction }.billed_minutes(minutes)))
}

expect quarters(:up, [1, 15, 16, 1440]) == [15, 15, 30, 1440]
expect quarters(:down, [14, 15, 29]) == [0, 15, 15]
expect quarters(:nearest, [7, 8, 22, 23]) == [0, 15, 15, 30]

test "half an increment goes up" {
  expect Rounding { increment_minutes: 6, direction: :nearest }.billed_minutes(9) == 12
}

test "a contract with no rounding bills each minute" (worked: Length) {
  expect Rounding {}.billed_minutes(worked) == worked
}
