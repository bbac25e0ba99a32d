const december = YearMonth { year: 2026, month: 12 }

fn work(day: Str, minutes: Length, billable: Bool = true) -> Work {
  Work { contract_id: 1, day: Date.parse(day) else panic("that's a date"), minutes, billable }
}

test "each billable entry is rounded by itself, in its own month" {
  logged = [
    work("2027-01-01", 20, billable: false),
    work("2026-11-30", 60),
    work("2026-12-31", 5),
    work("2026-12-31", 5),
    work("2027-02-01", 60),
  ]

  expect by_month(logged, Rounding { increment_minutes: 15 }, december, 2)
    == [Tally { worked: 10, billed: 30 }, Tally { worked: 20, unbilled: 20 }]
}
