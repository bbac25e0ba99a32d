const december = calendar.number(time.YearMonth { year: 2026, month: 12 })

fn work(day: Str, minutes: Length, billable: Bool = true) -> Work {
  start = TimeOfDay.from_ms_since_midnight(0)
  Work {
    contract_id: 1,
    day: Date.parse(day) else panic("that's a date"),
    start,
    minutes,
    billable,
  }
}

test "entries that don't meet at midnight are each rounded by themselves, in their own month" {
  logged = [
    work("2027-01-01", 20, billable: false),
    work("2026-11-30", 60),
    work("2026-12-31", 5),
    work("2026-12-31", 5),
    work("2027-02-01", 60),
  ]

  expect by_month(logged, [Rounding { increment_minutes: 15 }; 2], december)
    == [Tally { worked: 10, billed: 30 }, Tally { worked: 20, unbilled: 20 }]
}

test "each month has its own rounding" {
  logged = [work("2026-12-31", 50), work("2027-01-01", 50)]
  expect by_month(logged, [Rounding { increment_minutes: 15 }, Rounding {}], december)
    == [Tally { worked: 50, billed: 60 }, Tally { worked: 50, billed: 50 }]
}

test "a switch is a change of client within a day, even for unbilled time" {
  marked = with_switches([
    ClientWork { client_id: 1, work: work("2026-12-01", 60) },
    ClientWork { client_id: 1, work: Work { ..work("2026-12-01", 60), contract_id: 2 } },
    ClientWork { client_id: 2, work: work("2026-12-01", 5, billable: false) },
    ClientWork { client_id: 1, work: work("2026-12-01", 60) },
    ClientWork { client_id: 2, work: work("2026-12-02", 60) },
  ])

  expect marked.map(entry => entry.is_switch) == [false, false, true, true, false]
  expect by_month(marked, [Rounding {}], december)[0].switches == 2
}
