import ./money { Price }
import ./rounding { Length }
import ./samples { in_2026 }
import ./terms { Hourly }

fn at_rate(month: Int, rate: Price, increment: Length? = none) -> Change {
  Change {
    month: in_2026(month),
    terms: :hourly(Hourly { rate }),
    rounding: increment.map(increment_minutes => PartialRounding { increment_minutes }),
  }
}

test "terms apply until the next change, and a rounding until the next that has one" {
  agreed = Agreement {
    title: "Work",
    terms: AsText(:hourly(Hourly { rate: 60 })),
    rounding: Rounding { increment_minutes: 15 },
    first_month: in_2026(1),
    changes: AsText([at_rate(2, 120), at_rate(4, 180, increment: 1), at_rate(5, 240)]),
  }

  work = samples.work_of(List.filled_by(6, at => samples.Logged {
    month: at + 1,
    minutes: 50,
    billable: true,
    is_switch: false,
  }))

  expect agreed.bills(work, in_2026(6)).map(bill => bill.charge) == [60, 120, 120, 150, 200, 200]
}
