import json { AsText }
import time { YearMonth }
import ./agreement { Agreement }
import ./history
import ./rounding { Length }
import ./samples { InYear, Logged, in_2026, work_of }
import ./terms { Retainer }

test "rounding each contract's earnings to the cent doesn't put a month below the target" {
  paid = Totals { earned: 83.33, worked: 50 }
  short = Totals { earned: 83.32, worked: 50 }
  expect not is_below_target([paid], 100) and is_below_target([short], 100)
  expect not is_below_target([paid, paid, paid], 100)
  expect not is_below_target([short, paid, paid], 100)
  expect is_below_target([short, short, paid], 100)

  // A fixed fee's share can lose more than half a cent, so two contracts are enough.
  expect not is_below_target([paid, Totals { earned: 66.66, worked: 40 }], 100)

  // A contract that took no time had nothing to round.
  expect is_below_target([short, Totals {}], 100)
}

type Target = Price where it <= 500

test "a retainer whose every hour is priced at the target is never below it, whenever they're used" (
  drawn: Retainer,
  included: Length,
  target: Target,
  logged: List<(InYear, Length)>,
) {
  monthly = Retainer {
    ..drawn,
    monthly_fee: target.mul_div(included, 60, :up) else panic("that's a small fee"),
    included_minutes: included,
    overage_rate: target,
  }

  agreed = Agreement { title: "Work", terms: AsText(:retainer(monthly)), first_month: in_2026(1) }
  work = work_of(logged.map(((month, minutes)) => Logged {
    month,
    minutes,
    billable: true,
    is_switch: false,
  }))

  for month in history.of_contract(agreed, work, 15, in_2026(6)).last_items(6) {
    expect not is_below_target([month], target)
  }
}

test "a month that took no time isn't below the target" {
  expect not is_below_target([], 100) and not is_below_target([Totals {}], 100)
  expect not is_below_target([Totals { earned: 1000 }], 100)
}

test "a month is idle only if it's covered, took no time and earned nothing" {
  expect standing([idle, idle], true, 100) is :idle
  expect standing([idle], false, 100) is :clear
  expect standing([idle, fee_alone], true, 100) is :clear
  expect standing([idle, Totals { worked: 1 }], true, 0) is :clear
  expect standing([idle, Totals { worked: 1 }], true, 100) is :below_target
  expect standing([idle, Totals { worked: 1 }], false, 100) is :clear
}

const bad = Totals { earned: 99.99, worked: 60 }
const fair = Totals { earned: 100, worked: 60 }
const idle = Totals {}
const fee_alone = Totals { earned: 0.01 }

// The history begins in January, and its last month is the present one. Three bad months flag.
fn verdict(months: [Totals], as_of: Int = 12) -> (Int, Bool) {
  this_month = YearMonth { year: 2000, month: months.size }
  standings = months.map(month => standing([month], true, 100))
  found = judge(standings, YearMonth { year: 2000, month: as_of }, this_month, 3)
  (found.months_below_target, found.is_underpaying)
}

expect verdict([bad, bad, bad, fair]) == (3, true)
expect verdict([bad, bad, bad]) == (2, false)
expect verdict([bad]) == (0, false)
expect verdict([bad, bad, fair, bad, bad, idle]) == (2, false)
expect verdict([bad, bad, idle, bad, idle]) == (1, false)
expect verdict([bad, bad, bad, fair, idle]) == (0, false)
expect verdict([bad, bad, bad, fair, idle], as_of: 3) == (3, true)
expect verdict([bad, bad, bad, idle, idle, fair]) == (3, true)
expect verdict([bad, bad, bad, idle, bad, idle, bad, idle]) == (5, true)
expect verdict([bad, bad, idle, bad, bad, bad, idle, idle]) == (3, true)
expect verdict([bad, bad, bad, idle, fair, idle, idle]) == (0, false)
expect verdict([bad, bad, bad, idle, fee_alone, bad, idle]) == (1, false)
