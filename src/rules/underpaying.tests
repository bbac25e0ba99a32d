import time { YearMonth }

const bad = Totals { earned: 99.99, worked: 60 }
const fair = Totals { earned: 100, worked: 60 }
const idle = Totals {}

// The history begins in January, and its last month is the present one. Three bad months flag.
fn verdict(months: [Totals], as_of: Int = 12) -> (Int, Bool) {
  this_month = YearMonth { year: 2000, month: months.size }
  found = judge(months, YearMonth { year: 2000, month: as_of }, this_month, 100, 3)
  (found.months_below_target, found.is_underpaying)
}

expect verdict([bad, bad, bad, fair]) == (3, true)
expect verdict([bad, bad, bad]) == (2, false)
expect verdict([bad]) == (0, false)
expect verdict([bad, bad, fair, bad, bad, idle]) == (2, false)
expect verdict([bad, bad, idle, bad, idle]) == (1, false)
expect verdict([bad, bad, bad, fair, idle]) == (0, false)
expect verdict([bad, bad, bad, fair, idle], as_of: 3) == (3, true)
