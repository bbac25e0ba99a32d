// The dates that the service accepts. Each month of a contract is worked out from its first, so
// the range also bounds that work.
import time { Date, YearMonth }

pub type Month = YearMonth where 2000 <= it.year <= 2099, "must be in the years 2000 to 2099"
pub type Day = Date where 2000 <= it.year <= 2099, "must be in the years 2000 to 2099"

pub const first_month = YearMonth { year: 2000, month: 1 }

// The arithmetic counts months in two ways. A `month_number` counts from the calendar's first
// month, and an `offset` from a contract's. Both begin at 0, and `Agreement.month_number` converts.
pub type MonthNumber = Int
pub type MonthOffset = Int

pub fn number(month: YearMonth) -> MonthNumber {
  claim result == (month.year - 2000) * 12 + month.month - 1

  first_month.months_until(month)
}

// The month that's `count` earlier, or else the calendar's first.
pub fn months_before(month: Month, count: Size) -> Month {
  if count > number(month) { return first_month }
  month.plus_months(-count) else panic("that's within the calendar")
}

// Includes both of its ends.
pub data Period { from: Month, to: Month } where from <= to

pub fn Period.months(self) -> List<Month> {
  claim result.size == number(@to) - number(@from) + 1
  claim every at, month in result { number(month) == number(@from) + at }

  List.filled_by(
    @from.months_until(@to) + 1,
    at => @from.plus_months(at) else panic("that's within the period"),
  )
}
