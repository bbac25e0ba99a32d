// Work in the first half of 2026, for tests to generate.
import time { Date, TimeOfDay, YearMonth }
import ./calendar { Month }
import ./rounding { Length }
import ./timesheet { Work }

pub type InYear = Int where 1 <= it <= 6
pub data Logged { month: InYear, minutes: Length, billable: Bool, is_switch: Bool }

pub fn in_2026(month: Int) -> Month { YearMonth { year: 2026, month } }

pub fn work_of(logged: [Logged]) -> List<Work> {
  logged.map(entry => Work {
    contract_id: 1,
    day: Date { year: 2026, month: entry.month, day: 28 },
    start: TimeOfDay.from_ms_since_midnight(0),
    minutes: entry.minutes,
    billable: entry.billable,
    is_switch: entry.is_switch,
  })
}
