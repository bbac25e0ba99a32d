// A contract's terms, together with the months that they cover.
import json { AsText, Json }
import sql { Row }
import time { YearMonth }
import ./calendar { Month }
import ./rounding { Rounding }
import ./terms { Bill, Terms }
import ./timesheet { Work }

pub type Title = Text where 1 <= it.char_count() <= 200

pub data Agreement is Json, Row {
  title: Title,
  terms: AsText<Terms>,
  rounding: Rounding = Rounding {},
  first_month: Month,
  last_month: Month? = none,
} where (last_month else first_month) >= first_month, "last_month can't be before first_month"

pub fn Agreement.covers(self, month: YearMonth) -> Bool {
  @first_month <= month <= (@last_month else month)
}

pub fn Agreement.ends_by(self, month: YearMonth) -> Bool {
  @last_month is some(last) and last <= month
}

// The minutes billed in each of the contract's months, up to and including `through`.
pub fn Agreement.billed_minutes(self, work: [Work], through: YearMonth) -> List<Size> {
  last = min(@last_month else through, through)
  count = max(@first_month.months_until(last) + 1, 0)
  timesheet.by_month(work, @rounding, @first_month, count).map(tally => tally.billed)
}

// The bills for those months.
pub fn Agreement.bills(self, work: [Work], through: YearMonth) -> List<Bill> {
  @terms.value.bills(@billed_minutes(work, through), @ends_by(through))
}
