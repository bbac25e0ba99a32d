// The dates that the service accepts. Each month of a contract is worked out from its first, so
// the range also bounds that work.
import time { Date, YearMonth }

pub type Month = YearMonth where 2000 <= it.year <= 2099, "must be in the years 2000 to 2099"
pub type Day = Date where 2000 <= it.year <= 2099, "must be in the years 2000 to 2099"
