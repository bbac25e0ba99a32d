// What was earned and spent in each month, from the calendar's first to the present one.
import ./agreement { Agreement }
import ./calendar { Month, Period }
import ./timesheet { Work, switches_in, worked_in }
import ./totals { Totals }

// Indexed by `calendar.number`.
pub type History = List<Totals>

pub fn of_contract(
  agreed: Agreement,
  work: [Work],
  switch_minutes: Size,
  this_month: Month,
) -> History {
  claim result.size == calendar.number(this_month) + 1

  // A month's time is what was logged in it, whatever the terms are, and a share for each switch.
  claim every month, each in result {
    each.worked == worked_in(work, calendar.first_month, month)
      and each.switching == switches_in(work, calendar.first_month, month) * switch_minutes
  }

  bills = agreed.bills(work, this_month)
  start = calendar.number(agreed.first_month)
  tallies =
    timesheet.by_month(work, agreed.rounding, calendar.first_month, calendar.number(this_month) + 1)
  List.filled_by(tallies.size, month => Totals {
    earned: if bills.get(month - start) is some(bill) { bill.earned } else { 0 },
    worked: tallies[month].worked,
    unbilled: tallies[month].unbilled,
    billed: tallies[month].billed,
    switches: tallies[month].switches,
    switching: tallies[month].switches * switch_minutes,
  })
}

// Several contracts' histories as one. A client with none has a history of empty months.
pub fn combined(histories: [History], this_month: Month) -> History {
  List.filled_by(
    calendar.number(this_month) + 1,
    month => totals.add_up(histories.map(each => each[month])),
  )
}

pub fn during(history: [Totals], period: Period) -> Totals {
  require calendar.number(period.to) < history.size

  totals.add_up(history[calendar.number(period.from)..calendar.number(period.to) + 1])
}
