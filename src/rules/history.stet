// What was earned and spent in each month, from the calendar's first to the present one.
import ./agreement { Agreement }
import ./calendar { Month, MonthNumber, Period }
import ./terms { Bill }
import ./timesheet { Work, month_number_of, switches_in, worked_in }
import ./totals { Measure, TimeMeasure, Totals, amount }

// Indexed by MonthNumber.
pub type History = List<Totals>

pub fn of_contract(
  agreed: Agreement,
  work: [Work],
  switch_minutes: Size,
  this_month: Month,
) -> History {
  claim result.size == calendar.number(this_month) + 1

  // A month's time is what was logged in it, whatever the terms are, and a share for each switch.
  claim has_time_of(result, work, agreed, switch_minutes)

  // A month earns what its bill says, and no bill falls outside the history.
  spec due = agreed.bills(work, this_month)
  claim has_earnings_of(result, due, agreed.first_month)
  claim result.sum(each => each.earned.units) == due.sum(bill => bill.earned.units)
  claim agreement.keeps_to_fee(agreed, result.sum(each => each.earned.units), this_month)

  bills = agreed.bills(work, this_month)
  start = calendar.number(agreed.first_month)
  roundings = List.filled_by(
    calendar.number(this_month) + 1,
    month_number => agreed.rounding_in(month_number),
  )
  tallies = timesheet.by_month(work, roundings, first: 0)
  months = List.filled_by(tallies.size, month_number => {
    tally = tallies[month_number]
    bill = bills.get(month_number - start)
    Totals {
      earned: bill?.earned else 0,
      worked: tally.worked,
      unbilled: tally.unbilled,
      billed: tally.billed,
      switches: tally.switches,
      switching: tally.switches * switch_minutes,
      prepaid_worth: bill?.prepaid_worth else 0,
    }
  })

  prove every month_number in 0..months.size {
    every measure: TimeMeasure {
      amount(months[month_number], :time(measure))
        == time_in(work, month_number, switch_minutes, measure)
    }
  } by {
    time_in_month(work, month_number, switch_minutes)
  }

  // The bills are a run of the months, from `start` on.
  prove every count in 0..=months.size {
    months[..count].sum(each => each.earned.units)
      == bills[..min(max(count - start, 0), bills.size)].sum(bill => bill.earned.units)
  }

  months
}

// Several contracts' histories as one. A client with none has a history of empty months.
pub fn combined(histories: [History], this_month: Month) -> History {
  require every each in histories { each.size == calendar.number(this_month) + 1 }
  claim result.size == calendar.number(this_month) + 1
  claim every month_number, sum in result {
    every measure: Measure {
      amount(sum, measure) == histories.sum(each => amount_in(each, month_number, measure))
    }
  }

  List.filled_by(
    calendar.number(this_month) + 1,
    month_number => totals.add_up(histories.map(each => each[month_number])),
  )
}

pub fn during(history: [Totals], period: Period) -> Totals {
  require calendar.number(period.to) < history.size
  claim every measure: Measure {
    amount(result, measure) == amount_during(history, period, measure)
  }

  totals.add_up(history[calendar.number(period.from)..calendar.number(period.to) + 1])
}

// Month by month, a history has each entry's time once. So it does over any period.
pub proof fn time_is_counted_once(
  history: [Totals],
  work: [Work],
  agreed: Agreement,
  switch_minutes: Int,
  period: Period,
  measure: TimeMeasure,
) {
  require has_time_of(history, work, agreed, switch_minutes)
  require calendar.number(period.to) < history.size
  claim amount_during(history, period, :time(measure))
    == work.sum(entry => time_during(entry, period, switch_minutes, measure))

  spec (from, to) = (calendar.number(period.from), calendar.number(period.to))
  months_add_up(work, from, to + 1, switch_minutes, measure)
}

proof fn months_add_up(
  work: [Work],
  from: MonthNumber,
  end: MonthNumber,
  switch_minutes: Int,
  measure: TimeMeasure,
) {
  require from <= end
  decreases end - from
  claim range_list(from, end)
      .sum(month_number => time_in(work, month_number, switch_minutes, measure))
    == work.sum(entry => if from <= month_number_of(entry) < end {
      time_of(entry, switch_minutes, measure)
    } else {
      0
    })

  if from < end { months_add_up(work, from, end - 1, switch_minutes, measure) }
}

// These two restate the measures of time in plainer terms.
pub proof fn time_spent_during(work: [Work], period: Period, switch_minutes: Int) {
  claim work.sum(entry => time_during(entry, period, switch_minutes, :worked))
    == worked_during(work, period)
  claim work.sum(entry => time_during(entry, period, switch_minutes, :switching))
    == switches_during(work, period) * switch_minutes
}

proof fn time_in_month(work: [Work], month_number: MonthNumber, switch_minutes: Int) {
  claim time_in(work, month_number, switch_minutes, :worked) == worked_in(work, month_number)
  claim time_in(work, month_number, switch_minutes, :unbilled)
    == timesheet.unbilled_in(work, month_number)
  claim time_in(work, month_number, switch_minutes, :switches) == switches_in(work, month_number)
  claim time_in(work, month_number, switch_minutes, :switching)
    == switches_in(work, month_number) * switch_minutes
}

// ## The terms of the claims

pub spec fn amount_in(history: [Totals], month_number: MonthNumber, measure: Measure) -> Int {
  if history.get(month_number) is some(sum) { amount(sum, measure) } else { 0 }
}

pub spec fn amount_during(history: [Totals], period: Period, measure: Measure) -> Int {
  range_list(calendar.number(period.from), calendar.number(period.to) + 1)
    .sum(month_number => amount_in(history, month_number, measure))
}

pub spec fn has_earnings_of(history: [Totals], bills: [Bill], first_month: Month) -> Bool {
  every month_number, each in history {
    match bills.get(month_number - calendar.number(first_month)) {
      some(bill) => each.earned == bill.earned and each.prepaid_worth == bill.prepaid_worth
      none => each.earned == 0 and each.prepaid_worth == 0
    }
  }
}

pub spec fn has_time_of(
  history: [Totals],
  work: [Work],
  agreed: Agreement,
  switch_minutes: Int,
) -> Bool {
  every month_number, each in history {
    each.billed == agreement.billed_in(agreed, work, month_number) and every measure: TimeMeasure {
      amount(each, :time(measure)) == time_in(work, month_number, switch_minutes, measure)
    }
  }
}

spec fn time_in(
  work: [Work],
  month_number: MonthNumber,
  switch_minutes: Int,
  measure: TimeMeasure,
) -> Int {
  work.sum(entry => if month_number_of(entry) == month_number {
    time_of(entry, switch_minutes, measure)
  } else {
    0
  })
}

pub spec fn worked_during(work: [Work], period: Period) -> Int {
  work.sum(entry => if is_in(entry, period) { entry.minutes } else { 0 })
}

pub spec fn switches_during(work: [Work], period: Period) -> Int {
  work.count(entry => is_in(entry, period) and entry.is_switch)
}

spec fn is_in(entry: Work, period: Period) -> Bool {
  calendar.number(period.from) <= month_number_of(entry) <= calendar.number(period.to)
}

pub spec fn time_during(
  entry: Work,
  period: Period,
  switch_minutes: Int,
  measure: TimeMeasure,
) -> Int {
  if is_in(entry, period) { time_of(entry, switch_minutes, measure) } else { 0 }
}

// What one entry adds to each measure of time.
spec fn time_of(entry: Work, switch_minutes: Int, measure: TimeMeasure) -> Int {
  match measure {
    :worked => entry.minutes
    :unbilled => if entry.billable { 0 } else { entry.minutes }
    :switches => if entry.is_switch { 1 } else { 0 }
    :switching => if entry.is_switch { switch_minutes } else { 0 }
  }
}
