// All of a freelancer's records, as they were at one moment. Any report needs all of them, since
// rollover depends on earlier months, a fixed fee on later ones, and a switch on other clients.
import server/db { Tx }
import ./access { Freelancer }
import ./clients { Client }
import ./contracts { Contract }
import ./freelancers { Profile }
import ./rules/agreement { Agreement }
import ./rules/calendar { Month, MonthNumber, Period }
import ./rules/history { History, amount_during, amount_in, time_during }
import ./rules/money { Price }
import ./rules/sums
import ./rules/timesheet { ClientWork, Work, work_on }
import ./rules/totals { Measure, TimeMeasure, Totals, amount }
import ./rules/underpaying { Standing }

pub data Books {
  profile: Profile,
  this_month: Month,
  clients: List<Client>,
  contracts: List<Contract>,
  timeline: List<ClientWork>,
}

pub fn load(me: Freelancer, edit tx: Tx) -> Books {
  profile = freelancers.profile(me, edit tx)
  Books {
    this_month: profile.today().year_month(),
    profile,
    clients: tx.all<Client>("select id, name from {me.clients()} order by id"),
    contracts: tx.all<Contract>("select * from {me.contracts()} order by id"),
    timeline: tx.all<ClientWork>("""
      select contract.client_id, entry.contract_id, entry.day, entry.start, entry.minutes,
        entry.billable
      from {me.entries()} join {me.contracts()} on contract.id = entry.contract_id
      order by entry.day, entry.start
      """),
  }
}

pub data ContractHistory { contract: Contract, months: History }

pub fn Books.histories(self) -> List<ContractHistory> {
  spec marked = timesheet.with_switches(@timeline)
  claim have_time_of(self, result, marked)

  claim every each in result {
    history.of_contract(
      each.contract.agreement.value,
      work_on(marked, each.contract.id.value),
      @profile.switch_minutes,
      @this_month,
    ) returns _
      and each.months == history.of_contract(
        each.contract.agreement.value,
        work_on(marked, each.contract.id.value),
        @profile.switch_minutes,
        @this_month,
      )
  }

  // Each contract earns what it's billed for its own work.
  claim every each in result {
    history.has_earnings_of(
      each.months,
      each.contract.agreement.value.bills(work_on(marked, each.contract.id.value), @this_month),
      each.contract.agreement.value.first_month,
    )
  }

  work = timesheet.with_switches(@timeline).group_by(entry => entry.contract_id)
  @contracts.map(contract => {
    own = work.get(contract.id.value) else []
    months =
      history.of_contract(contract.agreement.value, own, @profile.switch_minutes, @this_month)
    ContractHistory { contract, months }
  })
}

// What one contract's work comes to in a period, if it's billed as `agreed`.
pub fn Books.totals_under(self, agreed: Agreement, contract_id: Int, period: Period) -> Totals {
  require period.to <= @this_month
  spec work = work_on(timesheet.with_switches(@timeline), contract_id)

  // The time spent has nothing to do with the terms.
  claim every measure: TimeMeasure {
    amount(result, :time(measure))
      == work.sum(entry => time_during(entry, period, @profile.switch_minutes, measure))
  }

  claim every measure: Measure {
    amount(result, measure) == amount_during(
      history.of_contract(agreed, work, @profile.switch_minutes, @this_month),
      period,
      measure,
    )
  }

  own = timesheet.with_switches(@timeline).filter(entry => entry.contract_id == contract_id)
  months = history.of_contract(agreed, own, @profile.switch_minutes, @this_month)
  prove every measure: TimeMeasure {
    amount_during(months, period, :time(measure))
      == own.sum(entry => time_during(entry, period, @profile.switch_minutes, measure))
  } by {
    history.time_is_counted_once(months, own, agreed, @profile.switch_minutes, period, measure)
  }

  history.during(months, period)
}

pub fn Books.client_history(self, histories: [ContractHistory], client_id: Int) -> History {
  proved require every each in histories { each.months.size == calendar.number(@this_month) + 1 }
  claim result.size == calendar.number(@this_month) + 1
  claim every month_number, sum in result {
    every measure: Measure {
      amount(sum, measure) == client_amount_in(histories, client_id, month_number, measure)
    }
  }

  own = histories.filter(each => each.contract.client_id == client_id)
  history.combined(own.map(each => each.months), @this_month)
}

// One client's standing in each month. It's indexed as a History is.
pub fn Books.standings(self, histories: [ContractHistory], client_id: Int) -> List<Standing> {
  proved require every each in histories { each.months.size == calendar.number(@this_month) + 1 }
  claim result.size == calendar.number(@this_month) + 1
  claim every month_number, standing in result {
    (standing is :below_target)
      == (is_covered(histories, client_id, month_number)
        and underpaying.are_below_target_together(
          parts_in(histories, client_id, month_number),
          @profile.target_rate,
        ))
  }

  claim every month_number, standing in result {
    (standing is :idle) == is_idle(histories, client_id, month_number)
  }

  claim every month_number, standing in result {
    if standing is :below_target {
      has_contract_below_target(histories, client_id, month_number, @profile.target_rate)
    }
  }

  own = histories.filter(each => each.contract.client_id == client_id)
  Period { from: calendar.first_month, to: @this_month }.months().map(
    month => underpaying.standing(
      own.map(each => each.months[calendar.number(month)]),
      own.any(each => each.contract.agreement.value.covers(month)),
      @profile.target_rate,
    )
  )
}

// Each entry belongs to one contract, so together their histories have its time once.
pub proof fn time_is_counted_once(
  books: Books,
  histories: [ContractHistory],
  marked: [Work],
  period: Period,
  measure: TimeMeasure,
) {
  require have_time_of(books, histories, marked)
  require every entry in marked {
    books.contracts.count(contract => contract.id.value == entry.contract_id) == 1
  }

  require period.to <= books.this_month

  spec switch_minutes = books.profile.switch_minutes
  claim histories.sum(each => amount_during(each.months, period, :time(measure)))
    == marked.sum(entry => time_during(entry, period, switch_minutes, measure))

  prove every each in histories {
    amount_during(each.months, period, :time(measure))
      == marked.sum(entry => if entry.contract_id == each.contract.id.value {
        time_during(entry, period, switch_minutes, measure)
      } else {
        0
      })
  } by {
    history.time_is_counted_once(
      each.months,
      work_on(marked, each.contract.id.value),
      each.contract.agreement.value,
      switch_minutes,
      period,
      measure,
    )
  }

  sums.by_owner(
    histories,
    marked,
    each => each.contract.id.value,
    entry => entry.contract_id,
    each => amount_during(each.months, period, :time(measure)),
    entry => time_during(entry, period, switch_minutes, measure),
  )
}

// ## The terms of the claims

// Each entry has one contract, and each contract has one client. The database's keys see to that.
pub spec fn is_linked(books: Books) -> Bool {
  (every entry in books.timeline {
    books.contracts.count(contract => contract.id.value == entry.work.contract_id) == 1
  })
    and every contract in books.contracts {
      books.clients.count(client => client.id.value == contract.client_id) == 1
    }
}

// There's a history for each contract, with the time of that contract's entries and no others.
pub spec fn have_time_of(books: Books, histories: [ContractHistory], marked: [Work]) -> Bool {
  histories.size == books.contracts.size and every at, each in histories {
    each.contract == books.contracts[at]
      and each.months.size == calendar.number(books.this_month) + 1
      and history.has_time_of(
        each.months,
        work_on(marked, each.contract.id.value),
        each.contract.agreement.value,
        books.profile.switch_minutes,
      )
  }
}

// What each of the client's contracts came to in the month.
spec fn parts_in(
  histories: [ContractHistory],
  client_id: Int,
  month_number: MonthNumber,
) -> [Totals] {
  claim result.sum(part => part.earned.units)
    == client_amount_in(histories, client_id, month_number, :earned)
  claim result.sum(part => part.worked)
    == client_amount_in(histories, client_id, month_number, :time(:worked))
  claim result.sum(part => part.switching)
    == client_amount_in(histories, client_id, month_number, :time(:switching))

  histories
    .filter(each => each.contract.client_id == client_id)
    .map(each => each.months.get(month_number) else Totals {})
}

// The client took no time and earned her nothing, though a contract of theirs covers the month.
spec fn is_idle(histories: [ContractHistory], client_id: Int, month_number: MonthNumber) -> Bool {
  underpaying.is_empty_month(parts_in(histories, client_id, month_number))
    and is_covered(histories, client_id, month_number)
}

spec fn is_covered(
  histories: [ContractHistory],
  client_id: Int,
  month_number: MonthNumber,
) -> Bool {
  any each in histories {
    each.contract.client_id == client_id
      and calendar.number(each.contract.agreement.value.first_month) <= month_number
      and if each.contract.agreement.value.last_month is some(last) {
        month_number <= calendar.number(last)
      }
  }
}

// One of the client's contracts covers the month, and one of them, taken by itself, paid too little
// for its time, even with its prepaid minutes.
pub spec fn has_contract_below_target(
  histories: [ContractHistory],
  client_id: Int,
  month_number: MonthNumber,
  target: Price,
) -> Bool {
  is_covered(histories, client_id, month_number) and any each in histories {
    each.contract.client_id == client_id
      and each.months.get(month_number) is some(part)
      and underpaying.is_below_target_alone(part, target)
  }
}

pub spec fn client_amount_in(
  histories: [ContractHistory],
  client_id: Int,
  month_number: MonthNumber,
  measure: Measure,
) -> Int {
  histories.sum(each => if each.contract.client_id == client_id {
    amount_in(each.months, month_number, measure)
  } else {
    0
  })
}
