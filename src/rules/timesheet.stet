// Finds the switches between clients, and adds up logged time by month.
import sql { Row }
import time { Date, YearMonth }
import ./rounding { Length, Rounding }

// All that the arithmetic needs of an entry.
pub data Work {
  contract_id: Int,
  day: Date,
  minutes: Length,
  billable: Bool,
  is_switch: Bool = false,
}

pub Work is Row { skip is_switch }

pub data ClientWork is Row { client_id: Int, work: Work }

// Marks each entry that follows another client's on the same day. `timeline` is all of a
// freelancer's entries, in order of time.
pub fn with_switches(timeline: [ClientWork]) -> List<Work> {
  claim result.size == timeline.size
  claim every at, entry in result {
    Work { ..timeline[at].work, is_switch: entry.is_switch } == entry
  }

  claim every at, entry in result {
    entry.is_switch
      == (at > 0
        and timeline[at - 1].work.day == entry.day
        and timeline[at - 1].client_id != timeline[at].client_id)
  }

  // A client who had the day to themselves bears no switch.
  claim every at, entry in result {
    if entry.is_switch {
      any other in timeline {
        other.work.day == entry.day and other.client_id != timeline[at].client_id
      }
    }
  }

  List.filled_by(timeline.size, at => {
    ClientWork { client_id, work } = timeline[at]
    is_switch = timeline.get(at - 1) is some(last)
      and last.work.day == work.day
      and last.client_id != client_id
    Work { ..work, is_switch }
  })
}

// `worked` and `unbilled` are minutes as they were logged, and `billed` is minutes after rounding.
pub data Tally { worked: Size = 0, unbilled: Size = 0, billed: Size = 0, switches: Size = 0 }

// A tally for each month that has a rounding, beginning with `first`. Work in other months is left
// out.
pub fn by_month(work: [Work], roundings: [Rounding], first: YearMonth) -> List<Tally> {
  claim result.size == roundings.size

  // Rounding has no part in the minutes worked.
  claim every month, tally in result { tally.worked == worked_in(work, first, month) }
  claim every month, tally in result { tally.unbilled == unbilled_in(work, first, month) }
  claim every month, tally in result {
    tally.billed == billed_in(work, roundings[month], first, month)
  }

  claim every month, tally in result { tally.switches == switches_in(work, first, month) }

  var months = List.filled(roundings.size, Tally {})
  for at, entry in work {
    invariant every month, tally in months {
      tally.worked == worked_in(work[..at], first, month)
        and tally.unbilled == unbilled_in(work[..at], first, month)
        and tally.billed == billed_in(work[..at], roundings[month], first, month)
        and tally.switches == switches_in(work[..at], first, month)
    }

    month = first.months_until(entry.day.year_month())
    edit tally = months.get(month) else continue
    tally.worked += entry.minutes
    if entry.is_switch { tally.switches += 1 }
    if entry.billable {
      tally.billed += roundings[month].billed_minutes(entry.minutes)
    } else {
      tally.unbilled += entry.minutes
    }
  }

  months
}

pub proof fn only_billable_time_is_billed(
  work: [Work],
  rounding: Rounding,
  first: YearMonth,
  month: Int,
) {
  claim billed_in(work, rounding, first, month) == billed_in(billable(work), rounding, first, month)
}

// ## The terms of the claims

// All that a client may know of some work. A switch would tell of another client's.
pub spec fn billable(work: [Work]) -> [Work] {
  work.filter(entry => entry.billable).map(entry => Work { ..entry, is_switch: false })
}

pub spec fn work_on(work: [Work], contract_id: Int) -> [Work] {
  work.filter(entry => entry.contract_id == contract_id)
}

spec fn is_in(entry: Work, first: YearMonth, month: Int) -> Bool {
  entry.day.year * 12 + entry.day.month == first.year * 12 + first.month + month
}

pub spec fn worked_in(work: [Work], first: YearMonth, month: Int) -> Int {
  work.sum(entry => if is_in(entry, first, month) { entry.minutes } else { 0 })
}

pub spec fn unbilled_in(work: [Work], first: YearMonth, month: Int) -> Int {
  work.sum(entry => if is_in(entry, first, month) and not entry.billable {
    entry.minutes
  } else {
    0
  })
}

pub spec fn billed_in(work: [Work], rounding: Rounding, first: YearMonth, month: Int) -> Int {
  work.sum(entry => {
    if is_in(entry, first, month) and entry.billable {
      rounding.billed_minutes(entry.minutes)
    } else {
      0
    }
  })
}

pub spec fn switches_in(work: [Work], first: YearMonth, month: Int) -> Int {
  work.count(entry => is_in(entry, first, month) and entry.is_switch)
}
