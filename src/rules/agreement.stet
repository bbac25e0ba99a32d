// A contract's terms and the changes to them, together with the months that they cover.
import json { AsText, Json }
import sql { Row }
import time { YearMonth }
import ./calendar { Month, MonthNumber, MonthOffset, Period }
import ./rounding { PartialRounding, Rounding }
import ./terms { Bill, Stage, Terms }
import ./timesheet { Work }

pub type Title = Text where 1 <= it.char_count() <= 200

// Terms that apply from `month` until the next change. Whatever it leaves out of the rounding goes
// on from the month before.
pub data Change { month: Month, terms: Terms, rounding: PartialRounding? = none }
pub Change is Json { is_saved = true }

pub type Changes = List<Change>
  where every i in 0..it.size {
    every j in i + 1..it.size { it[i].month < it[j].month }
  }

// Its own terms and rounding apply until its first change.
pub data Agreement is Json, Row {
  title: Title,
  terms: AsText<Terms>,
  rounding: Rounding = Rounding {},
  first_month: Month,
  last_month: Month? = none,
  changes: AsText<Changes> = AsText([]),
}
  where (last_month else first_month) >= first_month, "last_month can't be before first_month",
    every change in changes.value { change.terms.can_follow(terms.value) }

// Adds a change, in place of any other for its month.
pub fn Agreement.with_change(self, new: Change) -> Agreement {
  claim every change: Change {
    result.changes.value.has(change)
      == (change == new or (change.month != new.month and @changes.value.has(change)))
  }

  claim is_same_before(self, result, calendar.number(new.month))

  earlier = @changes.value.filter(change => change.month < new.month)
  later = @changes.value.filter(change => change.month > new.month)
  Agreement { ..self, changes: AsText(earlier + [new] + later) }
}

pub fn Agreement.without_change(self, month: Month) -> Agreement {
  claim every change: Change {
    result.changes.value.has(change) == (change.month != month and @changes.value.has(change))
  }

  claim is_same_before(self, result, calendar.number(month))

  Agreement { ..self, changes: AsText(@changes.value.filter(change => change.month != month)) }
}

// The contract as it would have been up to the period's end, with `new` terms in all of the
// period's months. Each keeps whatever `rounding` leaves out. It may have changes that couldn't be
// saved.
pub fn Agreement.trying(self, new: Terms, rounding: PartialRounding?, period: Period) -> Agreement {
  require new.can_follow(@terms.value)
  claim is_same_before(self, result, calendar.number(period.from))
  claim every month_number in calendar.number(period.from)..=calendar.number(period.to) {
    result.terms_in(month_number) == new
      and sets_just(rounding, @rounding_in(month_number), result.rounding_in(month_number))
  }

  earlier = @changes.value.filter(change => change.month < period.from)
  tried = period.months().map(month => {
    own = @rounding_in(calendar.number(month))
    whole = PartialRounding {
      increment_minutes: rounding?.increment_minutes else own.increment_minutes,
      direction: rounding?.direction else own.direction,
    }

    Change { month, terms: new, rounding: whole }
  })

  spec (kept, added) = (earlier.size, tried)
  changed = Agreement { ..self, changes: AsText(earlier + tried) }
  spec first = calendar.number(period.from)
  prove every month_number in first..=calendar.number(period.to) {
    changed.terms_in(month_number) == new
      and sets_just(rounding, @rounding_in(month_number), changed.rounding_in(month_number))
  } by {
    prove changed.changes.value[kept + month_number - first] == added[month_number - first]
  }

  changed
}

pub fn Agreement.terms_in(self, month_number: MonthNumber) -> Terms {
  claim result == @terms.value or result.can_follow(@terms.value)
  claim if @changes.value.all(change => not has_begun(change, month_number)) {
    result == @terms.value
  }

  claim every change in @changes.value {
    if has_begun(change, month_number) and not is_overtaken(self, change, month_number) {
      result == change.terms
    }
  }

  latest = @changes.value.last_where(change => calendar.number(change.month) <= month_number)
  latest?.terms else @terms.value
}

pub fn Agreement.rounding_in(self, month_number: MonthNumber) -> Rounding {
  with_increment = @changes.value.last_where(change => {
    calendar.number(change.month) <= month_number and change.rounding?.increment_minutes is not none
  })

  with_direction = @changes.value.last_where(change => {
    calendar.number(change.month) <= month_number and change.rounding?.direction is not none
  })

  Rounding {
    increment_minutes: with_increment?.rounding?.increment_minutes else @rounding.increment_minutes,
    direction: with_direction?.rounding?.direction else @rounding.direction,
  }
}

pub fn Agreement.covers(self, month: YearMonth) -> Bool {
  claim result == (0 <= offset_of(self, month) < months_through(self, month))

  @first_month <= month <= (@last_month else month)
}

// How many of the period's months the contract covers.
pub fn Agreement.months_during(self, period: Period) -> Size {
  claim result == max(months_through(self, period.to) - max(offset_of(self, period.from), 0), 0)

  last = min(@last_month else period.to, period.to)
  max(max(@first_month, period.from).months_until(last) + 1, 0)
}

pub fn Agreement.stage_in(self, month: YearMonth) -> Stage {
  claim (result is :in_last_month) == (@last_month == month)
  claim (result is :finished) == is_over(self, month)

  last = @last_month else return :running
  if month < last { :running } else if month == last { :in_last_month } else { :finished }
}

// The minutes billed in each of the contract's months, up to and including `through`.
pub fn Agreement.billed_minutes(self, work: [Work], through: YearMonth) -> List<Size> {
  claim result.size == months_through(self, through)
  claim every offset, minutes in result {
    minutes == billed_in(self, work, calendar.number(@first_month) + offset)
  }

  roundings = List.filled_by(@month_count(through), offset => @rounding_in(@month_number(offset)))
  timesheet.by_month(work, roundings, calendar.number(@first_month)).map(tally => tally.billed)
}

// The terms of each of those months.
pub fn Agreement.monthly_terms(self, through: YearMonth) -> List<Terms> {
  claim result.size == months_through(self, through)
  claim every offset, each in result { each == @terms_in(calendar.number(@first_month) + offset) }

  List.filled_by(@month_count(through), offset => @terms_in(@month_number(offset)))
}

fn Agreement.month_number(self, offset: MonthOffset) -> MonthNumber {
  calendar.number(@first_month) + offset
}

fn Agreement.month_count(self, through: YearMonth) -> Size {
  last = min(@last_month else through, through)
  max(@first_month.months_until(last) + 1, 0)
}

// The bills for those months, as they stand during `through`.
pub fn Agreement.bills(self, work: [Work], through: YearMonth) -> List<Bill> {
  claim result.size == months_through(self, through)
  claim terms.are_bills_for(
    @monthly_terms(through),
    result,
    @billed_minutes(work, through),
    @stage_in(through),
  )

  // Once its last month is over, the contract has earned just what it has charged.
  claim if is_over(self, through) {
    result.sum(bill => bill.earned.units) == result.sum(bill => bill.charge.units)
  }

  claim keeps_to_fee(self, result.sum(bill => bill.earned.units), through)

  terms.bills_for(@monthly_terms(through), @billed_minutes(work, through), @stage_in(through))
}

// Each field of a month's rounding is its own change's, or else the month before's, back to the
// contract's own.
pub proof fn rounding_goes_on(agreed: Agreement, month_number: MonthNumber) {
  require month_number >= 0
  claim agreed.rounding_in(-1) == agreed.rounding
  claim every change in agreed.changes.value {
    if calendar.number(change.month) == month_number {
      sets_just(
        change.rounding,
        agreed.rounding_in(month_number - 1),
        agreed.rounding_in(month_number),
      )
    }
  }

  claim if agreed.changes.value.all(change => calendar.number(change.month) != month_number) {
    agreed.rounding_in(month_number) == agreed.rounding_in(month_number - 1)
  }
}

// No change has any part in the bills of the months before it.
pub proof fn later_changes_alter_no_bill(
  one: Agreement,
  other: Agreement,
  work: [Work],
  through: Month,
) {
  require is_same_before(one, other, calendar.number(through) + 1)
  claim if one.billed_minutes(work, through) returns first
      and other.billed_minutes(work, through) returns second {
    first == second
  }

  claim if one.bills(work, through) returns first and other.bills(work, through) returns second {
    first == second
  }

  prove every month_number in 0..=calendar.number(through) {
    one.terms_in(month_number) == other.terms_in(month_number)
      and one.rounding_in(month_number) == other.rounding_in(month_number)
  }
}

// A statement bills a contract through its own month, and a report through the present one. They
// agree on the charge and the hours of every month that both have.
pub proof fn bills_stand(agreed: Agreement, work: [Work], earlier: YearMonth, later: YearMonth) {
  require earlier <= later
  claim if agreed.bills(work, earlier) returns then and agreed.bills(work, later) returns now {
    then.size <= now.size and every month, bill in then {
      bill.charge == now[month].charge and bill.usage == now[month].usage
    }
  }

  if agreed.bills(work, earlier) returns then and agreed.bills(work, later) returns now {
    if then.size != now.size {
      terms.charges_stand(
        agreed.monthly_terms(earlier),
        agreed.monthly_terms(later),
        then,
        now,
        agreed.billed_minutes(work, earlier),
        agreed.billed_minutes(work, later),
        agreed.stage_in(later),
      )
    }
  }
}

// Two lists of work that have the same billable entries are billed the same.
pub proof fn only_billable_time_is_billed(
  agreed: Agreement,
  one: [Work],
  other: [Work],
  through: YearMonth,
) {
  require timesheet.billable(one) == timesheet.billable(other)
  claim if agreed.billed_minutes(one, through) returns first
      and agreed.billed_minutes(other, through) returns second {
    first == second
  }

  claim if agreed.bills(one, through) returns first
      and agreed.bills(other, through) returns second {
    first == second
  }

  prove every month_number: MonthNumber, rounding: Rounding {
    timesheet.billed_in(one, rounding, month_number)
      == timesheet.billed_in(other, rounding, month_number)
  } by {
    timesheet.only_billable_time_is_billed(one, rounding, month_number)
    timesheet.only_billable_time_is_billed(other, rounding, month_number)
  }
}

// ## The terms of the claims

spec fn has_begun(change: Change, month_number: MonthNumber) -> Bool {
  calendar.number(change.month) <= month_number
}

spec fn is_overtaken(agreed: Agreement, change: Change, month_number: MonthNumber) -> Bool {
  any next in agreed.changes.value { next.month > change.month and has_begun(next, month_number) }
}

// Each field that was sent is set, and any other is as it was.
spec fn sets_just(sent: PartialRounding?, before: Rounding, after: Rounding) -> Bool {
  after.increment_minutes == (sent?.increment_minutes else before.increment_minutes)
    and after.direction == (sent?.direction else before.direction)
}

// The two differ only in their changes for that month and later.
pub spec fn is_same_before(one: Agreement, other: Agreement, month_number: MonthNumber) -> Bool {
  Agreement { title, terms, rounding, first_month, last_month, changes } = one
  (title, terms, rounding, first_month, last_month)
      == (other.title, other.terms, other.rounding, other.first_month, other.last_month)
    and (every change in changes.value {
      not has_begun(change, month_number - 1) or other.changes.value.has(change)
    })
    and (every change in other.changes.value {
      not has_begun(change, month_number - 1) or changes.value.has(change)
    })
}

// The minutes that a month's work is billed as, by that month's rounding.
pub spec fn billed_in(agreed: Agreement, work: [Work], month_number: MonthNumber) -> Int {
  timesheet.billed_in(work, agreed.rounding_in(month_number), month_number)
}

pub spec fn offset_of(agreed: Agreement, month: YearMonth) -> MonthOffset {
  (month.year - agreed.first_month.year) * 12 + month.month - agreed.first_month.month
}

// How many of the contract's months there are, up to and including `through`.
pub spec fn months_through(agreed: Agreement, through: YearMonth) -> Int {
  begun = max(offset_of(agreed, through) + 1, 0)
  if agreed.last_month is some(last) { min(begun, offset_of(agreed, last) + 1) } else { begun }
}

// Whether the contract's last month came before `month`.
pub spec fn is_over(agreed: Agreement, month: YearMonth) -> Bool {
  agreed.last_month is some(last) and offset_of(agreed, last) < offset_of(agreed, month)
}

// A project never earns more than its fee, and has earned all of it once its last month is over.
pub spec fn keeps_to_fee(agreed: Agreement, earned_cents: Int, month: YearMonth) -> Bool {
  :fixed(fixed) = agreed.terms.value else return true
  earned_cents == fixed.fee.units or (earned_cents < fixed.fee.units and not is_over(agreed, month))
}
