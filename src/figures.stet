// The figures on each line of a report.
import json { Json }
import ./rules/money { Money, Price }
import ./rules/totals { Measure, Totals, amount }

// A rate is null if there was no time to divide by.
pub data Figures {
  true_rate: Money?,
  billed_rate: Money?,
  break_even_rate: Money?,
  shortfall: Money,
  earned: Money,
  spent_minutes: Int,
  worked_minutes: Int,
  unbilled_minutes: Int,
  billed_minutes: Int,
  switches: Int,
  switching_minutes: Int,
}

pub Figures is Json { writes_null = true }

pub fn figures(of: Totals, target: Price) -> Figures {
  claim every measure: Measure { shown(result, measure) == amount(of, measure) }
  claim has_right_rates(result, target)

  Figures {
    true_rate: of.true_rate(),
    billed_rate: of.billed_rate(),
    break_even_rate: of.break_even_rate(target),
    shortfall: of.shortfall(target),
    earned: of.earned,
    spent_minutes: of.spent(),
    worked_minutes: of.worked,
    unbilled_minutes: of.unbilled,
    billed_minutes: of.billed,
    switches: of.switches,
    switching_minutes: of.switching,
  }
}

// ## The terms of the claims

pub spec fn shown(line: Figures, measure: Measure) -> Int {
  match measure {
    :earned => line.earned.units
    :worked => line.worked_minutes
    :unbilled => line.unbilled_minutes
    :billed => line.billed_minutes
    :switches => line.switches
    :switching => line.switching_minutes
  }
}

// Whether a line's other figures follow from the earnings and the minutes that it shows.
pub spec fn has_right_rates(line: Figures, target: Price) -> Bool {
  line.spent_minutes == line.worked_minutes + line.switching_minutes
    and totals.is_rate(line.true_rate, line.earned.units, line.spent_minutes)
    and totals.is_rate(line.billed_rate, line.earned.units, line.billed_minutes)
    and totals.is_break_even_rate(
      line.break_even_rate, line.spent_minutes, line.billed_minutes, target,
    )
    and totals.is_shortfall(line.shortfall, line.earned.units, line.spent_minutes, target)
}
