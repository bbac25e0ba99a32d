// The figures on each line of a report.
import json { Json }
import ./rules/money { Money, Price }
import ./rules/totals { Measure, Totals, amount }

// A rate is null if there was no time to divide by.
pub data Figures {
  true_rate: Money?,
  billed_rate: Money?,
  break_even_rate: Money?,
  shortfall: Money,
  earned: Money,
  spent_minutes: Int,
  worked_minutes: Int,
  unbilled_minutes: Int,
  billed_minutes: Int,
  switches: Int,
  switching_minutes: Int,
}

pub Figures is Json { writes_null = true }

pub fn figures(of: Totals, target: Price) -> Figures {
  claim every measure: Measure { shown(result, measure) == amount(of, measure) }
  claim has_right_rates(result, target)

  Figures {
    true_rate: of.true_rate(),
    billed_rate: of.billed_rate(),
    break_even_rate: of.break_even_rate(target),
    shortfall: of.shortfall(target),
    earned: of.earned,
    spent_minutes: of.spent(),
    worked_minutes: of.worked,
    unbilled_minutes: of.unbilled,
    billed_minutes: of.billed,
    switches: of.switches,
    switching_minutes: of.switching,
  }
}

// Puts first the lines that earned something and took no time, then those with a rate, from the
// highest down, and then those with neither time nor earnings. Ties stay in order.
pub fn rank<T: Copy + Equal>(lines: [T], figures_of: pure fn(T) -> Figures) -> List<T> {
  claim is_permutation(result, lines)
  claim is_best_first(result.map(line => figures_of(line)))

  lines.sorted_by(line => figures_of(line).place())
}

fn Figures.place(self) -> (Int, Int) {
  match @true_rate {
    none if @earned > 0 => (0, 0)
    some(rate) => (1, -rate.units)
    none => (2, 0)
  }
}

// ## The terms of the claims

pub spec fn shown(line: Figures, measure: Measure) -> Int {
  match measure {
    :earned => line.earned.units
    :billed => line.billed_minutes
    :time(:worked) => line.worked_minutes
    :time(:unbilled) => line.unbilled_minutes
    :time(:switches) => line.switches
    :time(:switching) => line.switching_minutes
  }
}

// Whether a line's other figures follow from the earnings and the minutes that it shows.
pub spec fn has_right_rates(line: Figures, target: Price) -> Bool {
  line.spent_minutes == line.worked_minutes + line.switching_minutes
    and totals.is_rate(line.true_rate, line.earned.units, line.spent_minutes)
    and totals.is_rate(line.billed_rate, line.earned.units, line.billed_minutes)
    and totals.is_break_even_rate(
      line.break_even_rate, line.spent_minutes, line.billed_minutes, target,
    )
    and totals.is_shortfall(line.shortfall, line.earned.units, line.spent_minutes, target)
}

pub spec fn is_best_first(lines: [Figures]) -> Bool {
  every at in 1..lines.size { may_precede(lines[at - 1], lines[at]) }
}

spec fn may_precede(upper: Figures, lower: Figures) -> Bool {
  (upper.true_rate is none and upper.earned > 0)
    or (lower.true_rate is none and lower.earned <= 0)
    or (upper.true_rate is some(more) and lower.true_rate is some(less) and more >= less)
}
