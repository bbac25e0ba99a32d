// When a client's month is below the target, and when they're flagged as underpaying. Names use
// these words as the reports do:
// - A *shortfall* compares the time spent with the earnings alone.
// - *Below the target* is about one month, and also counts the worth of its prepaid minutes.
// - *Underpaying* is a client's flag, for a run of months below the target.
import ./calendar { Month, MonthNumber }
import ./money { Price }
import ./totals { Totals }

// `parts` are what each of a client's contracts came to in one month. Each that took time had its
// earnings rounded by themselves, and may have lost part of a cent, so a month is only below the
// target if it's short by a cent for each of those, even with the worth of its prepaid minutes.
pub fn is_below_target(parts: [Totals], target: Price) -> Bool {
  claim result == are_below_target_together(parts, target)

  // Rounding alone never puts a client below the target.
  claim if result {
    any part in parts { is_below_target_alone(part, target) }
  } by {
    allowance_covers_rounding(parts, target)
  }

  rounded = parts.count(part => part.spent() > 0)
  sum = totals.add_up(parts)
  (sum.shortfall(target) - sum.prepaid_worth).units >= max(rounded, 1)
}

proof fn allowance_covers_rounding(parts: [Totals], target: Price) {
  claim if every part in parts { not is_below_target_alone(part, target) } {
    not are_below_target_together(parts, target)
  }

  if every part in parts { not is_below_target_alone(part, target) } {
    // In sixtieths of a cent, each part that took time is at most 59 short, and the rest not at
    // all.
    prove parts.sum(part => target.units * (part.worked + part.switching))
      <= 60 * parts.sum(part => part.earned.units)
        + 60 * parts.sum(part => part.prepaid_worth.units)
        + 59 * parts.count(part => part.worked + part.switching > 0)
  }
}

// What a client's month does to a run: it adds to it, may be passed over, or ends it.
pub type Standing = below_target | idle | clear

// `is_covered` says whether any of the client's contracts covers the month.
pub fn standing(parts: [Totals], is_covered: Bool, target: Price) -> Standing {
  claim (result is :below_target) == (is_covered and are_below_target_together(parts, target))
  claim (result is :idle) == (is_covered and is_empty_month(parts))

  if not is_covered { return :clear }
  if is_below_target(parts, target) { return :below_target }
  sum = totals.add_up(parts)
  if sum.spent() == 0 and sum.earned == 0 { :idle } else { :clear }
}

pub data Verdict { months_below_target: Size, is_underpaying: Bool }

// Judges a client as they stood at the end of `as_of`, given their standing in each of the
// calendar's months. The present month isn't over, so it neither adds to a run nor ends one.
pub fn judge(months: [Standing], as_of: Month, this_month: Month, months_to_flag: Size) -> Verdict {
  require months_to_flag >= 1, calendar.number(this_month) < months.size

  spec judged = months_judged(as_of, this_month)
  claim is_latest_run(result.months_below_target, months, judged, months_to_flag)
  claim result.is_underpaying == (result.months_below_target >= months_to_flag)
  claim result.is_underpaying
    == any first in 0..judged { flags_from(first, months, judged, months_to_flag) }

  finished = min(calendar.number(as_of) + 1, calendar.number(this_month))
  var run = 0
  spec var start = 0  // The run's first month
  for at in 0..finished {
    invariant 0 <= start <= at and run == count_below(months, start, at)
    invariant start == 0 or months[start - 1] is not :below_target
    invariant every earlier in 0..start { not flags_from(earlier, months, at, months_to_flag) }
    invariant if run >= months_to_flag {
      flags_from(start, months, at, months_to_flag)
    } else {
      run == at - start and every month in start..at { months[month] is :below_target }
    }

    match months[at] {
      :below_target => run += 1
      :idle if run >= months_to_flag => {}
      :idle | :clear => {
        run = 0
        spec start = at + 1
      }
    }
  }

  Verdict { months_below_target: run, is_underpaying: run >= months_to_flag }
}

// ## The terms of the claims

// One contract's earnings and prepaid minutes are at least a cent short of paying for its time.
pub spec fn is_below_target_alone(part: Totals, target: Price) -> Bool {
  (part.earned.units + part.prepaid_worth.units + 1) * 60
    <= target.units * (part.worked + part.switching)
}

// Even with the worth of the prepaid minutes, and another cent for each contract that took time,
// the true rate would be no more than the target.
pub spec fn are_below_target_together(parts: [Totals], target: Price) -> Bool {
  allowed = max(parts.count(part => part.worked + part.switching > 0), 1)
  (parts.sum(part => part.earned.units) + parts.sum(part => part.prepaid_worth.units) + allowed)
      * 60
    <= target.units * (parts.sum(part => part.worked) + parts.sum(part => part.switching))
}

pub spec fn is_empty_month(parts: [Totals]) -> Bool {
  parts.sum(part => part.earned.units) == 0
    and parts.sum(part => part.worked) + parts.sum(part => part.switching) == 0
}

// How many of the calendar's months are over, and no later than `as_of`.
pub spec fn months_judged(as_of: Month, this_month: Month) -> Int {
  min((as_of.year - 2000) * 12 + as_of.month, (this_month.year - 2000) * 12 + this_month.month - 1)
}

// Enough consecutive months from `first` are below the target, and every judged month since is
// either that or idle.
pub spec fn flags_from(
  first: MonthNumber,
  months: [Standing],
  judged: Int,
  months_to_flag: Int,
) -> Bool {
  0 <= first < first + months_to_flag <= judged <= months.size
    and (every at in first..first + months_to_flag { months[at] is :below_target })
    and every at in first..judged { months[at] is not :clear }
}

// A run that flags has every month below the target since the earliest that it could begin with. A
// shorter one is the last `run` of the judged months, and the one before them isn't below it.
pub spec fn is_latest_run(run: Int, months: [Standing], judged: Int, months_to_flag: Int) -> Bool {
  if run >= months_to_flag {
    return any first in 0..judged {
      flags_from(first, months, judged, months_to_flag)
        and run == count_below(months, first, judged)
        and every earlier in 0..first { not flags_from(earlier, months, judged, months_to_flag) }
    }
  }

  0 <= run <= judged <= months.size
    and (every at in judged - run..judged { months[at] is :below_target })
    and (run == judged or months[judged - run - 1] is not :below_target)
    and every first in 0..judged { not flags_from(first, months, judged, months_to_flag) }
}

spec fn count_below(months: [Standing], from: MonthNumber, to: MonthNumber) -> Int {
  range_list(from, to).count(at => months.get(at) is some(:below_target))
}
