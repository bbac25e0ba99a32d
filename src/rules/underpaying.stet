// When a client's month is below the target, and when they're flagged as underpaying.
import ./calendar { Month }
import ./money { Price }
import ./totals { Totals, falls_short }

// `parts` are what each of a client's contracts came to in one month. Each that took time had its
// earnings rounded by themselves, and may have lost part of a cent, so a month is only below the
// target if it's short by a cent for each of those.
pub fn is_below_target(parts: [Totals], target: Price) -> Bool {
  claim result == is_bad_month(parts, target)

  // Rounding alone never puts a client below the target.
  claim if result {
    any part in parts { falls_short(part, target) }
  } by {
    allowance_covers_rounding(parts, target)
  }

  rounded = parts.count(part => part.spent() > 0)
  totals.add_up(parts).shortfall(target).units >= max(rounded, 1)
}

proof fn allowance_covers_rounding(parts: [Totals], target: Price) {
  claim if every part in parts { not falls_short(part, target) } { not is_bad_month(parts, target) }

  if every part in parts { not falls_short(part, target) } {
    // In sixtieths of a cent, each part that took time is at most 59 short, and the rest not at
    // all.
    prove parts.sum(part => target.units * (part.worked + part.switching))
      <= 60 * parts.sum(part => part.earned.units)
        + 59 * parts.count(part => part.worked + part.switching > 0)
  }
}

pub data Verdict { months_below_target: Size, is_underpaying: Bool }

// Judges a client as they stood at the end of `as_of`, given which of the calendar's months were
// below the target. The present month isn't over, so it neither adds to a run of those nor ends
// one.
pub fn judge(is_bad: [Bool], as_of: Month, this_month: Month, months_to_flag: Size) -> Verdict {
  require months_to_flag >= 1, calendar.number(this_month) < is_bad.size

  spec judged = months_judged(as_of, this_month)
  claim is_latest_run(result.months_below_target, is_bad, judged)
  claim result.is_underpaying == (result.months_below_target >= months_to_flag)
  claim result.is_underpaying
    == (judged >= months_to_flag and every at in judged - months_to_flag..judged { is_bad[at] })

  finished = min(calendar.number(as_of) + 1, calendar.number(this_month))
  var run = 0
  while run < finished and is_bad[finished - run - 1] { run += 1 }

  Verdict { months_below_target: run, is_underpaying: run >= months_to_flag }
}

// ## The terms of the claims

// Even with another cent for each contract that took time, the true rate would be no more than the
// target.
pub spec fn is_bad_month(parts: [Totals], target: Price) -> Bool {
  allowed = max(parts.count(part => part.worked + part.switching > 0), 1)
  (parts.sum(part => part.earned.units) + allowed) * 60
    <= target.units * (parts.sum(part => part.worked) + parts.sum(part => part.switching))
}

// How many of the calendar's months are over, and no later than `as_of`.
pub spec fn months_judged(as_of: Month, this_month: Month) -> Int {
  min((as_of.year - 2000) * 12 + as_of.month, (this_month.year - 2000) * 12 + this_month.month - 1)
}

// The last `run` of the judged months are below the target, and the one before them isn't.
pub spec fn is_latest_run(run: Int, is_bad: [Bool], judged: Int) -> Bool {
  0 <= run <= judged <= is_bad.size
    and (every at in judged - run..judged { is_bad[at] })
    and (run == judged or not is_bad[judged - run - 1])
}
