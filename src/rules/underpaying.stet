// When a client is flagged as underpaying.
import ./calendar { Month }
import ./money { Price }
import ./totals { Totals, falls_short }

pub data Verdict { months_below_target: Size, is_underpaying: Bool }

// Judges a client's history as it stood at the end of `as_of`. The present month isn't over, so it
// neither adds to a run of bad months nor ends one.
pub fn judge(
  months: [Totals],
  as_of: Month,
  this_month: Month,
  target: Price,
  months_to_flag: Size,
) -> Verdict {
  require months_to_flag >= 1, calendar.number(this_month) < months.size

  spec judged = months_judged(as_of, this_month)
  claim is_latest_run(result.months_below_target, months, judged, target)
  claim result.is_underpaying == (result.months_below_target >= months_to_flag)
  claim result.is_underpaying
    == (judged >= months_to_flag
      and every at in judged - months_to_flag..judged { falls_short(months[at], target) })

  // Nobody is flagged who paid the target rate, for all the time they took, in one of those months.
  claim every at in max(judged - months_to_flag, 0)..judged {
    if months[at].earned.units * 60 >= target.units * (months[at].worked + months[at].switching) {
      not result.is_underpaying
    }
  }

  finished = min(calendar.number(as_of) + 1, calendar.number(this_month))
  var run = 0
  while run < finished and months[finished - run - 1].is_below(target) { run += 1 }

  Verdict { months_below_target: run, is_underpaying: run >= months_to_flag }
}

// ## The terms of the claims

// How many of the calendar's months are over, and no later than `as_of`.
pub spec fn months_judged(as_of: Month, this_month: Month) -> Int {
  min((as_of.year - 2000) * 12 + as_of.month, (this_month.year - 2000) * 12 + this_month.month - 1)
}

// The last `run` of the judged months are below the target, and the one before them isn't.
pub spec fn is_latest_run(run: Int, months: [Totals], judged: Int, target: Price) -> Bool {
  0 <= run <= judged <= months.size
    and (every at in judged - run..judged { falls_short(months[at], target) })
    and (run == judged or not falls_short(months[judged - run - 1], target))
}
