import json { AsText }
import ./samples { InYear, Logged, in_2026, work_of }
import ./terms { Fixed, Retainer, Terms }

type Target = Price where it <= 500

// It runs from February to May, if it has ended, and only unbilled time can be outside that.
fn agreed_at(terms: Terms, has_ended: Bool) -> Agreement {
  Agreement {
    title: "Work",
    terms: AsText(terms),
    first_month: in_2026(2),
    last_month: if has_ended { in_2026(5) } else { none },
  }
}

fn months_of(agreed: Agreement, logged: [Logged]) -> history.History {
  work = work_of(logged.map(entry => Logged {
    ..entry,
    billable: entry.billable and agreed.covers(in_2026(entry.month)),
  }))

  history.of_contract(agreed, work, 15, in_2026(9))
}

// Whether the true rate, with no rounding, is at least the target.
fn reaches(sum: Totals, target: Price) -> Bool {
  sum.earned.units * 60 >= target.units * sum.spent()
}

test "a retainer at its break-even fee reaches the target, and a cent less doesn't" (
  monthly: Retainer,
  has_ended: Bool,
  logged: List<Logged>,
  ends: (InYear, InYear),
  target: Target,
) {
  period = Period { from: in_2026(min(ends.0, ends.1)), to: in_2026(max(ends.0, ends.1)) }
  agreed = agreed_at(:retainer(monthly), has_ended)
  found = fee(agreed, months_of(agreed, logged), period, in_2026(9), target)
  expect (found is none) == not period.from.through(period.to).any(month => agreed.covers(month))

  least = found else return
  for price in [least, max(least - 0.01, 0)] {
    repriced = agreed_at(:retainer(Retainer { ..monthly, monthly_fee: price }), has_ended)
    expect reaches(history.during(months_of(repriced, logged), period), target) == (price == least)
  }
}

test "a retainer's break-even fee stands in for each month's own, and keeps the overage" {
  before = Retainer { monthly_fee: 1000, included_minutes: 600, overage_rate: 120 }
  after = Retainer { ..before, monthly_fee: 1200, overage_rate: 150 }
  agreed = Agreement {
    ..agreed_at(:retainer(before), true),
    changes: AsText([agreement.Change { month: in_2026(5), terms: :retainer(after) }]),
  }

  // These take 2,200 at the target rate, and are charged 120 and 150 of overage.
  logged = [4, 5].map(month => Logged { month, minutes: 660, billable: true, is_switch: false })
  period = Period { from: in_2026(4), to: in_2026(6) }
  expect fee(agreed, months_of(agreed, logged), period, in_2026(9), 100) == 965.00
}

test "a finished project at its break-even fee reaches the target, and a cent less doesn't" (
  fixed: Fixed,
  logged: List<Logged>,
  target: Target,
) {
  agreed = agreed_at(:fixed(fixed), true)
  march = Period { from: in_2026(3), to: in_2026(3) }
  least =
    fee(agreed, months_of(agreed, logged), march, in_2026(9), target) else panic("it has a fee")
  for price in [least, max(least - 0.01, 0)] {
    repriced = agreed_at(:fixed(Fixed { ..fixed, fee: price }), true)
    expect reaches(totals.add_up(months_of(repriced, logged)), target) == (price == least)
  }
}

test "until a project's last month is over, no date changes its earnings or its break-even fee" (
  fixed: Fixed,
  logged: List<Logged>,
  target: Target,
) {
  // All of its work is done by June.
  (june, last, now) = (in_2026(6), in_2026(8), in_2026(each(6..=8)))
  period = Period { from: in_2026(1), to: june }
  open = Agreement { title: "Work", terms: AsText(:fixed(fixed)), first_month: period.from }
  dated = Agreement { ..open, last_month: last }

  before = history.of_contract(open, work_of(logged), 15, june)
  after = history.of_contract(dated, work_of(logged), 15, now)
  expect after[..before.size] == before and totals.add_up(after) == totals.add_up(before)
  expect fee(dated, after, period, now, target) == fee(open, before, period, june, target)
}
