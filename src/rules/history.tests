import json { AsText }
import ./rounding { Rounding }
import ./samples { Logged, in_2026, work_of }
import ./terms { Terms }

test "an ended contract's history has each minute once, and just what was charged" (
  terms: Terms,
  rounding: Rounding,
  logged: List<Logged>,
) {
  agreed = Agreement {
    title: "Work",
    terms: AsText(terms),
    rounding,
    first_month: in_2026(1),
    last_month: in_2026(6),
  }

  work = work_of(logged)
  all = totals.add_up(of_contract(agreed, work, 15, in_2026(9)))
  expect all.spent()
    == logged.sum(entry => Int(entry.minutes)) + 15 * logged.count(entry => entry.is_switch)
  expect all.earned == agreed.bills(work, in_2026(6)).sum(bill => bill.charge)
}

test "a retainer earns from its first month to the present one, or to its last" {
  monthly = terms.Retainer { monthly_fee: 100, included_minutes: 60, overage_rate: 0 }
  agreed = Agreement {
    title: "Work",
    terms: AsText(:retainer(monthly)),
    first_month: in_2026(3),
    last_month: in_2026(5),
  }

  expect totals.add_up(of_contract(agreed, [], 0, in_2026(2))).earned == 0
  expect totals.add_up(of_contract(agreed, [], 0, in_2026(4))).earned == 200

  whole = of_contract(agreed, [], 0, in_2026(6))
  expect whole.last_items(5).map(month => month.earned) == [0, 100, 100, 100, 0]
  expect during(whole, Period { from: in_2026(2), to: in_2026(4) }).earned == 200
}
