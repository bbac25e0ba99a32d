fn charges(terms: Terms, billed: [Size], stage: Stage) -> List<Money> {
  terms.bills(billed, stage).map(bill => bill.charge)
}

expect charges(:hourly(Hourly { rate: 90 }), [0, 100], :running) == [0, 150]

test "a fixed fee is earned along the way, and charged at the end" {
  project = Terms.fixed(Fixed { fee: 900, estimated_minutes: 600 })
  expect charges(project, [60, 120], :running) == [0, 0]
  expect charges(project, [60, 120], each(:in_last_month, :finished)) == [0, 900]
  expect project.bills([60, 120], :in_last_month).map(bill => bill.earned) == [90, 180]
  expect project.bills([60, 120], :finished).map(bill => bill.earned) == [300, 600]
}

test "a retainer charges its fee each month, and overage once its hours are gone" {
  monthly = Retainer { monthly_fee: 1000, included_minutes: 600, overage_rate: 120 }
  expect charges(:retainer(monthly), [0, 690], :running) == [1000, 1180]
  expect charges(:retainer(Retainer { ..monthly, rollover_months: 1 }), [0, 690], :running)
    == [1000, 1000]

  capped = Retainer { ..monthly, rollover_months: 1, rollover_cap_minutes: 60 }
  expect charges(:retainer(capped), [0, 690], :running) == [1000, 1060]
}
