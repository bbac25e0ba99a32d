fn charges(terms: Terms, billed: [Size], stage: Stage) -> List<Money> {
  bills_for(List.filled(billed.size, terms), billed, stage).map(bill => bill.charge)
}

expect charges(:hourly(Hourly { rate: 90 }), [0, 100], :running) == [0, 150]

test "a fixed fee is earned along the way, and charged at the end" {
  project = Terms.fixed(Fixed { fee: 900, estimated_minutes: 600 })
  expect charges(project, [60, 120], :running) == [0, 0]
  expect charges(project, [60, 120], each(:in_last_month, :finished)) == [0, 900]
  expect bills_for([project; 2], [60, 120], :in_last_month).map(bill => bill.earned) == [90, 180]
  expect bills_for([project; 2], [60, 120], :finished).map(bill => bill.earned) == [300, 600]
}

test "a retainer charges its fee each month, and overage once its hours are gone" {
  monthly = Retainer { monthly_fee: 1000, included_minutes: 600, overage_rate: 120 }
  expect charges(:retainer(monthly), [0, 690], :running) == [1000, 1180]
  expect charges(:retainer(Retainer { ..monthly, rollover_months: 1 }), [0, 690], :running)
    == [1000, 1000]

  capped = Retainer { ..monthly, rollover_months: 1, rollover_cap_minutes: 60 }
  expect charges(:retainer(capped), [0, 690], :running) == [1000, 1060]
}

test "each month is charged by its own terms" {
  rates = [80, 120].map(rate => Terms.hourly(Hourly { rate: Money(rate) }))
  expect bills_for(rates, [60, 60], :running).map(bill => bill.charge) == [80, 120]

  before = Retainer { monthly_fee: 1000, included_minutes: 600, overage_rate: 120 }
  after = Retainer { monthly_fee: 1200, included_minutes: 300, overage_rate: 150 }
  expect bills_for([:retainer(before), :retainer(after)], [660, 360], :running)
      .map(bill => bill.charge)
    == [1120, 1350]
}
