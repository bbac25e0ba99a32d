fn charges(terms: Terms, billed: [Size], stage: Stage) -> List<Money> {
  bills_for(List.filled(billed.size, terms), billed, stage).map(bill => bill.charge)
}

expect charges(:hourly(Hourly { rate: 90 }), [0, 100], :running) == [0, 150]

test "a fixed fee is earned along the way, and charged at the end" {
  project = Terms.fixed(Fixed { fee: 900, estimated_minutes: 600 })
  expect charges(project, [60, 120], :running) == [0, 0]
  expect charges(project, [60, 120], each(:in_last_month, :finished)) == [0, 900]
  expect bills_for([project; 2], [60, 120], :in_last_month).map(bill => bill.earned) == [90, 180]
  expect bills_for([project; 2], [60, 120], :finished).map(bill => bill.earned) == [300, 600]
}

test "a retainer charges its fee each month, and overage once its hours are gone" {
  monthly = Retainer { monthly_fee: 1000, included_minutes: 600, overage_rate: 120 }
  expect charges(:retainer(monthly), [0, 690], :running) == [1000, 1180]
  expect charges(:retainer(Retainer { ..monthly, rollover_months: 1 }), [0, 690], :running)
    == [1000, 1000]

  capped = Retainer { ..monthly, rollover_months: 1, rollover_cap_minutes: 60 }
  expect charges(:retainer(capped), [0, 690], :running) == [1000, 1060]
}

test "each month is charged by its own terms" {
  rates = [80, 120].map(rate => Terms.hourly(Hourly { rate: Money(rate) }))
  expect bills_for(rates, [60, 60], :running).map(bill => bill.charge) == [80, 120]

  before = Retainer { monthly_fee: 1000, included_minutes: 600, overage_rate: 120 }
  after = Retainer { monthly_fee: 1200, included_minutes: 300, overage_rate: 150 }
  expect bills_for([:retainer(before), :retainer(after)], [660, 360], :running)
      .map(bill => bill.charge)
    == [1120, 1350]
}

test "prepaid minutes are worth their share of the fee in the month that uses them, rounded up" {
  before = Retainer {
    monthly_fee: 500,
    included_minutes: 100,
    overage_rate: 120,
    rollover_months: 1,
  }

  (included_minutes, billed, worth) =
    each((300, 200, 0), (300, 300, 0), (300, 301, 334), (300, 500, 33_334), (0, 100, 0))
  after = Retainer { ..before, monthly_fee: 1000, included_minutes }
  bills = bills_for([:retainer(before), :retainer(after)], [0, billed], :running)
  expect bills.map(bill => bill.prepaid_worth.units) == [0, worth]
}

test "the dearest prepaid minutes don't overflow" {
  dearest = Retainer { monthly_fee: 100_000_000, included_minutes: 1, overage_rate: 0 }
  expect dearest.prepaid_worth(100_000 * 1440 + 1, 0) == 14_400_000_000_000_000
}
