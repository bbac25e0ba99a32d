fn ten_hours(rollover_months: Size, cap: Size? = none) -> Allowance {
  Allowance { included_minutes: 600, rollover_months, rollover_cap_minutes: cap }
}

fn overages(allowance: Allowance, billed: [Size]) -> List<Int> {
  allowance.settle(billed, false).map(usage => Int(usage.overage))
}

expect overages(ten_hours(0), [0, 601]) == [0, 1]
expect overages(ten_hours(1), [0, 0, 1300]) == [0, 0, 100]
expect overages(ten_hours(2), [0, 0, 1801]) == [0, 0, 1]
expect overages(ten_hours(2, cap: 60), [0, 0, 721]) == [0, 0, 1]
expect overages(ten_hours(1), []) == []

test "the oldest hours go first, and what's left of them expires" {
  months = ten_hours(2).settle([100, 200, 250], false)
  expect months[2].lots == [
    Lot { granted_in: 0, available: 300, used: 250, carried: 0 },
    Lot { granted_in: 1, available: 600, used: 0, carried: 600 },
    Lot { granted_in: 2, available: 600, used: 0, carried: 600 },
  ]
  expect months[2].lots[0].expired() == 50
}

test "nothing outlasts the retainer" {
  expect ten_hours(2).settle([0, 100], true)[1].lots.map(lot => Int(lot.expired())) == [500, 600]
}

type Few = Int where 0 <= it <= 6

// The model keeps a token for each minute, marked with the month that granted it.
test "a retainer agrees with a bag of tokens" (
  included: Few,
  rollover: Few,
  cap: Few?,
  billed: List<Few>,
) {
  allowance = Allowance {
    included_minutes: included,
    rollover_months: rollover,
    rollover_cap_minutes: cap.map(n => Size(n)),
  }

  months = allowance.settle(billed.map(n => Size(n)), false)
  var tokens = List<Int>()
  for month, minutes in billed {
    tokens.grow_by(included, month)
    var spent = List<Int>()
    while spent.size < minutes and not tokens.is_empty() { spent.push(tokens.remove(0)) }

    while cap is some(most) and tokens.count(token => token == month) > most { _ = tokens.pop() }
    tokens.retain(token => token + rollover > month)

    lots = months[month].lots
    expect months[month].overage == minutes - spent.size
    expect lots.flat_map(lot => List.filled(lot.used, Int(lot.granted_in))) == spent
    expect lots.flat_map(lot => List.filled(lot.carried, Int(lot.granted_in))) == tokens
  }
}
