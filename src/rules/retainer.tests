fn ten_hours(rollover_months: Size, cap: Size? = none) -> Allowance {
  Allowance { included_minutes: 600, rollover_months, rollover_cap_minutes: cap }
}

fn overages(allowance: Allowance, billed: [Size]) -> List<Int> {
  settle(List.filled(billed.size, allowance), billed, false).map(usage => Int(usage.overage))
}

expect overages(ten_hours(0), [0, 601]) == [0, 1]
expect overages(ten_hours(1), [0, 0, 1300]) == [0, 0, 100]
expect overages(ten_hours(2), [0, 0, 1801]) == [0, 0, 1]
expect overages(ten_hours(2, cap: 60), [0, 0, 721]) == [0, 0, 1]
expect overages(ten_hours(1), []) == []

test "the oldest hours go first, and what's left of them expires" {
  months = settle([ten_hours(2); 3], [100, 200, 250], false)
  expect months[2].lots == [
    Lot { granted_in: 0, available: 300, used: 250, carried: 0 },
    Lot { granted_in: 1, available: 600, used: 0, carried: 600 },
    Lot { granted_in: 2, available: 600, used: 0, carried: 600 },
  ]
  expect months[2].lots[0].expired() == 50
}

test "nothing outlasts the retainer" {
  expect settle([ten_hours(2); 2], [0, 100], true)[1].lots.map(lot => Int(lot.expired()))
    == [500, 600]
}

test "a later allowance neither shortens nor lengthens the life of earlier hours" {
  expect settle([ten_hours(2), ten_hours(0, cap: 0), ten_hours(0)], [0, 0, 1201], false)[2].overage
    == 1
  expect settle([ten_hours(1), ten_hours(6), ten_hours(6)], [0, 0, 1201], false)[2].overage == 1
}

test "older hours go first, even if newer ones expire sooner" {
  expect settle([ten_hours(6), ten_hours(0)], [0, 100], false)[1].lots == [
    Lot { granted_in: 0, available: 600, used: 100, carried: 500 },
    Lot { granted_in: 1, available: 600, used: 0, carried: 0 },
  ]
}

type Few = Int where 0 <= it <= 6
data Small { included: Few, rollover: Few, cap: Few? }

// The model keeps a token for each minute, marked with the month that granted it. Each month has
// the minutes billed in it, and maybe new terms.
test "a retainer agrees with a bag of tokens" (first: Small, steps: List<(Few, Small?)>) {
  var terms = List<Small>()
  for (_, changed) in steps { terms.push(changed else terms.last() else first) }

  allowances = terms.map(small => Allowance {
    included_minutes: small.included,
    rollover_months: small.rollover,
    rollover_cap_minutes: small.cap.map(n => Size(n)),
  })

  months = settle(allowances, steps.map(step => Size(step.0)), false)
  var tokens = List<Int>()
  for offset, (minutes, _) in steps {
    tokens.grow_by(terms[offset].included, offset)
    var spent = List<Int>()
    while spent.size < minutes and not tokens.is_empty() { spent.push(tokens.remove(0)) }

    while terms[offset].cap is some(most) and tokens.count(token => token == offset) > most {
      _ = tokens.pop()
    }

    tokens.retain(token => token + terms[token].rollover > offset)

    lots = months[offset].lots
    expect months[offset].overage == minutes - spent.size
    expect lots.flat_map(lot => List.filled(lot.used, lot.granted_in)) == spent
    expect lots.flat_map(lot => List.filled(lot.carried, lot.granted_in)) == tokens
  }
}
