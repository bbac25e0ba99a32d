// The hours that a retainer covers. Each month grants a lot of minutes, which that month's work may
// use, and so may later months' until it expires. Lists of months are indexed by MonthOffset.
import ./calendar { MonthOffset }

// What one month grants. Its lot keeps these terms, whatever later months have.
pub data Allowance {
  included_minutes: Size,
  rollover_months: Size,        // How many months after its own a lot can still be used.
  rollover_cap_minutes: Size?,  // The most that can roll over out of one month's lot.
}

// What one month did with one lot. Whatever it neither used nor carried forward has expired.
pub data Lot { granted_in: MonthOffset, available: Size, used: Size, carried: Size }
  where used + carried <= available

pub fn Lot.expired(self) -> Size { @available - @used - @carried }

// One month's lots, oldest first, and the billed minutes that they didn't cover.
pub data Usage { lots: List<Lot>, overage: Size }

// What's left of a lot as a month begins.
data Balance { granted_in: MonthOffset, minutes: Size }

// Settles each month in turn, given its allowance and the minutes billed in it. If the retainer
// `ends` with the last of them, nothing is carried out of that one.
pub fn settle(allowances: [Allowance], billed: [Size], ends: Bool) -> List<Usage> {
  require allowances.size == billed.size
  claim is_settlement(allowances, result, billed, ends)

  // No minute is used twice, and a client who keeps within the monthly hours never pays overage.
  claim result.sum(usage => used(usage)) <= granted(allowances)
  claim every offset, usage in result {
    usage.overage <= max(billed[offset] - allowances[offset].included_minutes, 0)
  }

  var months = List<Usage>(), balances = List<Balance>()
  for offset, minutes in billed {
    invariant months.size == offset
    invariant balances == left_over(months, offset)
    invariant every at, usage in months {
      is_spent_from(opening(allowances, months, at), usage, billed[at])
    }

    invariant every at, usage in months {
      available(usage) == included_in(allowances, at) + carried_into(months, at)
    }

    invariant every balance in balances {
      has_source(allowances, months, offset, balance.granted_in, balance.minutes)
    }

    invariant balances.sum(balance => balance.minutes) == carried_into(months, offset)
    invariant months.sum(usage => used(usage)) + carried_into(months, offset)
      <= granted(allowances[..offset])

    balances.push(Balance { granted_in: offset, minutes: allowances[offset].included_minutes })
    usage = spend(allowances, balances, offset, ends and offset == billed.size - 1, minutes)
    prove used(usage) + carried(usage) <= available(usage)
    balances = carried_forward(usage.lots)
    months.push(usage)
  }

  months
}

fn spend(
  allowances: [Allowance],
  balances: [Balance],
  offset: MonthOffset,
  is_last: Bool,
  billed: Size,
) -> Usage {
  proved require is_in_order(balances)
  proved require every balance in balances { is_unexpired(allowances, balance.granted_in, offset) }
  claim is_settled(allowances, result, offset, is_last, billed)
  claim is_spent_from(balances, result, billed)
  claim result.lots.size == balances.size
  claim every at, lot in result.lots {
    lot.granted_in == balances[at].granted_in and lot.available == balances[at].minutes
  }

  claim available(result) == balances.sum(balance => balance.minutes)
  claim result.overage == max(billed - available(result), 0)

  var lots = List<Lot>(), left = billed
  for balance in balances {
    invariant every i, lot in lots {
      lot.granted_in == balances[i].granted_in and lot.available == balances[i].minutes
    }

    // This is why a newer lot is only reached once the older ones are empty.
    invariant if left > 0 {
      every lot in lots { lot.used == lot.available }
    }

    taken = min(balance.minutes, left)
    left -= taken
    unused = balance.minutes - taken
    own = allowances[balance.granted_in]
    expires = is_last or offset - balance.granted_in >= own.rollover_months
    lots.push(Lot {
      granted_in: balance.granted_in,
      available: balance.minutes,
      used: taken,
      carried: if expires { 0 } else { min(unused, own.rollover_cap_minutes else unused) },
    })
  }

  Usage { lots, overage: left }
}

fn carried_forward(lots: [Lot]) -> List<Balance> {
  proved require every i in 0..lots.size {
    every j in i + 1..lots.size { lots[i].granted_in < lots[j].granted_in }
  }

  claim is_in_order(result)
  claim result == balances_of(lots)
  claim result.sum(balance => balance.minutes) == lots.sum(lot => lot.carried)
  claim every balance in result {
    any lot in lots {
      lot.granted_in == balance.granted_in and lot.carried == balance.minutes > 0
    }
  }

  var balances = List<Balance>()
  for lot in lots {
    if lot.carried > 0 {
      balances.push(Balance { granted_in: lot.granted_in, minutes: lot.carried })
    }
  }

  balances
}

// The rules leave only one way to settle a month, so the months that follow it can't change it.
pub proof fn settled_months_stand(
  earlier_allowances: [Allowance],
  later_allowances: [Allowance],
  earlier: [Usage],
  later: [Usage],
  earlier_billed: [Size],
  later_billed: [Size],
  ends: Bool,
) {
  require is_settlement(earlier_allowances, earlier, earlier_billed, false)
  require is_settlement(later_allowances, later, later_billed, ends)
  require earlier_allowances.is_prefix_of(later_allowances)
  require earlier_billed.is_prefix_of(later_billed) and earlier.size < later.size
  claim every offset in 0..earlier.size { earlier[offset] == later[offset] }
}

// ## The terms of the claims

// Whether `months` keeps every rule of the allowances, given the minutes billed in each.
pub spec fn is_settlement(
  allowances: [Allowance],
  months: [Usage],
  billed: [Size],
  ends: Bool,
) -> Bool {
  months.size == billed.size
    and allowances.size == billed.size
    and (every offset, usage in months {
      is_settled(allowances, usage, offset, ends and offset == billed.size - 1, billed[offset])
    })
    // A month has exactly its own minutes and those that were carried into it.
    and (every offset, usage in months {
      available(usage) == included_in(allowances, offset) + carried_into(months, offset)
    })
    // Each lot that was carried in is there, and they're spent in turn.
    and (every offset, usage in months {
      is_spent_from(opening(allowances, months, offset), usage, billed[offset])
    })
    // Minutes keep the month that granted them, so they can't be made to look younger.
    and (every offset, usage in months {
      every lot in usage.lots {
        has_source(allowances, months, offset, lot.granted_in, lot.available)
      }
    })
}

spec fn is_settled(
  allowances: [Allowance],
  usage: Usage,
  offset: MonthOffset,
  is_last: Bool,
  billed: Int,
) -> Bool {
  is_oldest_first(usage.lots)
    and (every lot in usage.lots { is_unexpired(allowances, lot.granted_in, offset) })
    and (every lot in usage.lots { rolls_over(allowances, lot, offset, is_last) })
    and used(usage) + usage.overage == billed
    and (usage.overage == 0 or every lot in usage.lots { lot.used == lot.available })
}

// A lot is touched only once every older one is used up.
spec fn is_oldest_first(lots: [Lot]) -> Bool {
  every older in lots {
    every newer in lots {
      if older.granted_in < newer.granted_in and newer.used > 0 { older.used == older.available }
    }
  }
}

spec fn is_unexpired(
  allowances: [Allowance],
  granted_in: MonthOffset,
  offset: MonthOffset,
) -> Bool {
  allowances.get(granted_in) is some(own)
    and granted_in <= offset <= granted_in + own.rollover_months
}

// Unused minutes are carried, up to their own month's cap, exactly if they can be used next month.
spec fn rolls_over(allowances: [Allowance], lot: Lot, offset: MonthOffset, is_last: Bool) -> Bool {
  if is_last or not is_unexpired(allowances, lot.granted_in, offset + 1) { return lot.carried == 0 }
  match allowances[lot.granted_in].rollover_cap_minutes {
    some(cap) => lot.carried == min(lot.available - lot.used, cap)
    none => lot.carried == lot.available - lot.used
  }
}

// A lot is either the month's own, or just what the month before carried of it.
spec fn has_source(
  allowances: [Allowance],
  months: [Usage],
  offset: MonthOffset,
  granted_in: MonthOffset,
  minutes: Int,
) -> Bool {
  if granted_in == offset { return minutes == included_in(allowances, offset) }
  0 < offset <= months.size and any lot in months[offset - 1].lots {
    lot.granted_in == granted_in and lot.carried == minutes
  }
}

spec fn is_in_order(balances: [Balance]) -> Bool {
  every i in 0..balances.size {
    every j in i + 1..balances.size { balances[i].granted_in < balances[j].granted_in }
  }
}

spec fn included_in(allowances: [Allowance], offset: MonthOffset) -> Size {
  if allowances.get(offset) is some(own) { own.included_minutes } else { 0 }
}

spec fn granted(allowances: [Allowance]) -> Int { allowances.sum(each => each.included_minutes) }
spec fn available(usage: Usage) -> Int { usage.lots.sum(lot => lot.available) }
spec fn used(usage: Usage) -> Int { usage.lots.sum(lot => lot.used) }
spec fn carried(usage: Usage) -> Int { usage.lots.sum(lot => lot.carried) }

spec fn carried_into(months: [Usage], offset: MonthOffset) -> Int {
  if 0 < offset <= months.size { carried(months[offset - 1]) } else { 0 }
}

// A month begins with what the one before it carried, and then its own minutes.
spec fn opening(allowances: [Allowance], months: [Usage], offset: MonthOffset) -> [Balance] {
  left_over(months, offset)
    + [Balance { granted_in: offset, minutes: included_in(allowances, offset) }]
}

spec fn left_over(months: [Usage], offset: MonthOffset) -> [Balance] {
  if 0 < offset <= months.size { balances_of(months[offset - 1].lots) } else { [] }
}

spec fn balances_of(lots: [Lot]) -> [Balance] {
  lots
    .filter(lot => lot.carried > 0)
    .map(lot => Balance { granted_in: lot.granted_in, minutes: lot.carried })
}

// There's a lot for each balance, and it covers what it can of the minutes that older ones left.
spec fn is_spent_from(balances: [Balance], usage: Usage, billed: Int) -> Bool {
  usage.lots.size == balances.size and every at, lot in usage.lots {
    lot.granted_in == balances[at].granted_in
      and lot.available == balances[at].minutes
      and lot.used == taken_from(balances, at, billed)
  }
}

spec fn taken_from(balances: [Balance], at: Int, billed: Int) -> Int {
  balance = balances.get(at) else return 0
  min(max(billed - minutes_in(balances[..at]), 0), balance.minutes)
}

spec fn minutes_in(balances: [Balance]) -> Int { balances.sum(balance => balance.minutes) }
