// When a project's fixed fee counts as earned.
import ./calendar { MonthOffset }
import ./money { Money, Price }

// The billed minutes that the whole fee pays for. Until the project is finished, that's at least
// its estimate, or else its first hour would seem to earn all of the fee.
pub fn minutes_covered(billed: Size, estimate: Size, is_finished: Bool) -> Size {
  if is_finished { billed } else { max(billed, estimate) }
}

// Shares the fee among a project's months, by the minutes billed in each. A project that finishes
// with none earns it all in its last month.
pub fn earnings(fee: Price, billed: [Size], estimate: Size, is_finished: Bool) -> List<Money> {
  claim result.size == billed.size
  claim every share in result { share >= 0 }
  claim result.sum(share => share.units) <= fee.units
  claim if is_finished and billed.size > 0 { result.sum(share => share.units) == fee.units }

  claim every offset, share in result {
    is_share(share, offset, fee, billed, estimate, is_finished)
  }

  covered = minutes_covered(billed.sum(), estimate, is_finished)
  if covered == 0 {
    var nothing = List.filled(billed.size, Money(0))
    if is_finished and not billed.is_empty() { nothing[billed.size - 1] = fee }
    return nothing
  }

  // The part of a cent that one month leaves goes on to the next, so that none is lost.
  var shares = List<Money>(), remainder = 0
  for offset, minutes in billed {
    invariant shares.size == offset and 0 <= remainder < covered
    invariant shares.sum(share => share.units) * covered + remainder
      == fee.units * billed[..offset].sum()

    due = fee.units * minutes + remainder
    shares.push(Money.units(due / covered))
    remainder = due % covered
  }

  shares
}

// A month's share is within a cent of its exact part. With no minutes to go by, nothing is earned
// until the project's last month.
pub spec fn is_share(
  share: Money,
  offset: MonthOffset,
  fee: Price,
  billed: [Size],
  estimate: Int,
  is_finished: Bool,
) -> Bool {
  whole = if is_finished { billed.sum() } else { max(billed.sum(), estimate) }
  if whole == 0 {
    return share == if is_finished and offset == billed.size - 1 { fee } else { 0 }
  }

  billed.get(offset) is some(minutes) and -whole < share.units * whole - fee.units * minutes < whole
}
