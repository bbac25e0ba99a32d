// What some work earned and what time it took, and the rates that follow from those.
import ./money { Money, Price }

// All but `earned` and `switches` are minutes. `worked` includes `unbilled`.
pub data Totals {
  earned: Money = 0,
  worked: Size = 0,
  unbilled: Size = 0,
  billed: Size = 0,
  switches: Size = 0,
  switching: Size = 0,
}

pub fn add_up(parts: [Totals]) -> Totals {
  claim result.earned.units == parts.sum(part => part.earned.units)
  claim result.worked == parts.sum(part => part.worked)
  claim result.switching == parts.sum(part => part.switching)

  Totals {
    earned: Money.units(parts.sum(part => part.earned.units)),
    worked: parts.sum(part => part.worked),
    unbilled: parts.sum(part => part.unbilled),
    billed: parts.sum(part => part.billed),
    switches: parts.sum(part => part.switches),
    switching: parts.sum(part => part.switching),
  }
}

pub fn Totals.spent(self) -> Size { @worked + @switching }

// Earnings for each hour spent, to the nearest cent.
pub fn Totals.true_rate(self) -> Money? {
  spec spent = @worked + @switching
  claim (result is none) == (spent == 0)
  claim if result is some(rate) {
    -spent <= 2 * (rate.units * spent - 60 * @earned.units) <= spent
  }

  per_hour(@earned, @spent())
}

// What the work seems to pay, if only the billed hours are counted.
pub fn Totals.billed_rate(self) -> Money? { per_hour(@earned, @billed) }

fn per_hour(amount: Money, minutes: Size) -> Money? {
  if minutes == 0 { return none }
  Money.units((amount.units * 60 + minutes / 2).floor_div(minutes))
}

// The least that each billed hour has to earn, for the true rate to reach the target.
pub fn Totals.break_even_rate(self, target: Price) -> Money? {
  spec needed = target.units * (@worked + @switching)
  claim (result is none) == (@billed == 0)
  claim if result is some(rate) { (rate.units - 1) * @billed < needed <= rate.units * @billed }

  if @billed == 0 { return none }
  Money.units((target.units * @spent()).ceil_div(@billed))
}

// How many whole cents the earnings are short of the target. Charges are rounded to the cent, so
// if a part of one counted, a client who pays exactly the target rate could be below it.
pub fn Totals.shortfall(self, target: Price) -> Money {
  Money.units(max(target.units * @spent() / 60 - @earned.units, 0))
}

pub fn Totals.is_below(self, target: Price) -> Bool {
  claim result == falls_short(self, target)

  // Paying the target rate for all the time spent is always enough.
  claim if @earned >= money.charge_for(@spent(), target) { not result }

  @shortfall(target) > 0
}

// Even with another cent, the true rate would be no more than the target.
pub spec fn falls_short(totals: Totals, target: Price) -> Bool {
  (totals.earned.units + 1) * 60 <= target.units * (totals.worked + totals.switching)
}

// Puts the highest true rate first, and whatever took no time last.
pub fn rank<T: Copy + Equal>(items: [T], totals_of: pure fn(T) -> Totals) -> List<T> {
  claim is_permutation(result, items)
  claim every at in 1..result.size {
    if totals_of(result[at]).true_rate() is some(lower) {
      totals_of(result[at - 1]).true_rate() is some(higher) and higher >= lower
    }
  }

  items.sorted_by(item => match totals_of(item).true_rate() {
    some(rate) => (0, -rate.units)
    none => (1, 0)
  })
}
