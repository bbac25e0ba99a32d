// What some work earned and what time it took, and the rates that follow from those.
import ./money { Money, Price, Worth }

// All but `earned`, `prepaid_worth` and `switches` are minutes. `worked` includes `unbilled`.
pub data Totals {
  earned: Money = 0,
  worked: Size = 0,
  unbilled: Size = 0,
  billed: Size = 0,
  switches: Size = 0,
  switching: Size = 0,
  prepaid_worth: Worth = 0,  // This was earned earlier, so it only bears on `below_target`.
}

pub fn add_up(parts: [Totals]) -> Totals {
  claim every measure: Measure {
    amount(result, measure) == parts.sum(part => amount(part, measure))
  }

  claim result.prepaid_worth.units == parts.sum(part => part.prepaid_worth.units)

  Totals {
    earned: Money.units(parts.sum(part => part.earned.units)),
    worked: parts.sum(part => part.worked),
    unbilled: parts.sum(part => part.unbilled),
    billed: parts.sum(part => part.billed),
    switches: parts.sum(part => part.switches),
    switching: parts.sum(part => part.switching),
    prepaid_worth: Money.units(parts.sum(part => part.prepaid_worth.units)),
  }
}

pub fn Totals.spent(self) -> Size { @worked + @switching }

// Earnings for each hour spent, to the nearest cent.
pub fn Totals.true_rate(self) -> Money? {
  claim is_rate(result, @earned.units, @worked + @switching)

  per_hour(@earned, @spent())
}

// What the work seems to pay, if only the billed hours are counted.
pub fn Totals.billed_rate(self) -> Money? {
  claim is_rate(result, @earned.units, @billed)

  per_hour(@earned, @billed)
}

fn per_hour(amount: Money, minutes: Size) -> Money? {
  if minutes == 0 { return none }
  Money.units((amount.units * 60 + minutes / 2).floor_div(minutes))
}

// The least that each billed hour has to earn, for the true rate to reach the target.
pub fn Totals.break_even_rate(self, target: Price) -> Money? {
  claim is_break_even_rate(result, @worked + @switching, @billed, target)

  if @billed == 0 { return none }
  Money.units((target.units * @spent()).ceil_div(@billed))
}

// How many whole cents the earnings are short of the target. Charges are rounded to the cent, so
// if a part of one counted, a contract that pays exactly the target rate could be short.
pub fn Totals.shortfall(self, target: Price) -> Money {
  claim is_shortfall(result, @earned.units, @worked + @switching, target)
  claim (result > 0) == has_shortfall(self, target)

  // Paying the target rate for all the time spent is always enough.
  claim if @earned >= money.charge_for(@spent(), target) { result == 0 }

  Money.units(max(target.units * @spent() / 60 - @earned.units, 0))
}

// ## The terms of the claims

// A field of Totals that reports show, so that one claim can speak of them all.
pub type Measure = earned | billed | time(TimeMeasure)

// The measures of the time spent. Each is a sum over the entries, whatever a contract's terms are.
// Billed minutes aren't, since several entries may be rounded together.
pub type TimeMeasure = worked | unbilled | switches | switching

pub spec fn amount(totals: Totals, measure: Measure) -> Int {
  // A new field won't compile until it's listed here, and if it's shown it needs a Measure too.
  Totals { earned, worked, unbilled, billed, switches, switching, prepaid_worth: _ } = totals
  match measure {
    :earned => earned.units
    :billed => billed
    :time(:worked) => worked
    :time(:unbilled) => unbilled
    :time(:switches) => switches
    :time(:switching) => switching
  }
}

// Cents for each hour, to the nearest one, with half a cent going up. With no time there's no rate.
pub spec fn is_rate(shown: Money?, cents: Int, minutes: Int) -> Bool {
  rate = shown else return minutes == 0
  -minutes < 2 * (rate.units * minutes - 60 * cents) <= minutes
}

pub spec fn is_break_even_rate(shown: Money?, spent: Int, billed: Int, target: Price) -> Bool {
  rate = shown else return billed == 0
  billed > 0 and (rate.units - 1) * billed < target.units * spent <= rate.units * billed
}

// The most whole cents that could be added without passing the target, or else nothing.
pub spec fn is_shortfall(shown: Money, cents: Int, spent: Int, target: Price) -> Bool {
  shown >= 0
    and (cents + shown.units + 1) * 60 > target.units * spent
    and (shown == 0 or (cents + shown.units) * 60 <= target.units * spent)
}

// Even with another cent, the true rate would be no more than the target. Prepaid minutes don't
// count here.
pub spec fn has_shortfall(totals: Totals, target: Price) -> Bool {
  (totals.earned.units + 1) * 60 <= target.units * (totals.worked + totals.switching)
}
