part of statement

// A retainer's rules are proved of lots that are dated by offset. They still hold of the allowance
// that shows those lots to a client, which is dated by month.
proof fn allowance_keeps_terms(
  allowance: List<LotLine>?,
  agreed: Agreement,
  monthly_terms: [Terms],
  bills: [Bill],
  billed: [Size],
  month: Month,
) {
  spec offset = agreement.offset_of(agreed, month)

  require terms.are_bills_for(monthly_terms, bills, billed, agreed.stage_in(month))
  require every at, each in monthly_terms {
    each == agreed.terms_in(calendar.number(agreed.first_month) + at)
  }

  require 0 <= offset < bills.size
  require if allowance is some(lots) {
    bills[offset].usage is some(usage) and shows_lots(lots, usage.lots, agreed.first_month)
  }

  claim if allowance is some(lots) and bills[offset].usage is some(usage) {
    uses_hours_rightly(lots, billed[offset], usage.overage, agreed, month)
  }

  claim if allowance is some(lots) {
    lots.sum(lot => lot.carried_minutes) <= lots.sum(lot => usable_after(lot, agreed, month))
  }

  if allowance is some(lots) and bills[offset].usage is some(usage) {
    // Each lot lasts, and is carried, by the terms of the month that granted it.
    prove every lot in usage.lots {
      lot.granted_in <= offset
        and monthly_terms[lot.granted_in] is :retainer(then)
        and offset <= lot.granted_in + then.rollover_months
        and (lot.carried == 0 or offset < lot.granted_in + then.rollover_months)
    }

    prove lots.sum(lot => lot.used_minutes) == usage.lots.sum(lot => lot.used)
    prove is_oldest_first(lots)
    prove every lot in lots { is_unexpired(lot, agreed, month) }
    prove every lot in lots { lot.carried_minutes <= usable_after(lot, agreed, month) }
  }
}
