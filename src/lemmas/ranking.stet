part of ranking

proof fn empty_outcomes_add_nothing(
  all: [Outcome],
  loaded: Books,
  histories: [ContractHistory],
  period: Period,
) {
  require all.size == histories.size
  require every at, found in all { is_outcome_of(found, loaded, histories[at], period) }
  claim are_outcomes(all.filter(each => each.totals != Totals {}), loaded, histories, period)

  spec kept = all.filter(each => each.totals != Totals {})
  prove every measure: Measure {
    sum_of(kept, measure) == histories.sum(each => amount_during(each.months, period, measure))
  }

  prove every id: Int {
    every measure: Measure {
      sum_of(kept.filter(each => each.client_id == id), measure)
        == client_amount(histories, id, period, measure)
    }
  } by {
    chosen_outcomes_add_up(
      all,
      histories,
      period,
      measure,
      each => each.client_id == id,
      each => each.contract.client_id == id,
    )
  }

  prove every kind: Kind {
    every measure: Measure {
      sum_of(kept.filter(each => each.line.kind == kind), measure)
        == kind_amount(histories, kind, period, measure)
    }
  } by {
    chosen_outcomes_add_up(
      all,
      histories,
      period,
      measure,
      each => each.line.kind == kind,
      each => each.contract.agreement.value.terms.value.kind() == kind,
    )
  }
}

// Choosing among the outcomes comes to the same as choosing among their histories.
proof fn chosen_outcomes_add_up(
  all: [Outcome],
  histories: [ContractHistory],
  period: Period,
  measure: Measure,
  takes_outcome: fn(Outcome) -> Bool,
  takes_history: fn(ContractHistory) -> Bool,
) {
  require all.size == histories.size
  require every at, found in all {
    takes_outcome(found) == takes_history(histories[at])
      and amount(found.totals, measure) == amount_during(histories[at].months, period, measure)
  }

  spec chosen = all.filter(each => each.totals != Totals {}).filter(takes_outcome)
  claim sum_of(chosen, measure) == histories.sum(each => if takes_history(each) {
    amount_during(each.months, period, measure)
  } else {
    0
  })

  // An empty outcome adds nothing, so it makes no difference that it's left out.
  prove sum_of(chosen, measure)
    == all.sum(each => if takes_outcome(each) { amount(each.totals, measure) } else { 0 })
}

proof fn clients_add_up(
  lines: [ClientLine],
  loaded: Books,
  histories: [ContractHistory],
  period: Period,
) {
  require is_permutation(lines.map(line => line.id), loaded.clients.map(client => client.id.value))
  require every line in lines { is_client_line(line, loaded, histories, period) }
  require every each in histories {
    loaded.clients.count(client => client.id.value == each.contract.client_id) == 1
  }

  claim every measure: Measure {
    lines.sum(line => shown(line.figures.value, measure))
      == histories.sum(each => amount_during(each.months, period, measure))
  } by {
    prove every each in histories {
      lines.count(line => line.id == each.contract.client_id) == 1
    } by {
      prove lines.count(line => line.id == each.contract.client_id)
        == lines.map(line => line.id).count_of(each.contract.client_id)
    }

    sums.by_owner(
      lines,
      histories,
      line => line.id,
      each => each.contract.client_id,
      line => shown(line.figures.value, measure),
      each => amount_during(each.months, period, measure),
    )
  }
}

proof fn overall_time_is_as_logged(
  overall: Figures,
  loaded: Books,
  histories: [ContractHistory],
  marked: [timesheet.Work],
  period: Period,
) {
  require books.have_time_of(loaded, histories, marked) and period.to <= loaded.this_month
  require every entry in marked {
    loaded.contracts.count(contract => contract.id.value == entry.contract_id) == 1
  }

  require every measure: Measure {
    shown(overall, measure) == histories.sum(each => amount_during(each.months, period, measure))
  }

  spec switch_minutes = loaded.profile.switch_minutes
  claim shown(overall, :time(:worked)) == history.worked_during(marked, period)
  claim shown(overall, :time(:switching))
    == history.switches_during(marked, period) * switch_minutes

  books.time_is_counted_once(loaded, histories, marked, period, :worked)
  books.time_is_counted_once(loaded, histories, marked, period, :switching)
  history.time_spent_during(marked, period, switch_minutes)
}

proof fn flag_is_earned(
  line: ClientLine,
  months: [Standing],
  loaded: Books,
  histories: [ContractHistory],
  period: Period,
) {
  require is_judged(line, months, loaded, period)
  require every month_number, standing in months {
    if standing is :below_target {
      books.has_contract_below_target(histories, line.id, month_number, loaded.profile.target_rate)
    }
  }

  claim if line.underpaying { has_run_below_target(line.id, loaded, histories, period) }
}
