// A period's clients, their contracts and the kinds of contract, each with the best first.
part lemmas/ranking

import format { Flat }
import json { Json }
import time { YearMonth }
import ./books { Books, ContractHistory }
import ./clients { Client }
import ./figures { Figures, figures, has_right_rates, is_best_first, rank, shown }
import ./rules/break_even
import ./rules/calendar { MonthNumber, Period }
import ./rules/history { amount_during }
import ./rules/money { Money, Price }
import ./rules/sums
import ./rules/terms { Kind }
import ./rules/timesheet
import ./rules/totals { Measure, Totals, amount }
import ./rules/underpaying { Standing }

pub data Ranking is Json {
  from: YearMonth,
  to: YearMonth,
  target_rate: Money,
  overall: Figures,
  clients: List<ClientLine>,
  kinds: List<KindLine>,
}

data ClientLine {
  id: Int,
  name: Text,
  underpaying: Bool,
  months_below_target: Int,
  figures: Flat<Figures>,
  contracts: List<ContractLine>,
}

data ContractLine {
  id: Int,
  title: Text,
  kind: Kind,
  figures: Flat<Figures>,
  break_even_fee: Money?,
}

data KindLine { kind: Kind, figures: Flat<Figures> }

// What one contract came to in the period.
data Outcome { client_id: Int, totals: Totals, line: ContractLine }

pub fn ranking(loaded: Books, period: Period) -> Ranking {
  require period.to <= loaded.this_month
  spec all = loaded.histories()
  claim result.from == period.from and result.to == period.to
  claim result.target_rate == loaded.profile.target_rate
  claim has_right_rates(result.overall, result.target_rate)
  claim every measure: Measure {
    shown(result.overall, measure) == all.sum(each => amount_during(each.months, period, measure))
  }

  // Each client has one line, with their own contracts' figures, and the best true rate is first.
  claim is_permutation(
    result.clients.map(line => line.id),
    loaded.clients.map(client => client.id.value),
  )
  claim every line in result.clients { is_client_line(line, loaded, all, period) }
  claim is_best_first(result.clients.map(line => line.figures.value))

  // A client's flag comes from their own months alone.
  claim every line in result.clients {
    is_judged(line, loaded.standings(all, line.id), loaded, period)
  }

  // No month counts against a client who had no contract in it, or paid the target rate on each.
  claim every line in result.clients {
    every month_number, standing in loaded.standings(all, line.id) {
      if standing is :below_target {
        books.has_contract_below_target(all, line.id, month_number, result.target_rate)
      }
    }
  }

  // Nobody is flagged without a contract below the target in enough finished months in a row.
  claim every line in result.clients {
    if line.underpaying { has_run_below_target(line.id, loaded, all, period) }
  } by {
    flag_is_earned(line, loaded.standings(all, line.id), loaded, all, period)
  }

  claim every line in result.kinds { is_kind_line(line, all, period, result.target_rate) }
  claim is_best_first(result.kinds.map(line => line.figures.value))

  // Nothing is lost or counted twice, whether it's gathered by kind or by client.
  claim every measure: Measure {
    result.kinds.sum(line => shown(line.figures.value, measure)) == shown(result.overall, measure)
  }

  claim if books.is_linked(loaded) {
    every measure: Measure {
      result.clients.sum(line => shown(line.figures.value, measure))
        == shown(result.overall, measure)
    }
  } by {
    clients_add_up(result.clients, loaded, all, period)
  }

  // The time spent is what was logged in the period, whatever the terms are, and its switches.
  spec marked = timesheet.with_switches(loaded.timeline)
  claim if books.is_linked(loaded) {
    result.overall.worked_minutes == history.worked_during(marked, period)
      and result.overall.switching_minutes
        == history.switches_during(marked, period) * loaded.profile.switch_minutes
  } by {
    overall_time_is_as_logged(result.overall, loaded, all, marked, period)
  }

  target = loaded.profile.target_rate
  histories = loaded.histories()
  outcomes = outcomes_of(loaded, histories, period)
  Ranking {
    from: period.from,
    to: period.to,
    target_rate: target,
    overall: figures(total(outcomes), target),
    clients: client_lines(loaded, histories, outcomes, period),
    kinds: kind_lines(outcomes, target),
  }
}

fn client_lines(
  loaded: Books,
  histories: [ContractHistory],
  outcomes: [Outcome],
  period: Period,
) -> List<ClientLine> {
  proved require are_outcomes(outcomes, loaded, histories, period)
  proved require every each in histories {
    each.months.size == calendar.number(loaded.this_month) + 1
  }

  claim is_permutation(result.map(line => line.id), loaded.clients.map(client => client.id.value))
  claim every line in result { is_client_line(line, loaded, histories, period) }
  claim every line in result {
    is_judged(line, loaded.standings(histories, line.id), loaded, period)
  }

  claim is_best_first(result.map(line => line.figures.value))

  lines = loaded.clients.map(client => client_line(loaded, histories, outcomes, client, period))
  prove lines.map(line => line.id) == loaded.clients.map(client => client.id.value)
  rank(lines, line => line.figures.value)
}

fn client_line(
  loaded: Books,
  histories: [ContractHistory],
  outcomes: [Outcome],
  client: Client,
  period: Period,
) -> ClientLine {
  proved require every each in histories {
    each.months.size == calendar.number(loaded.this_month) + 1
  }

  proved require are_outcomes(outcomes, loaded, histories, period)
  claim result.id == client.id.value and result.name == client.name
  claim is_client_line(result, loaded, histories, period)
  claim is_judged(result, loaded.standings(histories, result.id), loaded, period)

  target = loaded.profile.target_rate
  own = outcomes.filter(each => each.client_id == client.id.value)
  verdict = underpaying.judge(
    loaded.standings(histories, client.id.value),
    period.to,
    loaded.this_month,
    loaded.profile.months_to_flag,
  )

  ClientLine {
    id: client.id.value,
    name: client.name,
    underpaying: verdict.is_underpaying,
    months_below_target: verdict.months_below_target,
    figures: Flat(figures(total(own), target)),
    contracts: contract_lines(own),
  }
}

fn contract_lines(own: [Outcome]) -> List<ContractLine> {
  proved require every found in own { shows_totals(found) }
  claim every line in result {
    any found in own { found.line == line }
  }

  claim every measure: Measure {
    result.sum(line => shown(line.figures.value, measure)) == sum_of(own, measure)
  }

  claim is_best_first(result.map(line => line.figures.value))

  rank(own.map(each => each.line), line => line.figures.value)
}

fn kind_lines(outcomes: [Outcome], target: Price) -> List<KindLine> {
  claim every line in result {
    has_right_rates(line.figures.value, target) and every measure: Measure {
      shown(line.figures.value, measure)
        == sum_of(outcomes.filter(each => each.line.kind == line.kind), measure)
    }
  }

  claim every measure: Measure {
    result.sum(line => shown(line.figures.value, measure)) == sum_of(outcomes, measure)
  }

  claim is_best_first(result.map(line => line.figures.value))

  by_kind = outcomes.group_by(each => each.line.kind)
  lines = by_kind.map((kind, own) => KindLine { kind, figures: Flat(figures(total(own), target)) })
  prove every measure: Measure {
    lines.sum(line => shown(line.figures.value, measure)) == sum_of(outcomes, measure)
  } by {
    sum_by_groups(outcomes, each => each.line.kind, by_kind, each => amount(each.totals, measure))
  }

  rank(lines, line => line.figures.value)
}

// A contract that has nothing to show for the period is left out.
fn outcomes_of(loaded: Books, histories: [ContractHistory], period: Period) -> List<Outcome> {
  claim are_outcomes(result, loaded, histories, period)

  all = histories.map(each => outcome(loaded, each, period))
  proof empty_outcomes_add_nothing(all, loaded, histories, period)
  all.filter(each => each.totals != Totals {})
}

fn outcome(loaded: Books, of: ContractHistory, period: Period) -> Outcome {
  claim is_outcome_of(result, loaded, of, period)

  (agreed, target) = (of.contract.agreement.value, loaded.profile.target_rate)
  sum = history.during(of.months, period)
  line = ContractLine {
    id: of.contract.id.value,
    title: agreed.title,
    kind: agreed.terms.value.kind(),
    figures: Flat(figures(sum, target)),
    break_even_fee: break_even.fee(agreed, of.months, period, loaded.this_month, target),
  }

  Outcome { client_id: of.contract.client_id, totals: sum, line }
}

fn total(outcomes: [Outcome]) -> Totals {
  claim every measure: Measure { amount(result, measure) == sum_of(outcomes, measure) }

  totals.add_up(outcomes.map(each => each.totals))
}

// ## The terms of the claims

spec fn is_client_line(
  line: ClientLine,
  loaded: Books,
  histories: [ContractHistory],
  period: Period,
) -> Bool {
  has_right_rates(line.figures.value, loaded.profile.target_rate)
    and (every measure: Measure {
      shown(line.figures.value, measure) == client_amount(histories, line.id, period, measure)
    })
    and (every measure: Measure {
      shown(line.figures.value, measure)
        == line.contracts.sum(part => shown(part.figures.value, measure))
    })
    and (every part in line.contracts {
      any each in histories {
        each.contract.client_id == line.id and is_contract_line(part, loaded, each, period)
      }
    })
    and is_best_first(line.contracts.map(part => part.figures.value))
}

spec fn is_judged(line: ClientLine, months: [Standing], loaded: Books, period: Period) -> Bool {
  judged = underpaying.months_judged(period.to, loaded.this_month)
  underpaying.is_latest_run(line.months_below_target, months, judged, loaded.profile.months_to_flag)
    and line.underpaying == (line.months_below_target >= loaded.profile.months_to_flag)
}

// The client has a contract below the target in each of enough finished months in a row. A flag
// needs that and more, since their other contracts may make up for it.
spec fn has_run_below_target(
  client_id: Int,
  loaded: Books,
  histories: [ContractHistory],
  period: Period,
) -> Bool {
  enough = loaded.profile.months_to_flag
  any first in 0..=underpaying.months_judged(period.to, loaded.this_month) - enough {
    has_run_below_target_from(first, enough, histories, client_id, loaded.profile.target_rate)
  }
}

spec fn has_run_below_target_from(
  first: MonthNumber,
  count: Int,
  histories: [ContractHistory],
  client_id: Int,
  target: Price,
) -> Bool {
  every month_number in first..first + count {
    books.has_contract_below_target(histories, client_id, month_number, target)
  }
}

spec fn is_contract_line(
  line: ContractLine,
  loaded: Books,
  of: ContractHistory,
  period: Period,
) -> Bool {
  (agreed, target) = (of.contract.agreement.value, loaded.profile.target_rate)
  line.id == of.contract.id.value
    and line.kind == agreed.terms.value.kind()
    and has_right_rates(line.figures.value, target)
    and (every measure: Measure {
      shown(line.figures.value, measure) == amount_during(of.months, period, measure)
    })
    and break_even.is_break_even_fee(
      line.break_even_fee, agreed, of.months, period, loaded.this_month, target,
    )
}

spec fn is_kind_line(
  line: KindLine,
  histories: [ContractHistory],
  period: Period,
  target: Price,
) -> Bool {
  has_right_rates(line.figures.value, target) and every measure: Measure {
    shown(line.figures.value, measure) == kind_amount(histories, line.kind, period, measure)
  }
}

spec fn client_amount(
  histories: [ContractHistory],
  client_id: Int,
  period: Period,
  measure: Measure,
) -> Int {
  histories.sum(each => if each.contract.client_id == client_id {
    amount_during(each.months, period, measure)
  } else {
    0
  })
}

spec fn kind_amount(
  histories: [ContractHistory],
  kind: Kind,
  period: Period,
  measure: Measure,
) -> Int {
  histories.sum(each => if each.contract.agreement.value.terms.value.kind() == kind {
    amount_during(each.months, period, measure)
  } else {
    0
  })
}

spec fn sum_of(outcomes: [Outcome], measure: Measure) -> Int {
  outcomes.sum(each => amount(each.totals, measure))
}

spec fn is_outcome_of(found: Outcome, loaded: Books, of: ContractHistory, period: Period) -> Bool {
  found.client_id == of.contract.client_id
    and is_contract_line(found.line, loaded, of, period)
    and shows_totals(found)
}

spec fn shows_totals(found: Outcome) -> Bool {
  every measure: Measure {
    shown(found.line.figures.value, measure) == amount(found.totals, measure)
  }
}

spec fn is_outcome(
  found: Outcome,
  loaded: Books,
  histories: [ContractHistory],
  period: Period,
) -> Bool {
  any each in histories { is_outcome_of(found, loaded, each, period) }
}

spec fn are_outcomes(
  outcomes: [Outcome],
  loaded: Books,
  histories: [ContractHistory],
  period: Period,
) -> Bool {
  (every found in outcomes { is_outcome(found, loaded, histories, period) })
    and (every measure: Measure {
      sum_of(outcomes, measure)
        == histories.sum(each => amount_during(each.months, period, measure))
    })
    and (every id: Int {
      every measure: Measure {
        sum_of(outcomes.filter(each => each.client_id == id), measure)
          == client_amount(histories, id, period, measure)
      }
    })
    and (every kind: Kind {
      every measure: Measure {
        sum_of(outcomes.filter(each => each.line.kind == kind), measure)
          == kind_amount(histories, kind, period, measure)
      }
    })
}
