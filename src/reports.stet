// What each client really pays.
import error
import format { Flat }
import json { Json }
import time { YearMonth }
import server/db
import server/http
import server/verbs { Verbs }
import ./access { Freelancer }
import ./books { Books, ContractHistory }
import ./clients { Client }
import ./rules/break_even
import ./rules/calendar { Month, Period }
import ./rules/history { amount_during }
import ./rules/money { Money, Price }
import ./rules/sums
import ./rules/terms { Kind }
import ./rules/timesheet
import ./rules/totals { Measure, Totals, amount, is_best_first }
import ./rules/underpaying

pub fn add_routes(edit router: http.Router<Text>) {
  router.read("GET /ranking", show_ranking)
  router.read("GET /clients/:id/months", show_months)
}

data Wanted is http.Query { from: Month? = none, to: Month? = none }

// By default it's the last twelve finished months. The present one would flatter a retainer, since
// it has all of the fee and only some of the work.
fn Wanted.period(self, this_month: Month) -> Period {
  to = @to else calendar.months_before(this_month, 1)
  from = @from else calendar.months_before(to, 11)
  if to > this_month { fail error.bad_request("`to` is a month that hasn't begun.") }
  if from > to {
    fail error.bad_request("`from` is after `to`, which by default is last month.")
  }

  Period { from, to }
}

// ## Figures

// A rate is null if there was no time to divide by.
data Figures {
  true_rate: Money?,
  billed_rate: Money?,
  break_even_rate: Money?,
  shortfall: Money,
  earned: Money,
  spent_minutes: Int,
  worked_minutes: Int,
  unbilled_minutes: Int,
  billed_minutes: Int,
  switches: Int,
  switching_minutes: Int,
}

Figures is Json { writes_null = true }

fn figures(of: Totals, target: Price) -> Figures {
  claim every measure: Measure { shown(result, measure) == amount(of, measure) }
  claim has_right_rates(result, target)

  Figures {
    true_rate: of.true_rate(),
    billed_rate: of.billed_rate(),
    break_even_rate: of.break_even_rate(target),
    shortfall: of.shortfall(target),
    earned: of.earned,
    spent_minutes: of.spent(),
    worked_minutes: of.worked,
    unbilled_minutes: of.unbilled,
    billed_minutes: of.billed,
    switches: of.switches,
    switching_minutes: of.switching,
  }
}

// ## The ranking

data Ranking is Json {
  from: YearMonth,
  to: YearMonth,
  target_rate: Money,
  overall: Figures,
  clients: List<ClientLine>,
  kinds: List<KindLine>,
}

data ClientLine {
  id: Int,
  name: Text,
  underpaying: Bool,
  months_below_target: Int,
  figures: Flat<Figures>,
  contracts: List<ContractLine>,
}

data ContractLine {
  id: Int,
  title: Text,
  kind: Kind,
  figures: Flat<Figures>,
  break_even_fee: Money?,
}

data KindLine { kind: Kind, figures: Flat<Figures> }

fn show_ranking(me: Freelancer, request: http.Request, wanted: Wanted) -> Ranking {
  loaded = db.snapshot(tx => books.load(me, edit tx))
  period = wanted.period(loaded.this_month)
  request.compute(() => ranking(loaded, period))
}

// What one contract came to in the period.
data Outcome { client_id: Int, totals: Totals, line: ContractLine }

fn ranking(loaded: Books, period: Period) -> Ranking {
  require period.to <= loaded.this_month
  spec all = loaded.histories()
  claim result.from == period.from and result.to == period.to
  claim result.target_rate == loaded.profile.target_rate
  claim has_right_rates(result.overall, result.target_rate)
  claim every measure: Measure {
    shown(result.overall, measure) == all.sum(each => amount_during(each.months, period, measure))
  }

  // Each client has one line, with their own contracts' figures, and the best true rate is first.
  claim is_permutation(
    result.clients.map(line => line.id),
    loaded.clients.map(client => client.id.value),
  )
  claim every line in result.clients { is_client_line(line, loaded, all, period) }
  claim is_best_first(result.clients.map(line => line.figures.value.true_rate))

  // A client's flag comes from their own months alone.
  claim every line in result.clients {
    is_judged(line, loaded.client_history(all, line.id), loaded, period)
  }

  claim every line in result.kinds { is_kind_line(line, all, period, result.target_rate) }
  claim is_best_first(result.kinds.map(line => line.figures.value.true_rate))

  // Nothing is lost or counted twice, whether it's gathered by kind or by client.
  claim every measure: Measure {
    result.kinds.sum(line => shown(line.figures.value, measure)) == shown(result.overall, measure)
  }

  claim if books.is_linked(loaded) {
    every measure: Measure {
      result.clients.sum(line => shown(line.figures.value, measure))
        == shown(result.overall, measure)
    }
  } by {
    clients_add_up(result.clients, loaded, all, period)
  }

  // The time spent is what was logged in the period, whatever the terms are, and its switches.
  spec marked = timesheet.with_switches(loaded.timeline)
  claim if books.is_linked(loaded) {
    result.overall.worked_minutes == history.worked_during(marked, period)
      and result.overall.switching_minutes
        == history.switches_during(marked, period) * loaded.profile.switch_minutes
  } by {
    books.time_is_counted_once(loaded, all, marked, period, :worked)
    books.time_is_counted_once(loaded, all, marked, period, :switching)
    history.time_spent_during(marked, period, loaded.profile.switch_minutes)
  }

  target = loaded.profile.target_rate
  histories = loaded.histories()
  outcomes = outcomes_of(loaded, histories, period)
  Ranking {
    from: period.from,
    to: period.to,
    target_rate: target,
    overall: figures(total(outcomes), target),
    clients: client_lines(loaded, histories, outcomes, period),
    kinds: kind_lines(outcomes, target),
  }
}

fn client_lines(
  loaded: Books,
  histories: [ContractHistory],
  outcomes: [Outcome],
  period: Period,
) -> List<ClientLine> {
  proved require are_outcomes(outcomes, loaded, histories, period)
  proved require every each in histories {
    each.months.size == calendar.number(loaded.this_month) + 1
  }

  claim is_permutation(result.map(line => line.id), loaded.clients.map(client => client.id.value))
  claim every line in result { is_client_line(line, loaded, histories, period) }
  claim every line in result {
    is_judged(line, loaded.client_history(histories, line.id), loaded, period)
  }

  claim is_best_first(result.map(line => line.figures.value.true_rate))

  lines = loaded.clients.map(client => client_line(loaded, histories, outcomes, client, period))
  prove every line in lines {
    is_judged(line, loaded.client_history(histories, line.id), loaded, period)
  }

  prove lines.map(line => line.id) == loaded.clients.map(client => client.id.value)
  totals.rank(lines, line => line.figures.value.true_rate)
}

fn client_line(
  loaded: Books,
  histories: [ContractHistory],
  outcomes: [Outcome],
  client: Client,
  period: Period,
) -> ClientLine {
  proved require every each in histories {
    each.months.size == calendar.number(loaded.this_month) + 1
  }

  proved require are_outcomes(outcomes, loaded, histories, period)
  claim result.id == client.id.value and result.name == client.name
  claim is_client_line(result, loaded, histories, period)
  claim is_judged(result, loaded.client_history(histories, result.id), loaded, period)

  target = loaded.profile.target_rate
  own = outcomes.filter(each => each.client_id == client.id.value)
  verdict = underpaying.judge(
    loaded.client_history(histories, client.id.value),
    period.to,
    loaded.this_month,
    target,
    loaded.profile.months_to_flag,
  )

  ClientLine {
    id: client.id.value,
    name: client.name,
    underpaying: verdict.is_underpaying,
    months_below_target: verdict.months_below_target,
    figures: Flat(figures(total(own), target)),
    contracts: contract_lines(own),
  }
}

fn contract_lines(own: [Outcome]) -> List<ContractLine> {
  proved require every found in own { shows_totals(found) }
  claim every line in result {
    any found in own { found.line == line }
  }

  claim every measure: Measure {
    result.sum(line => shown(line.figures.value, measure)) == sum_of(own, measure)
  }

  claim is_best_first(result.map(line => line.figures.value.true_rate))

  totals.rank(own.map(each => each.line), line => line.figures.value.true_rate)
}

fn kind_lines(outcomes: [Outcome], target: Price) -> List<KindLine> {
  claim every line in result {
    has_right_rates(line.figures.value, target) and every measure: Measure {
      shown(line.figures.value, measure)
        == sum_of(outcomes.filter(each => each.line.kind == line.kind), measure)
    }
  }

  claim every measure: Measure {
    result.sum(line => shown(line.figures.value, measure)) == sum_of(outcomes, measure)
  }

  claim is_best_first(result.map(line => line.figures.value.true_rate))

  by_kind = outcomes.group_by(each => each.line.kind)
  lines = by_kind.map((kind, own) => KindLine { kind, figures: Flat(figures(total(own), target)) })
  prove every measure: Measure {
    lines.sum(line => shown(line.figures.value, measure)) == sum_of(outcomes, measure)
  } by {
    sum_by_groups(outcomes, each => each.line.kind, by_kind, each => amount(each.totals, measure))
  }

  totals.rank(lines, line => line.figures.value.true_rate)
}

// A contract that has nothing to show for the period is left out.
fn outcomes_of(loaded: Books, histories: [ContractHistory], period: Period) -> List<Outcome> {
  claim are_outcomes(result, loaded, histories, period)

  all = histories.map(each => outcome(loaded, each, period))
  proof empty_outcomes_add_nothing(all, loaded, histories, period)
  all.filter(each => each.totals != Totals {})
}

fn outcome(loaded: Books, of: ContractHistory, period: Period) -> Outcome {
  claim is_outcome_of(result, loaded, of, period)

  (agreed, target) = (of.contract.agreement.value, loaded.profile.target_rate)
  sum = history.during(of.months, period)
  line = ContractLine {
    id: of.contract.id.value,
    title: agreed.title,
    kind: agreed.terms.value.kind(),
    figures: Flat(figures(sum, target)),
    break_even_fee: break_even.fee(agreed, of.months, period, loaded.this_month, target),
  }

  Outcome { client_id: of.contract.client_id, totals: sum, line }
}

fn total(outcomes: [Outcome]) -> Totals {
  claim every measure: Measure { amount(result, measure) == sum_of(outcomes, measure) }

  totals.add_up(outcomes.map(each => each.totals))
}

// ## One client's months

data Months is Json { target_rate: Money, months: List<MonthLine> }
data MonthLine { month: YearMonth, below_target: Bool, figures: Flat<Figures> }

fn show_months(me: Freelancer, request: http.Request, id: Int, wanted: Wanted) -> Months {
  loaded = db.snapshot(tx => {
    _ = clients.find(me, edit tx, id)
    books.load(me, edit tx)
  })

  period = wanted.period(loaded.this_month)
  request.compute(() => months_of(loaded, id, period))
}

fn months_of(loaded: Books, client_id: Int, period: Period) -> Months {
  require period.to <= loaded.this_month
  spec histories = loaded.histories()
  spec first = calendar.number(period.from)
  claim result.target_rate == loaded.profile.target_rate
  claim result.months.size == calendar.number(period.to) - first + 1
  claim every at, line in result.months {
    calendar.first_month.months_until(line.month) == first + at
      and has_right_rates(line.figures.value, result.target_rate)
      and line.below_target == (line.figures.value.shortfall > 0)
  }

  // Each month has all of this client's contracts, and nobody else's.
  claim every at, line in result.months {
    every measure: Measure {
      shown(line.figures.value, measure)
        == books.client_amount_in(histories, client_id, first + at, measure)
    }
  }

  target = loaded.profile.target_rate
  all = loaded.client_history(loaded.histories(), client_id)
  months = period.months().map(month => {
    sum = all[calendar.number(month)]
    MonthLine { month, below_target: sum.is_below(target), figures: Flat(figures(sum, target)) }
  })

  Months { target_rate: target, months }
}

// ## Lemmas

proof fn empty_outcomes_add_nothing(
  all: [Outcome],
  loaded: Books,
  histories: [ContractHistory],
  period: Period,
) {
  require all.size == histories.size
  require every at, found in all { is_outcome_of(found, loaded, histories[at], period) }
  claim are_outcomes(all.filter(each => each.totals != Totals {}), loaded, histories, period)

  spec kept = all.filter(each => each.totals != Totals {})
  prove every id: Int {
    every measure: Measure {
      sum_of(kept.filter(each => each.client_id == id), measure)
        == client_amount(histories, id, period, measure)
    }
  }

  prove every kind: Kind {
    every measure: Measure {
      sum_of(kept.filter(each => each.line.kind == kind), measure)
        == kind_amount(histories, kind, period, measure)
    }
  }
}

proof fn clients_add_up(
  lines: [ClientLine],
  loaded: Books,
  histories: [ContractHistory],
  period: Period,
) {
  require is_permutation(lines.map(line => line.id), loaded.clients.map(client => client.id.value))
  require every line in lines { is_client_line(line, loaded, histories, period) }
  require every each in histories {
    loaded.clients.count(client => client.id.value == each.contract.client_id) == 1
  }

  claim every measure: Measure {
    lines.sum(line => shown(line.figures.value, measure))
      == histories.sum(each => amount_during(each.months, period, measure))
  } by {
    prove every each in histories {
      lines.count(line => line.id == each.contract.client_id) == 1
    } by {
      prove lines.count(line => line.id == each.contract.client_id)
        == lines.map(line => line.id).count_of(each.contract.client_id)
      prove loaded.clients.count(client => client.id.value == each.contract.client_id)
        == loaded.clients.map(client => client.id.value).count_of(each.contract.client_id)
    }

    prove every line in lines {
      shown(line.figures.value, measure) == client_amount(histories, line.id, period, measure)
    }

    sums.by_owner(
      lines,
      histories,
      line => line.id,
      each => each.contract.client_id,
      line => shown(line.figures.value, measure),
      each => amount_during(each.months, period, measure),
    )
  }
}

// ## The terms of the claims

spec fn shown(line: Figures, measure: Measure) -> Int {
  match measure {
    :earned => line.earned.units
    :worked => line.worked_minutes
    :unbilled => line.unbilled_minutes
    :billed => line.billed_minutes
    :switches => line.switches
    :switching => line.switching_minutes
  }
}

// Whether a line's other figures follow from the earnings and the minutes that it shows.
spec fn has_right_rates(line: Figures, target: Price) -> Bool {
  line.spent_minutes == line.worked_minutes + line.switching_minutes
    and totals.is_rate(line.true_rate, line.earned.units, line.spent_minutes)
    and totals.is_rate(line.billed_rate, line.earned.units, line.billed_minutes)
    and totals.is_break_even_rate(
      line.break_even_rate, line.spent_minutes, line.billed_minutes, target,
    )
    and totals.is_shortfall(line.shortfall, line.earned.units, line.spent_minutes, target)
}

spec fn is_client_line(
  line: ClientLine,
  loaded: Books,
  histories: [ContractHistory],
  period: Period,
) -> Bool {
  has_right_rates(line.figures.value, loaded.profile.target_rate)
    and (every measure: Measure {
      shown(line.figures.value, measure) == client_amount(histories, line.id, period, measure)
    })
    and (every measure: Measure {
      shown(line.figures.value, measure)
        == line.contracts.sum(part => shown(part.figures.value, measure))
    })
    and (every part in line.contracts {
      any each in histories {
        each.contract.client_id == line.id and is_contract_line(part, loaded, each, period)
      }
    })
    and is_best_first(line.contracts.map(part => part.figures.value.true_rate))
}

spec fn is_judged(line: ClientLine, months: [Totals], loaded: Books, period: Period) -> Bool {
  judged = underpaying.months_judged(period.to, loaded.this_month)
  underpaying.is_latest_run(line.months_below_target, months, judged, loaded.profile.target_rate)
    and line.underpaying == (line.months_below_target >= loaded.profile.months_to_flag)
}

spec fn is_contract_line(
  line: ContractLine,
  loaded: Books,
  of: ContractHistory,
  period: Period,
) -> Bool {
  (agreed, target) = (of.contract.agreement.value, loaded.profile.target_rate)
  line.id == of.contract.id.value
    and line.kind == agreed.terms.value.kind()
    and has_right_rates(line.figures.value, target)
    and (every measure: Measure {
      shown(line.figures.value, measure) == amount_during(of.months, period, measure)
    })
    and break_even.is_break_even_fee(
      line.break_even_fee, agreed, of.months, period, loaded.this_month, target,
    )
}

spec fn is_kind_line(
  line: KindLine,
  histories: [ContractHistory],
  period: Period,
  target: Price,
) -> Bool {
  has_right_rates(line.figures.value, target) and every measure: Measure {
    shown(line.figures.value, measure) == kind_amount(histories, line.kind, period, measure)
  }
}

spec fn client_amount(
  histories: [ContractHistory],
  client_id: Int,
  period: Period,
  measure: Measure,
) -> Int {
  histories.sum(each => if each.contract.client_id == client_id {
    amount_during(each.months, period, measure)
  } else {
    0
  })
}

spec fn kind_amount(
  histories: [ContractHistory],
  kind: Kind,
  period: Period,
  measure: Measure,
) -> Int {
  histories.sum(each => if each.contract.agreement.value.terms.value.kind() == kind {
    amount_during(each.months, period, measure)
  } else {
    0
  })
}

spec fn sum_of(outcomes: [Outcome], measure: Measure) -> Int {
  outcomes.sum(each => amount(each.totals, measure))
}

spec fn is_outcome_of(found: Outcome, loaded: Books, of: ContractHistory, period: Period) -> Bool {
  found.client_id == of.contract.client_id
    and is_contract_line(found.line, loaded, of, period)
    and shows_totals(found)
}

spec fn shows_totals(found: Outcome) -> Bool {
  every measure: Measure {
    shown(found.line.figures.value, measure) == amount(found.totals, measure)
  }
}

spec fn is_outcome(
  found: Outcome,
  loaded: Books,
  histories: [ContractHistory],
  period: Period,
) -> Bool {
  any each in histories { is_outcome_of(found, loaded, each, period) }
}

spec fn are_outcomes(
  outcomes: [Outcome],
  loaded: Books,
  histories: [ContractHistory],
  period: Period,
) -> Bool {
  (every found in outcomes { is_outcome(found, loaded, histories, period) })
    and (every measure: Measure {
      sum_of(outcomes, measure)
        == histories.sum(each => amount_during(each.months, period, measure))
    })
    and (every id: Int {
      every measure: Measure {
        sum_of(outcomes.filter(each => each.client_id == id), measure)
          == client_amount(histories, id, period, measure)
      }
    })
    and (every kind: Kind {
      every measure: Measure {
        sum_of(outcomes.filter(each => each.line.kind == kind), measure)
          == kind_amount(histories, kind, period, measure)
      }
    })
}
