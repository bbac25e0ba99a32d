// What each client really pays.
import error
import format { Flat }
import json { Json }
import time { YearMonth }
import server/db
import server/http
import server/verbs { Verbs }
import ./access { Freelancer }
import ./books { Books, ContractHistory }
import ./clients
import ./rules/break_even
import ./rules/calendar { Month, Period }
import ./rules/history { amount_during }
import ./rules/money { Money, Price }
import ./rules/terms { Kind }
import ./rules/totals { Measure, Totals, amount }
import ./rules/underpaying

pub fn add_routes(edit router: http.Router<Text>) {
  router.read("GET /ranking", show_ranking)
  router.read("GET /clients/:id/months", show_months)
}

data Wanted is http.Query { from: Month? = none, to: Month? = none }

// By default it's the last twelve finished months. The present one would flatter a retainer, since
// it has all of the fee and only some of the work.
fn Wanted.period(self, this_month: Month) -> Period {
  to = @to else calendar.months_before(this_month, 1)
  from = @from else calendar.months_before(to, 11)
  if to > this_month { fail error.bad_request("`to` is a month that hasn't begun.") }
  if from > to {
    fail error.bad_request("`from` is after `to`, which by default is last month.")
  }

  Period { from, to }
}

// ## Figures

// A rate is null if there was no time to divide by.
data Figures {
  true_rate: Money?,
  billed_rate: Money?,
  break_even_rate: Money?,
  shortfall: Money,
  earned: Money,
  spent_minutes: Int,
  worked_minutes: Int,
  unbilled_minutes: Int,
  billed_minutes: Int,
  switches: Int,
  switching_minutes: Int,
}

Figures is Json { writes_null = true }

fn figures(of: Totals, target: Price) -> Figures {
  claim every measure: Measure { shown(result, measure) == amount(of, measure) }
  claim has_right_rates(result, target)

  Figures {
    true_rate: of.true_rate(),
    billed_rate: of.billed_rate(),
    break_even_rate: of.break_even_rate(target),
    shortfall: of.shortfall(target),
    earned: of.earned,
    spent_minutes: of.spent(),
    worked_minutes: of.worked,
    unbilled_minutes: of.unbilled,
    billed_minutes: of.billed,
    switches: of.switches,
    switching_minutes: of.switching,
  }
}

// ## The ranking

data Ranking is Json {
  from: YearMonth,
  to: YearMonth,
  target_rate: Money,
  overall: Figures,
  clients: List<ClientLine>,
  kinds: List<KindLine>,
}

data ClientLine {
  id: Int,
  name: Text,
  underpaying: Bool,
  months_below_target: Int,
  figures: Flat<Figures>,
  contracts: List<ContractLine>,
}

data ContractLine {
  id: Int,
  title: Text,
  kind: Kind,
  figures: Flat<Figures>,
  break_even_fee: Money?,
}

data KindLine { kind: Kind, figures: Flat<Figures> }

fn show_ranking(me: Freelancer, request: http.Request, wanted: Wanted) -> Ranking {
  loaded = db.snapshot(tx => books.load(me, edit tx))
  period = wanted.period(loaded.this_month)
  request.compute(() => ranking(loaded, period))
}

// What one contract came to in the period.
data Outcome { client_id: Int, totals: Totals, line: ContractLine }

fn ranking(loaded: Books, period: Period) -> Ranking {
  target = loaded.profile.target_rate
  histories = loaded.histories()
  outcomes =
    histories.map(each => outcome(loaded, each, period)).filter(each => each.totals != Totals {})
  by_client = outcomes.group_by(each => each.client_id)
  lines = loaded.clients.map(client => {
    own = by_client.get(client.id.value) else []
    verdict = underpaying.judge(
      loaded.client_history(histories, client.id.value),
      period.to,
      loaded.this_month,
      target,
      loaded.profile.months_to_flag,
    )

    line = ClientLine {
      id: client.id.value,
      name: client.name,
      underpaying: verdict.is_underpaying,
      months_below_target: verdict.months_below_target,
      figures: Flat(figures(total(own), target)),
      contracts: best_first(own.map(each => (each.totals, each.line))),
    }

    (total(own), line)
  })

  kinds = outcomes.group_by(each => each.line.kind).map((kind, own) => {
    (total(own), KindLine { kind, figures: Flat(figures(total(own), target)) })
  })

  Ranking {
    from: period.from,
    to: period.to,
    target_rate: target,
    overall: figures(total(outcomes), target),
    clients: best_first(lines),
    kinds: best_first(kinds),
  }
}

fn outcome(loaded: Books, of: ContractHistory, period: Period) -> Outcome {
  (agreed, target) = (of.contract.agreement.value, loaded.profile.target_rate)
  sum = history.during(of.months, period)
  line = ContractLine {
    id: of.contract.id.value,
    title: agreed.title,
    kind: agreed.terms.value.kind(),
    figures: Flat(figures(sum, target)),
    break_even_fee: break_even.fee(agreed, of.months, period, loaded.this_month, target),
  }

  Outcome { client_id: of.contract.client_id, totals: sum, line }
}

fn total(outcomes: [Outcome]) -> Totals { totals.add_up(outcomes.map(each => each.totals)) }

fn best_first<T: Copy + Equal>(lines: [(Totals, T)]) -> List<T> {
  totals.rank(lines, line => line.0).map(line => line.1)
}

// ## One client's months

data Months is Json { target_rate: Money, months: List<MonthLine> }
data MonthLine { month: YearMonth, below_target: Bool, figures: Flat<Figures> }

fn show_months(me: Freelancer, request: http.Request, id: Int, wanted: Wanted) -> Months {
  loaded = db.snapshot(tx => {
    _ = clients.find(me, edit tx, id)
    books.load(me, edit tx)
  })

  period = wanted.period(loaded.this_month)
  request.compute(() => months_of(loaded, id, period))
}

fn months_of(loaded: Books, client_id: Int, period: Period) -> Months {
  require period.to <= loaded.this_month
  spec histories = loaded.histories()
  spec first = calendar.number(period.from)
  claim result.target_rate == loaded.profile.target_rate
  claim result.months.size == calendar.number(period.to) - first + 1
  claim every at, line in result.months {
    calendar.first_month.months_until(line.month) == first + at
      and has_right_rates(line.figures.value, result.target_rate)
      and line.below_target == (line.figures.value.shortfall > 0)
  }

  // Each month has all of this client's contracts, and nobody else's.
  claim every at, line in result.months {
    every measure: Measure {
      shown(line.figures.value, measure)
        == books.client_amount_in(histories, client_id, first + at, measure)
    }
  }

  target = loaded.profile.target_rate
  all = loaded.client_history(loaded.histories(), client_id)
  months = period.months().map(month => {
    sum = all[calendar.number(month)]
    MonthLine { month, below_target: sum.is_below(target), figures: Flat(figures(sum, target)) }
  })

  Months { target_rate: target, months }
}

// ## The terms of the claims

spec fn shown(line: Figures, measure: Measure) -> Int {
  match measure {
    :earned => line.earned.units
    :worked => line.worked_minutes
    :unbilled => line.unbilled_minutes
    :billed => line.billed_minutes
    :switches => line.switches
    :switching => line.switching_minutes
  }
}

// Whether a line's other figures follow from the earnings and the minutes that it shows.
spec fn has_right_rates(line: Figures, target: Price) -> Bool {
  line.spent_minutes == line.worked_minutes + line.switching_minutes
    and totals.is_rate(line.true_rate, line.earned.units, line.spent_minutes)
    and totals.is_rate(line.billed_rate, line.earned.units, line.billed_minutes)
    and totals.is_break_even_rate(
      line.break_even_rate, line.spent_minutes, line.billed_minutes, target,
    )
    and totals.is_shortfall(line.shortfall, line.earned.units, line.spent_minutes, target)
}
