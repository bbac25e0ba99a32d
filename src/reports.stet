// What each client really pays.
import error
import format { Flat }
import json { Json }
import time { YearMonth }
import server/db
import server/http
import server/verbs { Verbs }
import ./access { Freelancer }
import ./books { Books, ContractHistory }
import ./rules/calendar { Month, Period }
import ./rules/history
import ./rules/money { Money, Price }
import ./rules/totals { Totals }

pub fn add_routes(edit router: http.Router<Text>) { router.read("GET /ranking", show_ranking) }

data Wanted is http.Query { from: Month? = none, to: Month? = none }

// By default it's the last twelve finished months. The present one would flatter a retainer, since
// it has all of the fee and only some of the work.
fn Wanted.period(self, this_month: Month) -> Period {
  to = @to else calendar.months_before(this_month, 1)
  from = @from else calendar.months_before(to, 11)
  if to > this_month { fail error.bad_request("`to` is a month that hasn't begun.") }
  if from > to {
    fail error.bad_request("`from` is after `to`, which by default is last month.")
  }

  Period { from, to }
}

// A rate is null if there was no time to divide by.
data Figures {
  true_rate: Money?,
  billed_rate: Money?,
  break_even_rate: Money?,
  shortfall: Money,
  earned: Money,
  spent_minutes: Int,
  worked_minutes: Int,
  unbilled_minutes: Int,
  billed_minutes: Int,
  switches: Int,
  switching_minutes: Int,
}

Figures is Json { writes_null = true }

fn figures(of: Totals, target: Price) -> Figures {
  Figures {
    true_rate: of.true_rate(),
    billed_rate: of.billed_rate(),
    break_even_rate: of.break_even_rate(target),
    shortfall: of.shortfall(target),
    earned: of.earned,
    spent_minutes: of.spent(),
    worked_minutes: of.worked,
    unbilled_minutes: of.unbilled,
    billed_minutes: of.billed,
    switches: of.switches,
    switching_minutes: of.switching,
  }
}

data Ranking is Json {
  from: YearMonth,
  to: YearMonth,
  target_rate: Money,
  overall: Figures,
  clients: List<ClientLine>,
}

data ClientLine { id: Int, name: Text, figures: Flat<Figures> }

fn show_ranking(me: Freelancer, request: http.Request, wanted: Wanted) -> Ranking {
  loaded = db.snapshot(tx => books.load(me, edit tx))
  period = wanted.period(loaded.this_month)
  request.compute(() => ranking(loaded, period))
}

fn ranking(loaded: Books, period: Period) -> Ranking {
  target = loaded.profile.target_rate
  histories = loaded.histories()
  by_client = histories.group_by(each => each.contract.client_id)
  clients = loaded.clients.map(client => {
    sum = total(by_client.get(client.id.value) else [], period)
    (
      sum,
      ClientLine { id: client.id.value, name: client.name, figures: Flat(figures(sum, target)) },
    )
  })

  Ranking {
    from: period.from,
    to: period.to,
    target_rate: target,
    overall: figures(total(histories, period), target),
    clients: best_first(clients),
  }
}

fn total(histories: [ContractHistory], period: Period) -> Totals {
  totals.add_up(histories.map(each => history.during(each.months, period)))
}

fn best_first<T: Copy + Equal>(lines: [(Totals, T)]) -> List<T> {
  totals.rank(lines, line => line.0).map(line => line.1)
}
