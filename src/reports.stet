// What each client really pays.
import error
import format { Flat }
import json { Json }
import time { YearMonth }
import server/db
import server/http
import server/verbs { Verbs }
import ./access { Freelancer, Identity }
import ./books { Books }
import ./clients
import ./contracts { Contract, NewTerms }
import ./figures { Figures, figures, has_right_rates, shown }
import ./ranking { Ranking, ranking }
import ./rules/calendar { Month, Period }
import ./rules/history
import ./rules/money { Money }
import ./rules/totals { Measure, TimeMeasure }

pub fn add_routes(edit router: http.Router<Identity>) {
  router.read("GET /ranking", show_ranking)
  router.read("GET /clients/:id/months", show_months)
  router.read("POST /contracts/:id/trial", show_trial)
}

data Wanted is http.Query { from: Month? = none, to: Month? = none }

// By default it's the last twelve finished months. The present one would flatter a retainer, since
// it has all of the fee and only some of the work.
fn Wanted.period(self, this_month: Month) -> Period {
  to = @to else calendar.months_before(this_month, 1)
  from = @from else calendar.months_before(to, 11)
  if to > this_month { fail error.bad_request("`to` is a month that hasn't begun.") }
  if from > to {
    fail error.bad_request("`from` is after `to`, which by default is last month.")
  }

  Period { from, to }
}

fn show_ranking(me: Freelancer, request: http.Request, wanted: Wanted) -> Ranking {
  loaded = db.snapshot(tx => books.load(me, edit tx))
  period = wanted.period(loaded.this_month)
  request.compute(() => ranking(loaded, period))
}

// ## One client's months

data Months is Json { target_rate: Money, months: List<MonthLine> }
data MonthLine { month: YearMonth, below_target: Bool, figures: Flat<Figures> }

fn show_months(me: Freelancer, request: http.Request, id: Int, wanted: Wanted) -> Months {
  loaded = db.snapshot(tx => {
    _ = clients.find(me, edit tx, id)
    books.load(me, edit tx)
  })

  period = wanted.period(loaded.this_month)
  request.compute(() => months_of(loaded, id, period))
}

fn months_of(loaded: Books, client_id: Int, period: Period) -> Months {
  require period.to <= loaded.this_month
  spec histories = loaded.histories()
  spec first = calendar.number(period.from)
  claim result.target_rate == loaded.profile.target_rate
  claim result.months.size == calendar.number(period.to) - first + 1
  claim every at, line in result.months {
    calendar.number(line.month) == first + at
      and has_right_rates(line.figures.value, result.target_rate)
      and line.below_target == (loaded.standings(histories, client_id)[first + at] is :below_target)
  }

  // Nobody is below the target without being shown a shortfall.
  claim every line in result.months {
    if line.below_target { line.figures.value.shortfall > 0 }
  }

  // A client who had no contract isn't below the target rate. Nor is one who paid it on each,
  // however those were rounded.
  claim every at, line in result.months {
    if line.below_target {
      books.has_contract_below_target(histories, client_id, first + at, result.target_rate)
    }
  }

  // Each month has all of this client's contracts, and nobody else's.
  claim every at, line in result.months {
    every measure: Measure {
      shown(line.figures.value, measure)
        == books.client_amount_in(histories, client_id, first + at, measure)
    }
  }

  target = loaded.profile.target_rate
  all = loaded.histories()
  (sums, standings) = (loaded.client_history(all, client_id), loaded.standings(all, client_id))
  months = period.months().map(month => {
    at = calendar.number(month)
    MonthLine {
      month,
      below_target: standings[at] is :below_target,
      figures: Flat(figures(sums[at], target)),
    }
  })

  Months { target_rate: target, months }
}

// ## Trying terms

data Trial is Json { from: YearMonth, to: YearMonth, actual: Figures, tried: Figures }

fn show_trial(
  me: Freelancer,
  request: http.Request,
  id: Int,
  wanted: Wanted,
  new: NewTerms,
) -> Trial {
  (contract, loaded) = db.snapshot(tx => (contracts.find(me, edit tx, id), books.load(me, edit tx)))
  new.check_fits(contract)
  period = wanted.period(loaded.this_month)
  request.compute(() => trial(loaded, contract, new, period))
}

fn trial(loaded: Books, contract: Contract, new: NewTerms, period: Period) -> Trial {
  require period.to <= loaded.this_month
  claim result.from == period.from and result.to == period.to
  claim has_right_rates(result.actual, loaded.profile.target_rate)
  claim has_right_rates(result.tried, loaded.profile.target_rate)

  // The actual figures are those that a ranking has for the contract.
  claim every each in loaded.histories() {
    if each.contract == contract {
      every measure: Measure {
        shown(result.actual, measure) == history.amount_during(each.months, period, measure)
      }
    }
  }

  spec under_new = loaded.totals_under(
    contract.agreement.value.trying(new.terms, new.rounding, period),
    contract.id.value,
    period,
  )
  claim every measure: Measure {
    shown(result.tried, measure) == totals.amount(under_new, measure)
  }

  // Whatever terms are tried, the time spent is what it was.
  claim every measure: TimeMeasure {
    shown(result.tried, :time(measure)) == shown(result.actual, :time(measure))
  }

  (id, target) = (contract.id.value, loaded.profile.target_rate)
  agreed = contract.agreement.value
  tried = agreed.trying(new.terms, new.rounding, period)
  Trial {
    from: period.from,
    to: period.to,
    actual: figures(loaded.totals_under(agreed, id, period), target),
    tried: figures(loaded.totals_under(tried, id, period), target),
  }
}
