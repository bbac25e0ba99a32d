// All of a freelancer's records, as they were at one moment. Any report needs all of them, since
// rollover depends on earlier months, a fixed fee on later ones, and a switch on other clients.
import server/db { Tx }
import ./access { Freelancer }
import ./clients { Client }
import ./contracts { Contract }
import ./freelancers { Profile }
import ./rules/calendar { Month }
import ./rules/history { History }
import ./rules/timesheet { ClientWork }

pub data Books {
  profile: Profile,
  this_month: Month,
  clients: List<Client>,
  contracts: List<Contract>,
  timeline: List<ClientWork>,
}

pub fn load(me: Freelancer, edit tx: Tx) -> Books {
  profile = freelancers.profile(me, edit tx)
  Books {
    this_month: profile.today().year_month(),
    profile,
    clients: tx.all<Client>("select id, name from {me.clients()} order by id"),
    contracts: tx.all<Contract>("select * from {me.contracts()} order by id"),
    timeline: tx.all<ClientWork>("""
      select contract.client_id, entry.contract_id, entry.day, entry.minutes, entry.billable
      from {me.entries()} join {me.contracts()} on contract.id = entry.contract_id
      order by entry.day, entry.start
      """),
  }
}

pub data ContractHistory { contract: Contract, months: History }

pub fn Books.histories(self) -> List<ContractHistory> {
  work = timesheet.with_switches(@timeline).group_by(entry => entry.contract_id)
  @contracts.map(contract => {
    own = work.get(contract.id.value) else []
    months =
      history.of_contract(contract.agreement.value, own, @profile.switch_minutes, @this_month)
    ContractHistory { contract, months }
  })
}

pub fn Books.client_history(self, histories: [ContractHistory], client_id: Int) -> History {
  own = histories.filter(each => each.contract.client_id == client_id)
  history.combined(own.map(each => each.months), @this_month)
}
