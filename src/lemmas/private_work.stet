part of statement

// Even if a query let them through, unbilled time, switches and work on other contracts would make
// no difference to a statement.
pub proof fn private_work_changes_no_statement(one: Records, other: Records, month: Month) {
  require one.contracts == other.contracts
  require every contract in one.contracts {
    billable(work_on(one.work, contract.id.value))
      == billable(work_on(other.work, contract.id.value))
  }

  claim if statement(one, month) returns first and statement(other, month) returns second {
    first == second
  }

  if statement(one, month) returns first and statement(other, month) returns second {
    spec current = one.contracts.filter(contract => contract.agreement.value.covers(month))
    prove every at in 0..current.size { first.contracts[at] == second.contracts[at] } by {
      spec id = current[at].id.value
      private_work_changes_no_line(
        current[at],
        work_on(one.work, id),
        work_on(other.work, id),
        month,
      )
    }
  }
}

proof fn private_work_changes_no_line(
  contract: Contract,
  one: [Work],
  other: [Work],
  month: Month,
) {
  require contract.agreement.value.covers(month) and billable(one) == billable(other)
  claim if line(contract, one, month) returns first
      and line(contract, other, month) returns second {
    first == second
  }

  agreement.only_billable_time_is_billed(contract.agreement.value, one, other, month)
}
