part of statement

// Changes for later months make no difference to a statement, so a client can't learn of one early.
pub proof fn later_changes_alter_no_statement(one: Records, other: Records, month: Month) {
  require one.work == other.work and one.contracts.size == other.contracts.size
  require every at, contract in one.contracts {
    is_same_through(contract, other.contracts[at], month)
  }

  claim if statement(one, month) returns first and statement(other, month) returns second {
    first == second
  }

  if statement(one, month) returns first and statement(other, month) returns second {
    spec ones = one.contracts.filter(contract => contract.agreement.value.covers(month))
    spec others = other.contracts.filter(contract => contract.agreement.value.covers(month))
    same_contracts_cover(one.contracts, other.contracts, month)
    prove every at in 0..ones.size { first.contracts[at] == second.contracts[at] } by {
      later_changes_alter_no_line(ones[at], others[at], work_on(one.work, ones[at].id.value), month)
    }
  }
}

proof fn same_contracts_cover(one: [Contract], other: [Contract], month: Month) {
  require one.size == other.size
  require every at, contract in one { is_same_through(contract, other[at], month) }

  spec ones = one.filter(contract => contract.agreement.value.covers(month))
  spec others = other.filter(contract => contract.agreement.value.covers(month))
  claim ones.size == others.size
  claim every at, contract in ones { is_same_through(contract, others[at], month) }

  if one.size > 0 {
    same_contracts_cover(one[..one.size - 1], other[..one.size - 1], month)
  }
}

proof fn later_changes_alter_no_line(one: Contract, other: Contract, work: [Work], month: Month) {
  require one.agreement.value.covers(month) and is_same_through(one, other, month)
  claim if line(one, work, month) returns first and line(other, work, month) returns second {
    first == second
  }

  agreement.later_changes_alter_no_bill(one.agreement.value, other.agreement.value, work, month)
}

spec fn is_same_through(one: Contract, other: Contract, month: Month) -> Bool {
  one.id.value == other.id.value
    and agreement.is_same_before(
      one.agreement.value,
      other.agreement.value,
      calendar.number(month) + 1,
    )
}
