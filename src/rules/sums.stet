// A fact about sums, for the proofs that nothing is lost or counted twice.

// If each item has exactly one owner, then the owners' subtotals add up to the items' total.
pub proof fn by_owner<Owner: Exact, Item: Exact>(
  owners: [Owner],
  items: [Item],
  id_of: fn(Owner) -> Int,
  owner_of: fn(Item) -> Int,
  subtotal: fn(Owner) -> Int,
  value: fn(Item) -> Int,
) {
  require every item in items { owners.count(owner => id_of(owner) == owner_of(item)) == 1 }
  require every owner in owners {
    subtotal(owner)
      == items.sum(item => if owner_of(item) == id_of(owner) { value(item) } else { 0 })
  }

  claim owners.sum(subtotal) == items.sum(value)

  prove every item in items {
    owners.sum(owner => if owner_of(item) == id_of(owner) { value(item) } else { 0 })
      == value(item) * owners.count(owner => id_of(owner) == owner_of(item))
  } by {
    sum_scaled(
      owners,
      value(item),
      owner => if id_of(owner) == owner_of(item) { 1 } else { 0 },
      owner => if owner_of(item) == id_of(owner) { value(item) } else { 0 },
    )
  }

  sum_by_rows_or_columns(
    owners,
    items,
    (owner, item) => if owner_of(item) == id_of(owner) { value(item) } else { 0 },
    subtotal,
    value,
  )
}
