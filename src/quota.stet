// How much one freelancer may store. A report reads all of it, so these also bound its cost.
import error

pub const max_clients = 1_000
pub const max_contracts = 1_000
pub const max_entries = 100_000

// Fails if there's no room for one more row.
pub fn check_room(stored: Int, most: Int) {
  if stored >= most {
    fail error.conflict("This account has no room for another.", code: "over_quota")
  }
}
