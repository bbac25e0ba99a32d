// How much one freelancer may store. A report reads all of it, so these also bound its cost.
import error
import settings
import server/rate

pub const max_clients = 1_000
pub const max_contracts = 1_000
pub const max_entries = 100_000
pub const max_changes = 50  // For each contract

// Fails if there's no room for one more.
pub fn check_room(stored: Int, most: Int) {
  if stored >= most {
    fail error.conflict("This account has no room for another.", code: "over_quota")
  }
}

// A write's reply is kept for a day in case it's retried, even if the write added no row. The
// default lets a full account be imported in one day, with nearly as many corrections.
pub data WriteLimit { per_day: Int }

pub fn write_limit() -> WriteLimit {
  WriteLimit { per_day: settings.int("WRITES_PER_DAY", 1, 1_000_000_000) else (2 * max_entries) }
}

// Fails with 429 once the caller has used up the day's writes. Each copy of the server counts its
// own.
pub fn count_write(caller: Str) { rate.enforce(write_rate(), caller) }

// Uses up a write if the caller has one left. A leaked token can't wait until tomorrow.
pub fn count_revocation(caller: Str) { _ = rate.spend(write_rate(), caller, 1) }

fn write_rate() -> rate.Rate {
  rate.Rate { name: "writes", n: settings.Given<WriteLimit>.get().per_day, per: 24h }
}
