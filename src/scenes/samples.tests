// Terms and roundings for the server's tests to send. They don't use the server's own types, so
// that the tests notice if a name changes in its JSON. A field that's none isn't sent.
import json { Json }

pub type Amount = Decimal(2)

pub data Terms is Json {
  kind: Text,
  rate: Amount? = none,
  fee: Amount? = none,
  estimated_minutes: Int? = none,
  monthly_fee: Amount? = none,
  included_minutes: Int? = none,
  overage_rate: Amount? = none,
  rollover_months: Int? = none,
  rollover_cap_minutes: Int? = none,
}

pub const hourly = Terms { kind: "hourly", rate: 120 }
pub const half_rate = Terms { ..hourly, rate: 50 }  // Half of the usual target
pub const project = Terms { kind: "fixed", fee: 900, estimated_minutes: 600 }

pub const monthly = Terms {
  kind: "retainer",
  monthly_fee: 1000,
  included_minutes: 600,
  overage_rate: 90,
  rollover_months: 1,
}

pub const rolling = Terms { ..monthly, overage_rate: 120, rollover_months: 2 }
pub const raised = Terms { ..rolling, monthly_fee: 1200, overage_rate: 150 }

pub data Rounding is Json { increment_minutes: Int? = none, direction: Text? = none }

pub fn in_steps_of(minutes: Int) -> Rounding { Rounding { increment_minutes: minutes } }

// The last four months that are over when a test begins.
pub const last_four: [Str] = ["2026-11", "2026-12", "2027-01", "2027-02"]
