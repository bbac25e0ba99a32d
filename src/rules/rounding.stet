// How a contract turns the minutes of one piece of work into the minutes that are billed.
import json { Json }
import sql { Row }

pub const minutes_in_a_day = 1440

// The length of an entry, or of a billing increment.
pub type Length = Int where 1 <= it <= minutes_in_a_day

// The length of a piece of work, which can pass midnight but not the end of a month.
pub type Span = Int where 1 <= it <= 31 * minutes_in_a_day

pub type Direction = up | nearest | down
pub data Rounding is Json, Row { increment_minutes: Length = 1, direction: Direction = :up }
pub Direction is Row

// The fields of a Rounding that a change or a trial sets.
pub data PartialRounding { increment_minutes: Length? = none, direction: Direction? = none }

pub PartialRounding is Json {
  null_is_none = false
  version = 2

  // A change that was saved with a whole Rounding keeps both fields. Its column has no versions,
  // but both were always written, so it reads just as this says.
  fn upgrade(take old: Rounding) -> PartialRounding {
    PartialRounding { increment_minutes: old.increment_minutes, direction: old.direction }
  }
}

pub fn Rounding.billed_minutes(self, worked: Span) -> Size {
  claim result % @increment_minutes == 0
  claim match @direction {
    :up => worked <= result < worked + @increment_minutes
    :down => worked - @increment_minutes < result <= worked
    :nearest => -@increment_minutes < 2 * (result - worked) <= @increment_minutes
  }

  // However it's rounded, work that fills its increments is billed as it is.
  claim if worked % @increment_minutes == 0 { result == worked }

  slack = match @direction {
    :up => @increment_minutes - 1
    :nearest => @increment_minutes / 2
    :down => 0
  }

  (worked + slack) / @increment_minutes * @increment_minutes
}
