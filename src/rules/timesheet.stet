// Finds the switches between clients, and adds up logged time by month.
import sql { Row }
import time { Date, TimeOfDay }
import ./calendar { MonthNumber }
import ./rounding { Length, Rounding, Span, minutes_in_a_day }

// All that the arithmetic needs of an entry.
pub data Work {
  contract_id: Int,
  day: Date,
  start: TimeOfDay,
  minutes: Length,
  billable: Bool,
  is_switch: Bool = false,
}

pub Work is Row { skip is_switch }

pub data ClientWork is Row { client_id: Int, work: Work }

// Marks each entry that follows another client's on the same day. `timeline` is all of a
// freelancer's entries, in order of time.
pub fn with_switches(timeline: [ClientWork]) -> List<Work> {
  claim result.size == timeline.size
  claim every at, entry in result {
    Work { ..timeline[at].work, is_switch: entry.is_switch } == entry
  }

  claim every at, entry in result {
    entry.is_switch
      == (at > 0
        and timeline[at - 1].work.day == entry.day
        and timeline[at - 1].client_id != timeline[at].client_id)
  }

  // A client who had the day to themselves bears no switch.
  claim every at, entry in result {
    if entry.is_switch {
      any other in timeline {
        other.work.day == entry.day and other.client_id != timeline[at].client_id
      }
    }
  }

  List.filled_by(timeline.size, at => {
    ClientWork { client_id, work } = timeline[at]
    is_switch = timeline.get(at - 1) is some(last)
      and last.work.day == work.day
      and last.client_id != client_id
    Work { ..work, is_switch }
  })
}

// Billable work that's rounded as one: an entry, and those that carry it on past each midnight.
// Its `start` is in minutes from the beginning of its month.
data Piece { contract_id: Int, month_number: MonthNumber, start: Size, minutes: Span }

fn Work.piece(self) -> Piece {
  Piece {
    contract_id: @contract_id,
    month_number: calendar.number(@day.year_month()),
    start: (@day.day - 1) * minutes_in_a_day + @start.hour * 60 + @start.minute,
    minutes: @minutes,
  }
}

fn Piece.runs_into(self, next: Piece) -> Bool {
  @contract_id == next.contract_id
    and @month_number == next.month_number
    and @start + @minutes == next.start
    and next.start % minutes_in_a_day == 0
}

fn billable_pieces(work: [Work]) -> List<Piece> {
  claim result == pieces_of(work)

  var pieces = List<Piece>()
  for entry in work {
    if not entry.billable { continue }
    next = entry.piece()
    if pieces.last() is some(last) and last.runs_into(next) {
      pieces[pieces.size - 1].minutes += next.minutes
    } else {
      pieces.push(next)
    }
  }

  pieces
}

// `worked` and `unbilled` are minutes as they were logged, and `billed` is minutes after rounding.
pub data Tally { worked: Size = 0, unbilled: Size = 0, billed: Size = 0, switches: Size = 0 }

// A tally for each month that has a rounding, beginning with `first`. Work in other months is left
// out. `work` is in order of time.
pub fn by_month(work: [Work], roundings: [Rounding], first: MonthNumber) -> List<Tally> {
  claim result.size == roundings.size

  // Rounding has no part in the minutes worked.
  claim every at, tally in result { tally.worked == worked_in(work, first + at) }
  claim every at, tally in result { tally.unbilled == unbilled_in(work, first + at) }
  claim every at, tally in result { tally.billed == billed_in(work, roundings[at], first + at) }
  claim every at, tally in result { tally.switches == switches_in(work, first + at) }

  var months = List.filled(roundings.size, Tally {})
  for done, entry in work {
    invariant every at, tally in months {
      tally.worked == worked_in(work[..done], first + at)
        and tally.unbilled == unbilled_in(work[..done], first + at)
        and tally.billed == 0
        and tally.switches == switches_in(work[..done], first + at)
    }

    edit tally = months.get(calendar.number(entry.day.year_month()) - first) else continue
    tally.worked += entry.minutes
    if entry.is_switch { tally.switches += 1 }
    if not entry.billable { tally.unbilled += entry.minutes }
  }

  pieces = billable_pieces(work)
  for done, piece in pieces {
    invariant every at, tally in months {
      tally.worked == worked_in(work, first + at)
        and tally.unbilled == unbilled_in(work, first + at)
        and tally.billed == billed_for(pieces[..done], roundings[at], first + at)
        and tally.switches == switches_in(work, first + at)
    }

    at = piece.month_number - first
    edit tally = months.get(at) else continue
    tally.billed += roundings[at].billed_minutes(piece.minutes)
  }

  months
}

// Within a month, work that's split at each midnight is billed as its minutes would be in one
// piece.
pub proof fn split_work_is_rounded_once(
  parts: [Work],
  whole: Span,
  rounding: Rounding,
  month_number: MonthNumber,
) {
  require every part in parts { part.billable and month_number_of(part) == month_number }
  require every at in 1..parts.size { meet_at_midnight(parts[at - 1], parts[at]) }
  require whole == parts.sum(part => part.minutes)
  claim billed_in(parts, rounding, month_number) == rounding.billed_minutes(whole)

  parts_make_one_piece(parts)
}

proof fn parts_make_one_piece(parts: [Work]) {
  require parts.size > 0, every part in parts { part.billable }
  require every at in 1..parts.size { meet_at_midnight(parts[at - 1], parts[at]) }
  claim pieces_of(parts) is [piece]
    and piece.minutes == parts.sum(part => part.minutes)
    and ends_with(piece, parts[parts.size - 1])

  if parts.size > 1 { parts_make_one_piece(parts[..parts.size - 1]) }
}

// Nothing else is rounded together.
pub proof fn other_work_is_rounded_apart(
  earlier: [Work],
  later: [Work],
  rounding: Rounding,
  month_number: MonthNumber,
) {
  require are_apart(earlier, later)
  claim billed_in(earlier + later, rounding, month_number)
    == billed_in(earlier, rounding, month_number) + billed_in(later, rounding, month_number)

  pieces_stay_apart(earlier, later)
}

proof fn pieces_stay_apart(earlier: [Work], later: [Work]) {
  require are_apart(earlier, later)
  claim pieces_of(earlier + later) == pieces_of(earlier) + pieces_of(later)

  if later.size > 0 { pieces_stay_apart(earlier, later[..later.size - 1]) }
}

pub proof fn only_billable_time_is_billed(
  work: [Work],
  rounding: Rounding,
  month_number: MonthNumber,
) {
  claim billed_in(work, rounding, month_number) == billed_in(billable(work), rounding, month_number)

  only_billable_time_makes_pieces(work)
}

proof fn only_billable_time_makes_pieces(work: [Work]) {
  claim pieces_of(work) == pieces_of(billable(work))

  if work.size > 0 { only_billable_time_makes_pieces(work[..work.size - 1]) }
}

// ## The terms of the claims

// All that a client may know of some work. A switch would tell of another client's.
pub spec fn billable(work: [Work]) -> [Work] {
  work.filter(entry => entry.billable).map(entry => Work { ..entry, is_switch: false })
}

pub spec fn work_on(work: [Work], contract_id: Int) -> [Work] {
  work.filter(entry => entry.contract_id == contract_id)
}

pub spec fn month_number_of(entry: Work) -> MonthNumber {
  (entry.day.year - 2000) * 12 + entry.day.month - 1
}

// One ends at midnight, and the other starts then, on the same contract and in the same month.
spec fn meet_at_midnight(one: Work, other: Work) -> Bool {
  one.contract_id == other.contract_id
    and one.start.hour * 60 + one.start.minute + one.minutes == 24 * 60
    and other.start.hour == 0
    and other.start.minute == 0
    and other.day.year == one.day.year
    and other.day.month == one.day.month
    and other.day.day == one.day.day + 1
}

spec fn are_apart(earlier: [Work], later: [Work]) -> Bool {
  every one in earlier {
    every other in later {
      not (one.billable and other.billable and meet_at_midnight(one, other))
    }
  }
}

pub spec fn worked_in(work: [Work], month_number: MonthNumber) -> Int {
  work.sum(entry => if month_number_of(entry) == month_number { entry.minutes } else { 0 })
}

pub spec fn unbilled_in(work: [Work], month_number: MonthNumber) -> Int {
  work.sum(entry => if month_number_of(entry) == month_number and not entry.billable {
    entry.minutes
  } else {
    0
  })
}

pub spec fn switches_in(work: [Work], month_number: MonthNumber) -> Int {
  work.count(entry => month_number_of(entry) == month_number and entry.is_switch)
}

pub spec fn billed_in(work: [Work], rounding: Rounding, month_number: MonthNumber) -> Int {
  billed_for(pieces_of(work), rounding, month_number)
}

spec fn billed_for(pieces: [Piece], rounding: Rounding, month_number: MonthNumber) -> Int {
  pieces.sum(piece => if piece.month_number == month_number {
    rounding.billed_minutes(piece.minutes)
  } else {
    0
  })
}

spec fn pieces_of(work: [Work]) -> [Piece] {
  claim if result.last() is some(piece) {
    any entry in work { ends_with(piece, entry) }
  }

  entry = work.last() else return []
  earlier = pieces_of(work[..work.size - 1])
  if not entry.billable { return earlier }
  if earlier.last() is some(last) and last.runs_into(entry.piece()) {
    return earlier[..earlier.size - 1] + [Piece { ..last, minutes: last.minutes + entry.minutes }]
  }

  earlier + [entry.piece()]
}

spec fn ends_with(piece: Piece, entry: Work) -> Bool {
  entry.billable
    and piece.contract_id == entry.contract_id
    and piece.month_number == month_number_of(entry)
    and piece.start + piece.minutes == entry.piece().start + entry.minutes
}
