// Finds the switches between clients, and adds up logged time by month.
import sql { Row }
import time { Date, TimeOfDay, YearMonth }
import ./rounding { Length, Rounding, Span, minutes_in_a_day }

// All that the arithmetic needs of an entry.
pub data Work {
  contract_id: Int,
  day: Date,
  start: TimeOfDay,
  minutes: Length,
  billable: Bool,
  is_switch: Bool = false,
}

pub Work is Row { skip is_switch }

pub data ClientWork is Row { client_id: Int, work: Work }

// Marks each entry that follows another client's on the same day. `timeline` is all of a
// freelancer's entries, in order of time.
pub fn with_switches(timeline: [ClientWork]) -> List<Work> {
  claim result.size == timeline.size
  claim every at, entry in result {
    Work { ..timeline[at].work, is_switch: entry.is_switch } == entry
  }

  claim every at, entry in result {
    entry.is_switch
      == (at > 0
        and timeline[at - 1].work.day == entry.day
        and timeline[at - 1].client_id != timeline[at].client_id)
  }

  // A client who had the day to themselves bears no switch.
  claim every at, entry in result {
    if entry.is_switch {
      any other in timeline {
        other.work.day == entry.day and other.client_id != timeline[at].client_id
      }
    }
  }

  List.filled_by(timeline.size, at => {
    ClientWork { client_id, work } = timeline[at]
    is_switch = timeline.get(at - 1) is some(last)
      and last.work.day == work.day
      and last.client_id != client_id
    Work { ..work, is_switch }
  })
}

// Billable work that's rounded as one: an entry, and those that carry it on past each midnight.
// Its `start` is in minutes from the beginning of its month.
data Piece { contract_id: Int, month: YearMonth, start: Size, minutes: Span }

fn Work.piece(self) -> Piece {
  Piece {
    contract_id: @contract_id,
    month: @day.year_month(),
    start: (@day.day - 1) * minutes_in_a_day + @start.hour * 60 + @start.minute,
    minutes: @minutes,
  }
}

fn Piece.runs_into(self, next: Piece) -> Bool {
  @contract_id == next.contract_id
    and @month == next.month
    and @start + @minutes == next.start
    and next.start % minutes_in_a_day == 0
}

fn billable_pieces(work: [Work]) -> List<Piece> {
  claim result == pieces_of(work)

  var pieces = List<Piece>()
  for entry in work {
    if not entry.billable { continue }
    next = entry.piece()
    if pieces.last() is some(last) and last.runs_into(next) {
      pieces[pieces.size - 1].minutes += next.minutes
    } else {
      pieces.push(next)
    }
  }

  pieces
}

// `worked` and `unbilled` are minutes as they were logged, and `billed` is minutes after rounding.
pub data Tally { worked: Size = 0, unbilled: Size = 0, billed: Size = 0, switches: Size = 0 }

// A tally for each month that has a rounding, beginning with `first`. Work in other months is left
// out. `work` is in order of time.
pub fn by_month(work: [Work], roundings: [Rounding], first: YearMonth) -> List<Tally> {
  claim result.size == roundings.size

  // Rounding has no part in the minutes worked.
  claim every month, tally in result { tally.worked == worked_in(work, first, month) }
  claim every month, tally in result { tally.unbilled == unbilled_in(work, first, month) }
  claim every month, tally in result {
    tally.billed == billed_in(work, roundings[month], first, month)
  }

  claim every month, tally in result { tally.switches == switches_in(work, first, month) }

  var months = List.filled(roundings.size, Tally {})
  for at, entry in work {
    invariant every month, tally in months {
      tally.worked == worked_in(work[..at], first, month)
        and tally.unbilled == unbilled_in(work[..at], first, month)
        and tally.billed == 0
        and tally.switches == switches_in(work[..at], first, month)
    }

    edit tally = months.get(first.months_until(entry.day.year_month())) else continue
    tally.worked += entry.minutes
    if entry.is_switch { tally.switches += 1 }
    if not entry.billable { tally.unbilled += entry.minutes }
  }

  pieces = billable_pieces(work)
  for at, piece in pieces {
    invariant every month, tally in months {
      tally.worked == worked_in(work, first, month)
        and tally.unbilled == unbilled_in(work, first, month)
        and tally.billed == billed_for(pieces[..at], roundings[month], first, month)
        and tally.switches == switches_in(work, first, month)
    }

    month = first.months_until(piece.month)
    edit tally = months.get(month) else continue
    tally.billed += roundings[month].billed_minutes(piece.minutes)
  }

  months
}

// Within a month, work that's split at each midnight is billed as its minutes would be in one
// piece.
pub proof fn split_work_is_rounded_once(
  parts: [Work],
  whole: Span,
  rounding: Rounding,
  first: YearMonth,
  month: Int,
) {
  require every part in parts { part.billable and is_in(part, first, month) }
  require every at in 1..parts.size { meet_at_midnight(parts[at - 1], parts[at]) }
  require whole == parts.sum(part => part.minutes)
  claim billed_in(parts, rounding, first, month) == rounding.billed_minutes(whole)

  parts_make_one_piece(parts)
}

proof fn parts_make_one_piece(parts: [Work]) {
  require parts.size > 0, every part in parts { part.billable }
  require every at in 1..parts.size { meet_at_midnight(parts[at - 1], parts[at]) }
  claim pieces_of(parts) is [piece]
    and piece.minutes == parts.sum(part => part.minutes)
    and ends_with(piece, parts[parts.size - 1])

  if parts.size > 1 { parts_make_one_piece(parts[..parts.size - 1]) }
}

// Nothing else is rounded together.
pub proof fn other_work_is_rounded_apart(
  earlier: [Work],
  later: [Work],
  rounding: Rounding,
  first: YearMonth,
  month: Int,
) {
  require are_apart(earlier, later)
  claim billed_in(earlier + later, rounding, first, month)
    == billed_in(earlier, rounding, first, month) + billed_in(later, rounding, first, month)

  pieces_stay_apart(earlier, later)
}

proof fn pieces_stay_apart(earlier: [Work], later: [Work]) {
  require are_apart(earlier, later)
  claim pieces_of(earlier + later) == pieces_of(earlier) + pieces_of(later)

  if later.size > 0 { pieces_stay_apart(earlier, later[..later.size - 1]) }
}

pub proof fn only_billable_time_is_billed(
  work: [Work],
  rounding: Rounding,
  first: YearMonth,
  month: Int,
) {
  claim billed_in(work, rounding, first, month) == billed_in(billable(work), rounding, first, month)

  only_billable_time_makes_pieces(work)
}

proof fn only_billable_time_makes_pieces(work: [Work]) {
  claim pieces_of(work) == pieces_of(billable(work))

  if work.size > 0 { only_billable_time_makes_pieces(work[..work.size - 1]) }
}

// ## The terms of the claims

// All that a client may know of some work. A switch would tell of another client's.
pub spec fn billable(work: [Work]) -> [Work] {
  work.filter(entry => entry.billable).map(entry => Work { ..entry, is_switch: false })
}

pub spec fn work_on(work: [Work], contract_id: Int) -> [Work] {
  work.filter(entry => entry.contract_id == contract_id)
}

spec fn is_in(entry: Work, first: YearMonth, month: Int) -> Bool {
  entry.day.year * 12 + entry.day.month == first.year * 12 + first.month + month
}

// One ends at midnight, and the other starts then, on the same contract and in the same month.
spec fn meet_at_midnight(one: Work, other: Work) -> Bool {
  one.contract_id == other.contract_id
    and one.start.hour * 60 + one.start.minute + one.minutes == 24 * 60
    and other.start.hour == 0
    and other.start.minute == 0
    and other.day.year == one.day.year
    and other.day.month == one.day.month
    and other.day.day == one.day.day + 1
}

spec fn are_apart(earlier: [Work], later: [Work]) -> Bool {
  every one in earlier {
    every other in later {
      not (one.billable and other.billable and meet_at_midnight(one, other))
    }
  }
}

pub spec fn worked_in(work: [Work], first: YearMonth, month: Int) -> Int {
  work.sum(entry => if is_in(entry, first, month) { entry.minutes } else { 0 })
}

pub spec fn unbilled_in(work: [Work], first: YearMonth, month: Int) -> Int {
  work.sum(entry => if is_in(entry, first, month) and not entry.billable {
    entry.minutes
  } else {
    0
  })
}

pub spec fn billed_in(work: [Work], rounding: Rounding, first: YearMonth, month: Int) -> Int {
  billed_for(pieces_of(work), rounding, first, month)
}

spec fn billed_for(pieces: [Piece], rounding: Rounding, first: YearMonth, month: Int) -> Int {
  pieces.sum(piece => if first.months_until(piece.month) == month {
    rounding.billed_minutes(piece.minutes)
  } else {
    0
  })
}

spec fn pieces_of(work: [Work]) -> [Piece] {
  claim if result.last() is some(piece) {
    any entry in work { ends_with(piece, entry) }
  }

  entry = work.last() else return []
  earlier = pieces_of(work[..work.size - 1])
  if not entry.billable { return earlier }
  if earlier.last() is some(last) and last.runs_into(entry.piece()) {
    return earlier[..earlier.size - 1] + [Piece { ..last, minutes: last.minutes + entry.minutes }]
  }

  earlier + [entry.piece()]
}

spec fn ends_with(piece: Piece, entry: Work) -> Bool {
  entry.billable
    and piece.contract_id == entry.contract_id
    and piece.month == entry.day.year_month()
    and piece.start + piece.minutes == entry.piece().start + entry.minutes
}

pub spec fn switches_in(work: [Work], first: YearMonth, month: Int) -> Int {
  work.count(entry => is_in(entry, first, month) and entry.is_switch)
}
