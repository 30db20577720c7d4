// Works out which dates could mend a clash or a broken leeway, or clear a flag. These are only
// proposals, and advice.stet tries each one before it's offered.
import ./advice/trial
import ./clashes
import ./days { Day }
import ./forecast
import ./no_dig
import ./plan { Booking, Dig, StreetPlan }
import ./span { Span }
import ./works { Job, Policy }

// What a job would meet if it were moved. Each span is a run of moves, in days.
data Outlook {
  // It would clash with a job that it's now clear of.
  new_clashes: List<Span>,
  // It would still have one of its clashes.
  old_clashes: List<Span>,
  // It would be flagged, or further in the way of some repaving.
  repaving: List<Span>,
}

// The moves that would have the trench open on one of those days.
fn moves_onto(open: Span, period: Span) -> Span {
  Span { from: period.from - open.to + 1, to: period.to - open.from }
}

// `open` is the job's trench before it's moved, and `others` are the jobs that it can't merge with.
fn outlook(was: Booking, current: StreetPlan, open: Span, others: [Booking]) -> Outlook {
  known = clashes.find(was, current.bookings())
  var found = Outlook { new_clashes: [], old_clashes: [], repaving: [] }
  for other in others {
    if other.job.id == was.job.id or not other.job.stretch.overlaps(was.job.stretch) { continue }
    is_known = known.any(it => it.job.id == other.job.id)
    edit runs = if is_known { found.old_clashes } else { found.new_clashes }
    runs.push(moves_onto(open, other.open))
  }

  for paving in current.street.pavings {
    if not paving.stretch.overlaps(was.job.stretch) { continue }
    may_stay = no_dig.exemption_for(was.job, paving) is not none
      and no_dig.cuts_into(was.job, was.open, paving)
    period = if may_stay { no_dig.repaving_days(paving) } else { no_dig.protected_days(paving) }
    found.repaving.push(moves_onto(open, period))
  }

  found
}

fn Outlook.allows(self, count: Int) -> Bool {
  not @new_clashes.any(it => it.has(count)) and not @repaving.any(it => it.has(count))
}

fn Outlook.ends_a_clash(self, count: Int) -> Bool { @old_clashes.any(it => not it.has(count)) }

// Any move that does no harm mends this.
fn is_misplaced(booking: Booking) -> Bool {
  booking.is_past_leeway() or not booking.flags.is_empty()
}

// The moves that keep every one of the jobs within its leeway, and out of the past.
fn room_to_move(group: [Booking], today: Int) -> Span? {
  if group.any(it => it.turn.from < today) { return none }
  from = try group.map(it => max(it.job.requested - it.job.leeway, today) - it.turn.from).max()
  last = try group.map(it => it.job.requested + it.job.leeway - it.turn.from).min()
  if from <= last { Span { from, to: last + 1 } } else { none }
}

// The moves of a whole opening that would mend something and do no harm, unless it then merged with
// another. The shortest comes first.
pub fn moves_of(dig: Dig, current: StreetPlan, today: Int) -> List<Int> {
  bookings = current.bookings()
  needs_moving = dig.bookings.any(it => is_misplaced(it))
  if not needs_moving and dig.bookings.all(it => clashes.find(it, bookings).is_empty()) {
    return []
  }

  room = room_to_move(dig.bookings, today) else return []

  others = bookings.filter(it => not (it.job.can_merge() and dig.opening.jobs[0].can_merge()))
  outlooks = dig.bookings.map(it => outlook(it, current, it.open, others))
  var counts = List<Int>()
  for count in room.from..room.to {
    mends = needs_moving or outlooks.any(it => it.ends_a_clash(count))
    if mends and outlooks.all(it => it.allows(count)) { counts.push(count) }
  }

  counts.sorted_by(count => count.abs())
}

pub fn troubles_among(bookings: [Booking]) -> Int {
  bookings.sum(it => trial.troubles(it, bookings))
}

// Whether one of these jobs would get a new date that's beyond its leeway, if they were all that
// merged.
pub fn strands_a_job(current: StreetPlan, jobs: [Job], policy: Policy) -> Bool {
  starts = forecast.starts(jobs, policy)
  current.bookings().any(was => {
    start = starts.get(was.job.id) else return false
    start != was.turn.from and (start - was.job.requested).abs() > was.job.leeway
  })
}

// The day nearest to its request on which a job could dig alone, and mend something without harm to
// itself. `rest` is how the other jobs would then be booked, whichever day it has.
pub fn day_alone(
  was: Booking,
  current: StreetPlan,
  rest: [Booking],
  policy: Policy,
  today: Int,
) -> Day? {
  others = current.bookings().filter(it => it.job.id != was.job.id)
  helps_others = troubles_among(rest) < troubles_among(others)
  open = Span { from: was.turn.from, to: was.turn.to + policy.resurfacing_days }
  ahead = outlook(was, current, open, rest)
  var counts = List<Int>()
  if room_to_move([was], today) is some(room) {
    for count in room.from..room.to {
      mends = helps_others or is_misplaced(was) or ahead.ends_a_clash(count)
      if count != 0 and mends and ahead.allows(count) { counts.push(count) }
    }
  }

  // It may always keep the date that it has, and its trench may then be filled in sooner.
  flags_left = no_dig.flags(was.job, open, current.street.pavings).size
  mends_in_place = helps_others or flags_left < was.flags.size or ahead.ends_a_clash(0)
  if mends_in_place and not ahead.new_clashes.any(it => it.has(0)) { counts.push(0) }

  counts
    .filter_map(count => Day.of(was.turn.from + count))
    .min_by(day => ((day - was.job.requested).abs(), day))
}
