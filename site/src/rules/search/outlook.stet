// Foresees which moves of a job would do harm or mend something, so that least_moves.stet and
// marking.stet needn't try every day of its leeway.
import ../no_dig
import ../plan { Booking, StreetPlan }
import ../span { Span }
import ../warnings/clashes

// What a job would meet if it were moved. Each span is a run of moves, in days.
pub type Outlook {
  // It would clash with a job that it's now clear of.
  new_clashes: List<Span>,
  // It would still have one of its clashes.
  old_clashes: List<Span>,
  // It would be flagged, or further in the way of some repaving.
  repaving: List<Span>,
}

// The moves that would have the trench open on one of those days.
fn moves_onto(open: Span, period: Span) -> Span {
  Span { from: period.from - open.to + 1, to: period.to - open.from }
}

// `open` is the job's trench before it's moved, and `others` are the jobs that it can't merge with.
pub fn Outlook.new(was: Booking, current: StreetPlan, open: Span, others: [Booking]) -> Outlook {
  known = clashes.find(was, current.bookings())
  var found = Outlook { new_clashes: [], old_clashes: [], repaving: [] }
  for other in others {
    if other.job.id == was.job.id or not other.job.stretch.overlaps(was.job.stretch) { continue }
    is_known = known.any(it => it.job.id == other.job.id)
    edit runs = if is_known { found.old_clashes } else { found.new_clashes }
    runs.push(moves_onto(open, other.open))
  }

  for paving in current.street.pavings {
    if not paving.stretch.overlaps(was.job.stretch) { continue }
    may_stay = no_dig.exemption_for(was.job, paving) is not none
      and no_dig.cuts_into(was.job, was.open, paving)
    period = if may_stay { no_dig.repaving_days(paving) } else { no_dig.protected_days(paving) }
    found.repaving.push(moves_onto(open, period))
  }

  found
}

pub fn Outlook.makes_a_clash(self, count: Int) -> Bool { @new_clashes.any(it => it.has(count)) }

pub fn Outlook.allows(self, count: Int) -> Bool {
  not @makes_a_clash(count) and not @repaving.any(it => it.has(count))
}

pub fn Outlook.ends_a_clash(self, count: Int) -> Bool { @old_clashes.any(it => not it.has(count)) }

// Any move that does no harm mends this.
pub fn is_misplaced(booking: Booking) -> Bool { booking.is_past_leeway() or booking.is_flagged() }

// The moves that keep every one of the jobs within its leeway, and out of the past.
pub fn room_to_move(group: [Booking], today: Int) -> Span? {
  if group.any(it => it.turn.from < today) { return none }
  from = try group.map(it => max(it.job.requested - it.job.leeway, today) - it.turn.from).max()
  last = try group.map(it => it.job.requested + it.job.leeway - it.turn.from).min()
  if from <= last { Span { from, to: last + 1 } } else { none }
}
