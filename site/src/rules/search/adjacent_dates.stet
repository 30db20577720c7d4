// Finds moves that put a job or an opening right beside other works: next to an opening that it
// could share, or just clear of what's in its way.
import ../advice/suggestion { Suggestion }
import ../advice/trial { Idea }
import ../moves { Handle }
import ../no_dig
import ../plan { Booking, Dig, StreetPlan }
import ../span { Span }
import ../works { Job, Policy }
import ./short_cuts

// Jobs that are picked up together, deepest first, and how the clerk would take hold of them.
data Movers { handle: Handle, bookings: List<Booking> }

fn Movers.lead(self) -> read Job { @bookings[0].job }

fn Movers.work_days(self) -> Int { @bookings.sum(it => it.job.work_days) }

fn Movers.digs_along(self, stretch: Span) -> Bool {
  @bookings.any(it => it.job.stretch.overlaps(stretch))
}

// The days on which they could be at work, going by the deepest job's leeway.
fn Movers.reach(self) -> Span {
  lead = @lead()
  Span { from: lead.requested - lead.leeway, to: lead.requested + lead.leeway + @work_days() }
}

// An opening moves as a whole, but a flagged job may also leave its opening.
fn movers_in(dig: Dig) -> List<Movers> {
  var found: List<Movers> = [Movers { handle: :opening(dig.opening.id()), bookings: dig.bookings }]
  for booking in dig.bookings {
    if dig.opening.is_shared() and booking.is_flagged() {
      found.push(Movers { handle: :job(booking.job.id), bookings: [booking] })
    }
  }

  found
}

// Just before and just after the work in each opening that's within reach.
fn starts_to_share(movers: Movers, own: Dig, current: StreetPlan, policy: Policy) -> List<Int> {
  (lead, reach) = (movers.lead(), movers.reach())
  var starts = List<Int>()
  for other in current.digs {
    if not lead.can_merge() or not other.opening.can_merge() { continue }
    if other.opening.has(lead.id) or not other.opening.days.is_within(0, reach) { continue }
    if not other.opening.shares_road_with(own.opening) { continue }
    starts.push(other.opening.days.from - movers.work_days())
    starts.push(other.opening.days.to - policy.resurfacing_days)
  }

  starts
}

// Just before each repaving project, and just after its no-dig period.
fn starts_clear_of_repaving(movers: Movers, current: StreetPlan, policy: Policy) -> List<Int> {
  var starts = List<Int>()
  for paving in current.street.pavings {
    if not movers.digs_along(paving.stretch) { continue }
    starts.push(paving.start - movers.work_days() - policy.resurfacing_days)
    no_dig_days = no_dig.no_dig_days(paving)
    starts.push(no_dig_days.to)

    // An exempt job only has to wait for the pavers to leave.
    if movers.bookings.any(it => no_dig.exemption_for(it.job, paving) is not none) {
      starts.push(no_dig_days.from)
    }
  }

  starts
}

// Just before and just after each trench within reach that they can't share.
fn starts_clear_of_trenches(movers: Movers, current: StreetPlan, policy: Policy) -> List<Int> {
  (lead, reach) = (movers.lead(), movers.reach())
  var starts = List<Int>()
  for other in current.bookings() {
    if other.job.id == lead.id or (lead.can_merge() and other.job.can_merge()) { continue }
    is_near = other.open.is_within(policy.resurfacing_days, reach)
    if is_near and movers.digs_along(other.job.stretch) {
      starts.push(other.open.from - movers.work_days() - policy.resurfacing_days)
      starts.push(other.open.to)
    }
  }

  starts
}

fn starts_to_try(
  movers: Movers,
  own: Dig,
  current: StreetPlan,
  policy: Policy,
  today: Int,
) -> List<Int> {
  var starts = starts_to_share(movers, own, current, policy)
  if movers.bookings.any(it => it.is_flagged()) {
    starts.push(max(movers.lead().requested, today))
    starts.append(starts_clear_of_repaving(movers, current, policy))
    starts.append(starts_clear_of_trenches(movers, current, policy))
  }

  starts
}

pub fn find(current: StreetPlan, policy: Policy, today: Int) -> List<Suggestion> {
  var ideas = List<Idea>()
  for dig in current.digs {
    if dig.opening.is_issued() { continue }
    for movers in movers_in(dig) {
      for start in starts_to_try(movers, dig, current, policy, today) {
        count = start - movers.bookings[0].turn.from
        chosen = moves.shift(current, movers.handle, count) else continue
        ideas.push(Idea { movers: movers.bookings.map(it => it.job), adjustments: chosen })
      }
    }
  }

  ideas.filter_map(idea => short_cuts.try_nearby(current, idea, policy, today))
}
