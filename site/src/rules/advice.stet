// Looks for moves that would let jobs share a trench, or take them out of a no-dig period.
import ./clashes
import ./moves { Footprint, Handle }
import ./no_dig
import ./plan { Booking, Dig, StreetPlan }
import ./register { Move }
import ./span { Span }
import ./works { Job, Paving, Policy }

pub data Suggestion {
  moves: List<Move>,
  // The jobs that are picked up, deepest first, and the others in the opening that they land in.
  movers: List<Job>,
  others: List<Job>,
  // Those of the others that dig some of the same road as a mover.
  partners: List<Job>,
  from: Footprint,
  to: Footprint,
  flags_cleared: Int,
  saving: Int,
  // How far all the street's jobs would be from the dates that they asked for.
  days_shifted: Int,
}

// How far a dig gets in a project's way, exempt or not: 2 if its trench is open while the pavers
// are there, 1 if it only cuts their new surface, and otherwise 0.
spec fn intrusion(booking: Booking, paving: Paving) -> Int {
  if not no_dig.digs_protected_road(booking.job, booking.open, paving) { return 0 }
  if booking.open.from < paving.start + paving.work_days { 2 } else { 1 }
}

// The job already clashed with each issued job that it clashes with now.
spec fn has_no_new_clash(was: Booking, earlier: [Booking], now: Booking, later: [Booking]) -> Bool {
  every issued in later {
    if clashes.is_clash(now, issued) {
      any same in earlier { same.job.id == issued.job.id and clashes.is_clash(was, same) }
    }
  }
}

// A suggestion makes no new flag or clash. Any job that it moves ends up with no flags and within
// its leeway, and isn't moved into or out of the past. The repaving stays as it is.
pub spec fn does_no_harm(before: StreetPlan, later: StreetPlan, today: Int) -> Bool {
  later.street.pavings == before.street.pavings and every now in later.bookings() {
    any was in before.bookings() {
      was.job.id == now.job.id
        and (every paving in now.flags { was.flags.has(paving) })
        and (every paving in before.street.pavings {
          intrusion(now, paving) <= intrusion(was, paving)
        })
        and has_no_new_clash(was, before.bookings(), now, later.bookings())
        and if now.turn != was.turn {
          now.flags.size == 0
            and (now.turn.from - now.job.requested).abs() <= now.job.leeway
            and min(now.turn.from, was.turn.from) >= today
        }
    }
  }
}

// An exemption lifts a flag, so flags alone wouldn't show this.
fn intrudes_further(was: Booking, now: Booking, paving: Paving) -> Bool {
  claim result == (intrusion(now, paving) > intrusion(was, paving))

  if not no_dig.cuts_into(now.job, now.open, paving) { return false }
  repaving = no_dig.repaving_days(paving)
  not no_dig.cuts_into(was.job, was.open, paving)
    or (now.open.overlaps(repaving) and not was.open.overlaps(repaving))
}

fn clashes_anew(was: Booking, earlier: [Booking], now: Booking, later: [Booking]) -> Bool {
  claim result == not has_no_new_clash(was, earlier, now, later)

  known = clashes.find(was, earlier)
  clashes.find(now, later).any(issued => known.all(it => it.job.id != issued.job.id))
}

fn is_acceptable(was: Booking, now: Booking, pavings: [Paving], today: Int) -> Bool {
  if pavings.any(paving => intrudes_further(was, now, paving)) { return false }
  if now.turn == was.turn { return now.flags.all(paving => was.flags.has(paving)) }
  if was.turn.from < today or now.turn.from < today { return false }
  now.flags.is_empty() and not now.is_past_leeway()
}

fn is_harmless(before: StreetPlan, later: StreetPlan, today: Int) -> Bool {
  claim result == does_no_harm(before, later, today)

  (earlier, booked, pavings) = (before.bookings(), later.bookings(), before.street.pavings)
  later.street.pavings == pavings and booked.all(now => {
    earlier.any(
      was => was.job.id == now.job.id
        and is_acceptable(was, now, pavings, today)
        and not clashes_anew(was, earlier, now, booked)
    )
  })
}

// What the page says of a suggestion is true of the plan that it leads to, and it's a gain.
pub spec fn is_as_shown(shown: Suggestion, before: StreetPlan, later: StreetPlan) -> Bool {
  lead = shown.movers.first() else return false
  shown.saving == plan.cents_charged(before) - plan.cents_charged(later)
    and shown.flags_cleared == plan.flags_raised(before) - plan.flags_raised(later)
    and shown.from.street_id == before.street.id
    and (shown.saving > 0 or shown.flags_cleared > 0)
    and before.bookings().any(it => it.job.id == lead.id and it.turn == shown.from.period)
    and later.bookings().any(it => it.job.id == lead.id and it.turn == shown.to.period)
    and later.digs.any(
      dig => dig.opening.has(lead.id)
        and are_partners(shown.partners, shown.movers, dig.opening.jobs)
    )
}

// The partners are just the opening's other jobs that dig some of the same road as one that's
// moved.
spec fn are_partners(partners: [Job], movers: [Job], opening: [Job]) -> Bool {
  opaque
  every job: Job {
    meets = movers.any(it => it.stretch.common(job.stretch) is not none)
    partners.has(job) == (opening.has(job) and meets and movers.all(it => it.id != job.id))
  }
}

pub spec fn is_good_advice(
  found: Suggestion,
  current: StreetPlan,
  policy: Policy,
  today: Int,
) -> Bool {
  opaque
  if moves.after(current, found.moves, policy) returns later {
    does_no_harm(current, later, today) and is_as_shown(found, current, later)
  }
}

// Some jobs that could be picked up together, and a number of days by which to try moving them.
data Idea { handle: Handle, movers: List<Job>, count: Int }

// The first days that are worth trying: just before or after the work in another opening that's
// within reach, and for a flagged job, the date that it asked for or just clear of any repaving or
// issued trench.
fn starts_to_try(
  current: StreetPlan,
  own: Dig,
  movers: [Booking],
  policy: Policy,
  today: Int,
) -> List<Int> {
  work_days = movers.sum(it => it.job.work_days)
  lead = movers[0].job
  reach = Span { from: lead.requested - lead.leeway, to: lead.requested + lead.leeway + work_days }
  var starts = List<Int>()
  for other in current.digs {
    if other.opening.is_issued() { continue }
    if other.opening.has(lead.id) or not other.opening.days.is_within(0, reach) { continue }
    if not other.opening.shares_road_with(own.opening) { continue }
    starts.push(other.opening.days.from - work_days)
    starts.push(other.opening.days.to - policy.resurfacing_days)
  }

  if movers.all(it => it.flags.is_empty()) { return starts }
  starts.push(max(lead.requested, today))
  for paving in current.street.pavings {
    if not movers.any(it => it.job.stretch.overlaps(paving.stretch)) { continue }
    starts.push(paving.start - work_days - policy.resurfacing_days)
    no_dig_days = no_dig.no_dig_days(paving)
    starts.push(no_dig_days.to)

    // An exempt job only has to wait for the pavers to leave.
    if movers.any(it => no_dig.exemption_for(it.job, paving) is not none) {
      starts.push(no_dig_days.from)
    }
  }

  for other in current.bookings() {
    is_near = other.job.is_issued() and other.open.is_within(policy.resurfacing_days, reach)
    if is_near and movers.any(it => it.job.stretch.overlaps(other.job.stretch)) {
      starts.push(other.open.from - work_days - policy.resurfacing_days)
      starts.push(other.open.to)
    }
  }

  starts
}

// An opening moves as a whole, but a flagged job may also leave its opening.
fn ideas(current: StreetPlan, policy: Policy, today: Int) -> List<Idea> {
  var found = List<Idea>()
  for dig in current.digs {
    if dig.opening.is_issued() { continue }
    var groups: List<(Handle, List<Booking>)> = [(:opening(dig.opening.jobs[0].id), dig.bookings)]
    for booking in dig.bookings {
      if dig.opening.is_shared() and not booking.flags.is_empty() {
        groups.push((:job(booking.job.id), [booking]))
      }
    }

    for (handle, group) in groups {
      for start in starts_to_try(current, dig, group, policy, today) {
        found.push(Idea {
          handle,
          movers: group.map(it => it.job),
          count: start - group[0].turn.from,
        })
      }
    }
  }

  found
}

// It's none if the idea would do harm, or would neither clear a flag nor save money.
fn try_out(current: StreetPlan, idea: Idea, policy: Policy, today: Int) -> Suggestion? {
  claim if result is some(found) { is_good_advice(found, current, policy, today) }

  chosen = try moves.shift(current, idea.handle, idea.count)
  later = moves.after(current, chosen, policy)
  flags_cleared = current.flag_count() - later.flag_count()
  saving = current.cost() - later.cost()
  if (flags_cleared <= 0 and saving <= 0) or not is_harmless(current, later, today) { return none }

  lead = idea.movers[0].id
  landing = try later.dig_with(lead)
  others = landing.opening.jobs.filter(job => idea.movers.all(it => it.id != job.id))
  partners = others.filter(job => idea.movers.any(it => it.stretch.overlaps(job.stretch)))
  prove later.digs.has(landing) and landing.opening.has(lead)
  prove are_partners(partners, idea.movers, landing.opening.jobs)
  Suggestion {
    moves: chosen,
    movers: idea.movers,
    others,
    partners,
    from: try moves.footprint(current, :job(lead)),
    to: try moves.footprint(later, :job(lead)),
    flags_cleared,
    saving,
    days_shifted: later.bookings().sum(it => it.shift().abs()),
  }
}

pub fn Suggestion.shift(self) -> Int { @to.period.from - @from.period.from }

pub fn Suggestion.involves(self, job_id: Int) -> Bool {
  @movers.any(it => it.id == job_id) or @others.any(it => it.id == job_id)
}

// Sorting by this puts the best first.
pub fn Suggestion.rank(self) -> (Int, Int, Int) { (-@flags_cleared, -@saving, @days_shifted) }

// Moving A to B is much the same as moving B to A, so only the better of the two is offered.
fn Suggestion.repeats(self, better: Suggestion) -> Bool {
  @movers[0].id == better.movers[0].id or (@movers + @others).all(job => better.involves(job.id))
}

// The best comes first.
pub fn suggestions(current: StreetPlan, policy: Policy, today: Int) -> List<Suggestion> {
  claim every found in result { is_good_advice(found, current, policy, today) }

  var useful =
    ideas(current, policy, today).filter_map(idea => try_out(current, idea, policy, today))
  useful.sort_by(it => it.rank())
  var kept = List<Suggestion>()
  for found in useful {
    if not kept.any(better => found.repeats(better)) { kept.push(found) }
  }

  kept
}
