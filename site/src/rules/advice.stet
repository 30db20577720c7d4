// Looks for moves that would let jobs share a trench, take them out of a no-dig period, or mend a
// clash or a broken leeway.
import ./clashes
import ./mending
import ./moves { Footprint, Handle }
import ./no_dig
import ./plan { Booking, Dig, StreetPlan }
import ./register { Move }
import ./span { Span }
import ./vicinity
import ./works { Job, Paving, Policy, Street }

pub data Suggestion {
  moves: List<Move>,
  // The jobs that are picked up, deepest first, and the others in the opening that they land in.
  movers: List<Job>,
  others: List<Job>,
  // Those of the others that dig some of the same road as a mover.
  partners: List<Job>,
  // The jobs that would have fewer flags or clashes, or be back within their leeway.
  helped: List<Job>,
  from: Footprint,
  to: Footprint,
  flags_cleared: Int,
  clashes_mended: Int,
  leeways_mended: Int,
  saving: Int,
  // How much further, in all, the jobs would be from the dates that they asked for.
  days_shifted: Int,
}

// How far a dig gets in a project's way, exempt or not: 2 if its trench is open while the pavers
// are there, 1 if it only cuts their new surface, and otherwise 0.
spec fn intrusion(booking: Booking, paving: Paving) -> Int {
  if not no_dig.digs_protected_road(booking.job, booking.open, paving) { return 0 }
  if booking.open.from < paving.start + paving.work_days { 2 } else { 1 }
}

// The job already clashed with each job that it clashes with now.
spec fn has_no_new_clash(was: Booking, earlier: [Booking], now: Booking, later: [Booking]) -> Bool {
  every other in later {
    if clashes.is_clash(now, other) {
      any same in earlier { same.job.id == other.job.id and clashes.is_clash(was, same) }
    }
  }
}

spec fn is_leeway_broken(booking: Booking) -> Bool {
  (booking.turn.from - booking.job.requested).abs() > booking.job.leeway
}

// A suggestion makes no new flag, clash or broken leeway. Any job that it moves ends up with no
// flags and within its leeway, and isn't moved into or out of the past. Issued jobs and the
// repaving stay as they are.
pub spec fn does_no_harm(before: StreetPlan, later: StreetPlan, today: Int) -> Bool {
  later.street.pavings == before.street.pavings and every now in later.bookings() {
    any was in before.bookings() {
      was.job.id == now.job.id
        and (not was.job.is_issued() or now == was)
        and (not is_leeway_broken(now) or is_leeway_broken(was))
        and (every paving in now.flags { was.flags.has(paving) })
        and (every paving in before.street.pavings {
          intrusion(now, paving) <= intrusion(was, paving)
        })
        and has_no_new_clash(was, before.bookings(), now, later.bookings())
        and if now.turn != was.turn {
          now.flags.size == 0
            and (now.turn.from - now.job.requested).abs() <= now.job.leeway
            and min(now.turn.from, was.turn.from) >= today
        }
    }
  }
}

// An exemption lifts a flag, so flags alone wouldn't show this.
fn intrudes_further(was: Booking, now: Booking, paving: Paving) -> Bool {
  claim result == (intrusion(now, paving) > intrusion(was, paving))

  if not no_dig.cuts_into(now.job, now.open, paving) { return false }
  repaving = no_dig.repaving_days(paving)
  not no_dig.cuts_into(was.job, was.open, paving)
    or (now.open.overlaps(repaving) and not was.open.overlaps(repaving))
}

fn clashes_anew(was: Booking, earlier: [Booking], now: Booking, later: [Booking]) -> Bool {
  claim result == not has_no_new_clash(was, earlier, now, later)

  known = clashes.find(was, earlier)
  clashes.find(now, later).any(other => known.all(it => it.job.id != other.job.id))
}

fn is_acceptable(was: Booking, now: Booking, pavings: [Paving], today: Int) -> Bool {
  if was.job.is_issued() and now != was { return false }
  if now.is_past_leeway() and not was.is_past_leeway() { return false }
  if pavings.any(paving => intrudes_further(was, now, paving)) { return false }
  if now.turn == was.turn { return now.flags.all(paving => was.flags.has(paving)) }
  if was.turn.from < today or now.turn.from < today { return false }
  now.flags.is_empty() and not now.is_past_leeway()
}

fn is_harmless(before: StreetPlan, later: StreetPlan, today: Int) -> Bool {
  claim result == does_no_harm(before, later, today)

  (earlier, booked, pavings) = (before.bookings(), later.bookings(), before.street.pavings)
  later.street.pavings == pavings and booked.all(now => {
    earlier.any(
      was => was.job.id == now.job.id
        and is_acceptable(was, now, pavings, today)
        and not clashes_anew(was, earlier, now, booked)
    )
  })
}

// What the page says of a suggestion is true of the plan that it leads to, and it's a gain.
pub spec fn is_as_shown(shown: Suggestion, before: StreetPlan, later: StreetPlan) -> Bool {
  lead = shown.movers.first() else return false
  shown.saving == plan.cents_charged(before) - plan.cents_charged(later)
    and shown.flags_cleared == plan.flags_raised(before) - plan.flags_raised(later)
    and shown.clashes_mended
      == clashes.pairs_among(before.bookings()) - clashes.pairs_among(later.bookings())
    and shown.leeways_mended
      == before.bookings().count(is_leeway_broken) - later.bookings().count(is_leeway_broken)
    and shown.from.street_id == before.street.id
    and (shown.saving > 0
      or shown.flags_cleared > 0
      or shown.clashes_mended > 0
      or shown.leeways_mended > 0)
    and before.bookings().any(it => it.job.id == lead.id and it.turn == shown.from.period)
    and later.bookings().any(it => it.job.id == lead.id and it.turn == shown.to.period)
    and later.digs.any(
      dig => dig.opening.has(lead.id)
        and are_partners(shown.partners, shown.movers, dig.opening.jobs)
    )
}

// The partners are just the opening's other jobs that dig some of the same road as one that's
// moved.
spec fn are_partners(partners: [Job], movers: [Job], opening: [Job]) -> Bool {
  opaque
  every job: Job {
    meets = movers.any(it => it.stretch.common(job.stretch) is not none)
    partners.has(job) == (opening.has(job) and meets and movers.all(it => it.id != job.id))
  }
}

pub spec fn is_good_advice(
  found: Suggestion,
  current: StreetPlan,
  policy: Policy,
  today: Int,
) -> Bool {
  opaque
  if moves.after(current, found.moves, policy) returns later {
    does_no_harm(current, later, today) and is_as_shown(found, current, later)
  }
}

// Some jobs that could be picked up together, and the moves to try with them.
data Idea { movers: List<Job>, moves: List<Move> }

// The first days that are worth trying: just before or after the work in another opening that's
// within reach, and for a flagged job, the date that it asked for or just clear of any repaving or
// trench that it can't share.
fn starts_to_try(
  current: StreetPlan,
  own: Dig,
  movers: [Booking],
  policy: Policy,
  today: Int,
) -> List<Int> {
  work_days = movers.sum(it => it.job.work_days)
  lead = movers[0].job
  reach = Span { from: lead.requested - lead.leeway, to: lead.requested + lead.leeway + work_days }
  var starts = List<Int>()
  for other in current.digs {
    if not lead.can_merge() or not other.opening.jobs[0].can_merge() { continue }
    if other.opening.has(lead.id) or not other.opening.days.is_within(0, reach) { continue }
    if not other.opening.shares_road_with(own.opening) { continue }
    starts.push(other.opening.days.from - work_days)
    starts.push(other.opening.days.to - policy.resurfacing_days)
  }

  if movers.all(it => it.flags.is_empty()) { return starts }
  starts.push(max(lead.requested, today))
  for paving in current.street.pavings {
    if not movers.any(it => it.job.stretch.overlaps(paving.stretch)) { continue }
    starts.push(paving.start - work_days - policy.resurfacing_days)
    no_dig_days = no_dig.no_dig_days(paving)
    starts.push(no_dig_days.to)

    // An exempt job only has to wait for the pavers to leave.
    if movers.any(it => no_dig.exemption_for(it.job, paving) is not none) {
      starts.push(no_dig_days.from)
    }
  }

  for other in current.bookings() {
    if other.job.id == lead.id or (lead.can_merge() and other.job.can_merge()) { continue }
    is_near = other.open.is_within(policy.resurfacing_days, reach)
    if is_near and movers.any(it => it.job.stretch.overlaps(other.job.stretch)) {
      starts.push(other.open.from - work_days - policy.resurfacing_days)
      starts.push(other.open.to)
    }
  }

  starts
}

// An opening moves as a whole, but a flagged job may also leave its opening.
fn ideas(current: StreetPlan, policy: Policy, today: Int) -> List<Idea> {
  var found = List<Idea>()
  for dig in current.digs {
    if dig.opening.is_issued() { continue }
    var groups: List<(Handle, List<Booking>)> = [(:opening(dig.opening.jobs[0].id), dig.bookings)]
    for booking in dig.bookings {
      if dig.opening.is_shared() and not booking.flags.is_empty() {
        groups.push((:job(booking.job.id), [booking]))
      }
    }

    for (handle, group) in groups {
      for start in starts_to_try(current, dig, group, policy, today) {
        chosen = moves.shift(current, handle, start - group[0].turn.from) else continue
        found.push(Idea { movers: group.map(it => it.job), moves: chosen })
      }
    }
  }

  found
}

fn helped(earlier: [Booking], booked: [Booking]) -> List<Job> {
  left = Map.of(booked, now => (now.job.id, mending.troubles(now, booked)))
  earlier.filter(was => left[was.job.id] < mending.troubles(was, earlier)).map(was => was.job)
}

// It's none if the idea would do harm, or would do no good.
fn try_out(current: StreetPlan, idea: Idea, policy: Policy, today: Int) -> Suggestion? {
  claim if result is some(found) { is_good_advice(found, current, policy, today) }

  later = moves.after(current, idea.moves, policy)
  if not is_harmless(current, later, today) { return none }
  (earlier, booked) = (current.bookings(), later.bookings())
  flags_cleared = current.flag_count() - later.flag_count()
  clashes_mended = clashes.pair_count(earlier) - clashes.pair_count(booked)
  leeways_mended =
    earlier.count(it => it.is_past_leeway()) - booked.count(it => it.is_past_leeway())
  saving = current.cost() - later.cost()
  if flags_cleared <= 0 and clashes_mended <= 0 and leeways_mended <= 0 and saving <= 0 {
    return none
  }

  lead = idea.movers[0].id
  landing = try later.dig_with(lead)
  others = landing.opening.jobs.filter(job => idea.movers.all(it => it.id != job.id))
  partners = others.filter(job => idea.movers.any(it => it.stretch.overlaps(job.stretch)))
  prove later.digs.has(landing) and landing.opening.has(lead)
  prove are_partners(partners, idea.movers, landing.opening.jobs)
  Suggestion {
    moves: idea.moves,
    movers: idea.movers,
    others,
    partners,
    helped: helped(earlier, booked),
    from: try moves.footprint(current, :job(lead)),
    to: try moves.footprint(later, :job(lead)),
    flags_cleared,
    clashes_mended,
    leeways_mended,
    saving,
    days_shifted: booked.sum(it => it.shift().abs()) - earlier.sum(it => it.shift().abs()),
  }
}

// The same, on just the part of the street that the idea could affect.
fn try_nearby(current: StreetPlan, idea: Idea, policy: Policy, today: Int) -> Suggestion? {
  own = try current.dig_with(idea.movers[0].id)
  changed = register.moved(Street { ..current.street, jobs: own.opening.jobs }, idea.moves).jobs
  near = vicinity.around(current, own, changed, policy)
  if mending.strands_a_job(near, register.moved(near.street, idea.moves).jobs, policy) {
    return none
  }

  try_out(near, idea, policy, today)
}

// The shortest move of the whole opening that mends something. There are two if it can go either
// way.
fn least_moves(current: StreetPlan, dig: Dig, policy: Policy, today: Int) -> List<Suggestion> {
  var least = List<Suggestion>(), distance: Int? = none
  if dig.opening.is_issued() { return least }
  for count in mending.moves_of(dig, vicinity.along(current, dig.opening.stretch()), today) {
    if distance is some(shortest) and count.abs() > shortest { break }
    chosen = moves.shift(current, :opening(dig.opening.jobs[0].id), count) else continue
    idea = Idea { movers: copy dig.opening.jobs, moves: chosen }
    if try_nearby(current, idea, policy, today) is some(found)
        and found.flags_cleared + found.mended() > 0 {
      least.push(found)
      distance = count.abs()
    }
  }

  least
}

// Marks the job to dig alone, on the date nearest to its request that mends something.
fn marking(current: StreetPlan, was: Booking, policy: Policy, today: Int) -> Suggestion? {
  if not was.job.can_merge() { return none }
  id = was.job.id
  own = try current.dig_with(id)
  near = vicinity.around(current, own, own.opening.jobs.filter(it => it.id != id), policy)
  staying = near.street.jobs.filter(it => it.id != id)
  if mending.strands_a_job(near, staying, policy) or mending.troubles_among(near.bookings()) == 0 {
    return none
  }

  rest = plan.coordinated(Street { ..near.street, jobs: staying }, policy)
  if not is_harmless(near, rest, today) { return none }
  day = try mending.day_alone(was, near, rest.bookings(), policy, today)
  try_out(near, Idea { movers: [was.job], moves: [:job(id, day), :mark(id)] }, policy, today)
}

// Whether it marks the job that it picks up.
pub fn Suggestion.marks(self) -> Bool { @moves.any(it => it is :mark(_)) }

pub fn Suggestion.mended(self) -> Int { @clashes_mended + @leeways_mended }

pub fn Suggestion.shift(self) -> Int { @to.period.from - @from.period.from }

pub fn Suggestion.involves(self, job_id: Int) -> Bool {
  @movers.any(it => it.id == job_id) or @others.any(it => it.id == job_id)
}

// Sorting by this puts the best first.
pub fn Suggestion.rank(self) -> (Int, Int, Int, Bool, Int, Int) {
  metres_marked = if @marks() { @from.stretch.size() } else { 0 }
  (-@flags_cleared, -@mended(), -@saving, @marks(), @days_shifted, metres_marked)
}

// Moving A to B is much the same as moving B to A, so only the better of the two is offered.
fn Suggestion.repeats(self, better: Suggestion) -> Bool {
  @movers[0].id == better.movers[0].id or (@movers + @others).all(job => better.involves(job.id))
}

fn search(current: StreetPlan, policy: Policy, today: Int) -> List<Suggestion> {
  var useful =
    ideas(current, policy, today).filter_map(idea => try_nearby(current, idea, policy, today))
  for dig in current.digs { useful.append(least_moves(current, dig, policy, today)) }
  useful.append(current.bookings().filter_map(it => marking(current, it, policy, today)))
  useful.sort_by(it => it.rank())
  var kept = List<Suggestion>()
  for found in useful {
    if not kept.any(better => found.repeats(better)) { kept.push(found) }
  }

  kept
}

// The best comes first. Whatever the search finds is tried again on the whole street.
pub fn suggestions(current: StreetPlan, policy: Policy, today: Int) -> List<Suggestion> {
  claim every found in result { is_good_advice(found, current, policy, today) }

  search(current, policy, today)
    .filter_map(it => try_out(current, Idea { movers: it.movers, moves: it.moves }, policy, today))
}
