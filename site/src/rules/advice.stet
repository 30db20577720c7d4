// Looks for moves that would let jobs share a trench, take them out of a no-dig period, or mend a
// clash or a broken leeway.
import ./advice/promises { is_good_advice }
import ./advice/suggestion { Suggestion }
import ./advice/trial { Idea, is_harmless, try_out }
import ./mending
import ./moves { Handle }
import ./no_dig
import ./plan { Booking, Dig, StreetPlan }
import ./register
import ./span { Span }
import ./vicinity
import ./works { Policy, Street }

// The first days that are worth trying: just before or after the work in another opening that's
// within reach, and for a flagged job, the date that it asked for or just clear of any repaving or
// trench that it can't share.
fn starts_to_try(
  current: StreetPlan,
  own: Dig,
  movers: [Booking],
  policy: Policy,
  today: Int,
) -> List<Int> {
  work_days = movers.sum(it => it.job.work_days)
  lead = movers[0].job
  reach = Span { from: lead.requested - lead.leeway, to: lead.requested + lead.leeway + work_days }
  var starts = List<Int>()
  for other in current.digs {
    if not lead.can_merge() or not other.opening.jobs[0].can_merge() { continue }
    if other.opening.has(lead.id) or not other.opening.days.is_within(0, reach) { continue }
    if not other.opening.shares_road_with(own.opening) { continue }
    starts.push(other.opening.days.from - work_days)
    starts.push(other.opening.days.to - policy.resurfacing_days)
  }

  if movers.all(it => it.flags.is_empty()) { return starts }
  starts.push(max(lead.requested, today))
  for paving in current.street.pavings {
    if not movers.any(it => it.job.stretch.overlaps(paving.stretch)) { continue }
    starts.push(paving.start - work_days - policy.resurfacing_days)
    no_dig_days = no_dig.no_dig_days(paving)
    starts.push(no_dig_days.to)

    // An exempt job only has to wait for the pavers to leave.
    if movers.any(it => no_dig.exemption_for(it.job, paving) is not none) {
      starts.push(no_dig_days.from)
    }
  }

  for other in current.bookings() {
    if other.job.id == lead.id or (lead.can_merge() and other.job.can_merge()) { continue }
    is_near = other.open.is_within(policy.resurfacing_days, reach)
    if is_near and movers.any(it => it.job.stretch.overlaps(other.job.stretch)) {
      starts.push(other.open.from - work_days - policy.resurfacing_days)
      starts.push(other.open.to)
    }
  }

  starts
}

// An opening moves as a whole, but a flagged job may also leave its opening.
fn ideas(current: StreetPlan, policy: Policy, today: Int) -> List<Idea> {
  var found = List<Idea>()
  for dig in current.digs {
    if dig.opening.is_issued() { continue }
    var groups: List<(Handle, List<Booking>)> = [(:opening(dig.opening.jobs[0].id), dig.bookings)]
    for booking in dig.bookings {
      if dig.opening.is_shared() and not booking.flags.is_empty() {
        groups.push((:job(booking.job.id), [booking]))
      }
    }

    for (handle, group) in groups {
      for start in starts_to_try(current, dig, group, policy, today) {
        chosen = moves.shift(current, handle, start - group[0].turn.from) else continue
        found.push(Idea { movers: group.map(it => it.job), moves: chosen })
      }
    }
  }

  found
}

// The same, on just the part of the street that the idea could affect.
fn try_nearby(current: StreetPlan, idea: Idea, policy: Policy, today: Int) -> Suggestion? {
  own = try current.dig_with(idea.movers[0].id)
  changed = register.moved(Street { ..current.street, jobs: own.opening.jobs }, idea.moves).jobs
  near = vicinity.around(current, own, changed, policy)
  if mending.strands_a_job(near, register.moved(near.street, idea.moves).jobs, policy) {
    return none
  }

  try_out(near, idea, policy, today)
}

// The shortest move of the whole opening that mends something. There are two if it can go either
// way.
fn least_moves(current: StreetPlan, dig: Dig, policy: Policy, today: Int) -> List<Suggestion> {
  var least = List<Suggestion>(), distance: Int? = none
  if dig.opening.is_issued() { return least }
  for count in mending.moves_of(dig, vicinity.along(current, dig.opening.stretch()), today) {
    if distance is some(shortest) and count.abs() > shortest { break }
    chosen = moves.shift(current, :opening(dig.opening.jobs[0].id), count) else continue
    idea = Idea { movers: copy dig.opening.jobs, moves: chosen }
    if try_nearby(current, idea, policy, today) is some(found)
        and found.flags_cleared + found.mended() > 0 {
      least.push(found)
      distance = count.abs()
    }
  }

  least
}

// Marks the job to dig alone, on the date nearest to its request that mends something.
fn marking(current: StreetPlan, was: Booking, policy: Policy, today: Int) -> Suggestion? {
  if not was.job.can_merge() { return none }
  id = was.job.id
  own = try current.dig_with(id)
  near = vicinity.around(current, own, own.opening.jobs.filter(it => it.id != id), policy)
  staying = near.street.jobs.filter(it => it.id != id)
  if mending.strands_a_job(near, staying, policy) or mending.troubles_among(near.bookings()) == 0 {
    return none
  }

  rest = plan.coordinated(Street { ..near.street, jobs: staying }, policy)
  if not is_harmless(near, rest, today) { return none }
  day = try mending.day_alone(was, near, rest.bookings(), policy, today)
  try_out(near, Idea { movers: [was.job], moves: [:job(id, day), :mark(id)] }, policy, today)
}

// Sorting by this puts the best first.
pub fn rank(found: Suggestion) -> (Int, Int, Int, Bool, Int, Int) {
  metres_marked = if found.marks() { found.from.stretch.size() } else { 0 }
  (
    -found.flags_cleared,
    -found.mended(),
    -found.saving,
    found.marks(),
    found.days_shifted,
    metres_marked,
  )
}

// Moving A to B is much the same as moving B to A, so only the better of the two is offered.
fn repeats(found: Suggestion, better: Suggestion) -> Bool {
  found.movers[0].id == better.movers[0].id
    or (found.movers + found.others).all(job => better.involves(job.id))
}

fn search(current: StreetPlan, policy: Policy, today: Int) -> List<Suggestion> {
  var useful =
    ideas(current, policy, today).filter_map(idea => try_nearby(current, idea, policy, today))
  for dig in current.digs { useful.append(least_moves(current, dig, policy, today)) }
  useful.append(current.bookings().filter_map(it => marking(current, it, policy, today)))
  useful.sort_by(it => rank(it))
  var kept = List<Suggestion>()
  for found in useful {
    if not kept.any(better => repeats(found, better)) { kept.push(found) }
  }

  kept
}

// The best comes first. Whatever the search finds is tried again on the whole street.
pub fn suggestions(current: StreetPlan, policy: Policy, today: Int) -> List<Suggestion> {
  claim every found in result { is_good_advice(found, current, policy, today) }

  search(current, policy, today)
    .filter_map(it => try_out(current, Idea { movers: it.movers, moves: it.moves }, policy, today))
}
