// Looks for moves that would let jobs share a trench, or take them out of a no-dig period.
import ./integrity
import ./moves { Footprint, Handle }
import ./no_dig
import ./plan { Booking, Dig, StreetPlan }
import ./register { Move, Register, differs_only_at, is_moved }
import ./span { Span }
import ./works { Job, Policy, Street }

pub data Suggestion {
  moves: List<Move>,
  // The jobs that are picked up, deepest first, and the others in the opening that they land in.
  movers: List<Job>,
  partners: List<Job>,
  from: Footprint,
  to: Footprint,
  flags_cleared: Int,
  saving: Int,
  // How far all the street's jobs would be from the dates that they asked for.
  days_shifted: Int,
}

// A suggestion never raises a new flag. Any job that it moves ends up with no flags and within its
// leeway, and isn't moved into or out of the past.
spec fn does_no_harm(before: StreetPlan, later: StreetPlan, today: Int) -> Bool {
  every now in later.bookings() {
    any was in before.bookings() {
      was.job.id == now.job.id
        and (every paving in now.flags { was.flags.has(paving) })
        and if now.turn != was.turn {
          now.flags.size == 0
            and (now.turn.from - now.job.requested).abs() <= now.job.leeway
            and min(now.turn.from, was.turn.from) >= today
        }
    }
  }
}

fn is_acceptable(was: Booking, now: Booking, today: Int) -> Bool {
  if now.turn == was.turn { return now.flags.all(paving => was.flags.has(paving)) }
  if was.turn.from < today or now.turn.from < today { return false }
  now.flags.is_empty() and not now.is_past_leeway()
}

fn is_harmless(before: StreetPlan, later: StreetPlan, today: Int) -> Bool {
  claim result == does_no_harm(before, later, today)

  earlier = before.bookings()
  later.bookings()
    .all(now => earlier.any(was => was.job.id == now.job.id and is_acceptable(was, now, today)))
}

// What the page says of a suggestion is true of the plan that it leads to, and it's a gain.
spec fn is_as_shown(shown: Suggestion, before: StreetPlan, later: StreetPlan) -> Bool {
  lead = shown.movers.first() else return false
  shown.saving == plan.cents_charged(before) - plan.cents_charged(later)
    and shown.flags_cleared == plan.flags_raised(before) - plan.flags_raised(later)
    and (shown.saving > 0 or shown.flags_cleared > 0)
    and before.bookings().any(it => it.job.id == lead.id and it.turn == shown.from.period)
    and later.bookings().any(it => it.job.id == lead.id and it.turn == shown.to.period)
}

// Some jobs that could be picked up together, and a number of days by which to try moving them.
data Idea { handle: Handle, movers: List<Job>, count: Int }

// The first days that are worth trying: just before or after the work in another opening that's
// within reach, and just clear of a repaving project.
fn starts_to_try(current: StreetPlan, own: Dig, movers: [Booking], policy: Policy) -> List<Int> {
  work_days = movers.sum(it => it.job.work_days)
  lead = movers[0].job
  reach = Span { from: lead.requested - lead.leeway, to: lead.requested + lead.leeway + work_days }
  var starts = List<Int>()
  for other in current.digs {
    if other.opening.has(lead.id) or not other.opening.days.is_within(0, reach) { continue }
    if not other.opening.shares_road_with(own.opening) { continue }
    starts.push(other.opening.days.from - work_days)
    starts.push(other.opening.days.to - policy.resurfacing_days)
  }

  for paving in movers.flat_map(it => it.flags) {
    starts.push(paving.start - work_days - policy.resurfacing_days)
    starts.push(no_dig.no_dig_days(paving).to)
  }

  starts
}

// An opening moves as a whole, but a flagged job may also leave its opening.
fn ideas(current: StreetPlan, policy: Policy) -> List<Idea> {
  var found = List<Idea>()
  for dig in current.digs {
    var groups: List<(Handle, List<Booking>)> = [(:opening(dig.opening.jobs[0].id), dig.bookings)]
    for booking in dig.bookings {
      if dig.opening.is_shared() and not booking.flags.is_empty() {
        groups.push((:job(booking.job.id), [booking]))
      }
    }

    for (handle, group) in groups {
      for start in starts_to_try(current, dig, group, policy) {
        found.push(Idea {
          handle,
          movers: group.map(it => it.job),
          count: start - group[0].turn.from,
        })
      }
    }
  }

  found
}

// It's none if the idea would do harm, or would neither clear a flag nor save money.
fn try_out(current: StreetPlan, idea: Idea, policy: Policy, today: Int) -> Suggestion? {
  claim if result is some(found) {
    later = moves.after(current, found.moves, policy)
    does_no_harm(current, later, today) and is_as_shown(found, current, later)
  }

  chosen = try moves.shift(current, idea.handle, idea.count)
  later = moves.after(current, chosen, policy)
  flags_cleared = current.flag_count() - later.flag_count()
  saving = current.cost() - later.cost()
  if (flags_cleared <= 0 and saving <= 0) or not is_harmless(current, later, today) { return none }

  lead = idea.movers[0].id
  Suggestion {
    moves: chosen,
    movers: idea.movers,
    partners: (try later.dig_with(lead)).opening.jobs.filter(
      job => idea.movers.all(it => it.id != job.id)
    ),
    from: try moves.footprint(current, :job(lead)),
    to: try moves.footprint(later, :job(lead)),
    flags_cleared,
    saving,
    days_shifted: later.bookings().sum(it => it.shift().abs()),
  }
}

pub fn Suggestion.shift(self) -> Int { @to.period.from - @from.period.from }

pub fn Suggestion.involves(self, job_id: Int) -> Bool {
  @movers.any(it => it.id == job_id) or @partners.any(it => it.id == job_id)
}

// Sorting by this puts the best first.
pub fn Suggestion.rank(self) -> (Int, Int, Int) { (-@flags_cleared, -@saving, @days_shifted) }

// Moving A to B is much the same as moving B to A, so only the better of the two is offered.
fn Suggestion.repeats(self, better: Suggestion) -> Bool {
  @movers[0].id == better.movers[0].id or (@movers + @partners).all(job => better.involves(job.id))
}

// The best comes first.
pub fn suggestions(current: StreetPlan, policy: Policy, today: Int) -> List<Suggestion> {
  claim every found in result {
    later = moves.after(current, found.moves, policy)
    does_no_harm(current, later, today) and is_as_shown(found, current, later)
  }

  var useful = ideas(current, policy).filter_map(idea => try_out(current, idea, policy, today))
  useful.sort_by(it => it.rank())
  var kept = List<Suggestion>()
  for found in useful {
    if not kept.any(better => found.repeats(better)) { kept.push(found) }
  }

  kept
}

fn plan_at(register: Register, at: Size) -> StreetPlan {
  plan.coordinated(register.streets[at], register.policy)
}

// The date may have changed since the suggestion was drawn, or another tab may have changed the
// street. So this returns false, and changes nothing, unless it would still be offered.
pub fn follow(edit register: Register, shown: Suggestion, today: Int) -> Bool {
  claim register.streets.size == (old register).streets.size
  claim result == any at, street in (old register).streets {
    street.id == shown.from.street_id
      and suggestions(plan_at(old register, at), (old register).policy, today).has(shown)
  }

  claim if not result { identical(register, old register) }

  // Its street gets the very plan that was checked, and no other street changes.
  claim every at, street in (old register).streets {
    if result and street.id == shown.from.street_id {
      before = plan_at(old register, at)
      if moves.after(before, shown.moves, register.policy) returns checked {
        plan_at(register, at) == checked
          and does_no_harm(before, checked, today)
          and is_as_shown(shown, before, checked)
      }
    } else {
      register.streets[at] == street
    }
  }

  at = register.streets.find_where(it => it.id == shown.from.street_id) else return false
  current = plan_at(register, at)
  if not suggestions(current, register.policy, today).has(shown) { return false }
  prove current.street == register.streets[at]
  prove does_no_harm(current, moves.after(current, shown.moves, register.policy), today)
  prove is_as_shown(shown, current, moves.after(current, shown.moves, register.policy))
  register.move_within(at, shown.moves)
  prove if moves.after(current, shown.moves, register.policy) returns checked {
    identical(plan_at(register, at), checked)
  }

  prove every other, street in (old register).streets {
    (street.id == shown.from.street_id) == (other == at)
  }

  true
}

// Each job asks for the same date, with the same leeway, in both plans.
spec fn has_same_terms(one: StreetPlan, other: StreetPlan) -> Bool {
  every a in one.bookings() {
    every b in other.bookings() {
      a.job.id != b.job.id or (a.job.requested == b.job.requested and a.job.leeway == b.job.leeway)
    }
  }
}

proof fn harmless_steps_add_up(
  first: StreetPlan,
  middle: StreetPlan,
  last: StreetPlan,
  today: Int,
) {
  require does_no_harm(first, middle, today) and does_no_harm(middle, last, today)
  require has_same_terms(middle, last)
  claim does_no_harm(first, last, today)
}

proof fn moves_keep_the_terms(before: StreetPlan, later: StreetPlan, chosen: [Move]) {
  spec jobs = before.street.jobs

  require integrity.have_different_ids(jobs)

  require plan.books_just(before.digs, jobs) and plan.books_just(later.digs, later.street.jobs)
  require is_moved(before.street, later.street, chosen)

  claim has_same_terms(before, later)
}

// All the moves together have done no more harm than any one of them may, and none is left to make.
spec fn is_coordinated(was: Street, now: Street, policy: Policy, today: Int) -> Bool {
  opaque
  if plan.coordinated(was, policy) returns before {
    if plan.coordinated(now, policy) returns later {
      does_no_harm(before, later, today)
        and if suggestions(later, policy, today) returns left { left.is_empty() }
    }
  }
}

// Takes the street's best suggestion until there are none. That ends, since each one leaves fewer
// flags, or as many flags and a lower cost.
fn follow_all_at(edit register: Register, at: Size, today: Int) {
  require at < register.streets.size
  claim differs_only_at(old register, register, at)
  claim is_coordinated((old register).streets[at], register.streets[at], register.policy, today)

  var current = plan_at(register, at)
  spec start = current
  while suggestions(current, register.policy, today).first() is some(best) {
    invariant differs_only_at(old register, register, at)
    invariant identical(current, plan_at(register, at))
    invariant current.street == register.streets[at]
      and plan.books_just(current.digs, current.street.jobs)
    invariant does_no_harm(start, current, today)

    later = moves.after(current, best.moves, register.policy)
    proof integrity.job_ids_differ_on_a_street(register.streets, at)
    proof moves_keep_the_terms(current, later, best.moves)
    proof harmless_steps_add_up(start, current, later, today)
    register.move_within(at, best.moves)
    current = later
  }
}

pub fn follow_all(edit register: Register, today: Int) {
  claim register.streets.size == (old register).streets.size
    and register.policy == (old register).policy
  claim every at, street in register.streets {
    is_coordinated((old register).streets[at], street, register.policy, today)
  }

  for at in 0..register.streets.size {
    invariant every other, street in register.streets {
      was = (old register).streets[other]
      if other < at { is_coordinated(was, street, register.policy, today) } else { street == was }
    }

    follow_all_at(edit register, at, today)
  }
}
