// Finds the jobs that would mend something by digging alone, and the date for each.
import ../advice/suggestion { Suggestion }
import ../advice/trial { Idea }
import ../days { Day }
import ../no_dig
import ../plan { Booking, StreetPlan }
import ../span { Span }
import ../works { Policy, Street }
import ./outlook { Outlook, is_misplaced, room_to_move }
import ./short_cuts
import ./vicinity

fn troubles_among(bookings: [Booking]) -> Int { bookings.sum(it => trial.troubles(it, bookings)) }

// The day nearest to its request on which a job could dig alone, and mend something without harm to
// itself. `rest` is how the other jobs would then be booked, whichever day it has.
fn day_alone(
  was: Booking,
  current: StreetPlan,
  rest: [Booking],
  policy: Policy,
  today: Int,
) -> Day? {
  others = current.bookings().filter(it => it.job.id != was.job.id)
  helps_others = troubles_among(rest) < troubles_among(others)
  open = Span { from: was.turn.from, to: was.turn.to + policy.resurfacing_days }
  ahead = Outlook(was, current, open, rest)
  var counts = List<Int>()
  if room_to_move([was], today) is some(room) {
    for count in room.from..room.to {
      mends = helps_others or is_misplaced(was) or ahead.ends_a_clash(count)
      if count != 0 and mends and ahead.allows(count) { counts.push(count) }
    }
  }

  // It may always keep the date that it has, and its trench may then be filled in sooner.
  flags_left = no_dig.flags(was.job, open, current.street.pavings).size
  mends_in_place = helps_others or flags_left < was.flags.size or ahead.ends_a_clash(0)
  if mends_in_place and not ahead.makes_a_clash(0) { counts.push(0) }

  counts
    .filter_map(count => Day.of(was.turn.from + count))
    .min_by(day => ((day - was.job.requested).abs(), day))
}

// Marks the job to dig alone, on the date nearest to its request that mends something.
fn for_job(current: StreetPlan, was: Booking, policy: Policy, today: Int) -> Suggestion? {
  if not was.job.can_merge() { return none }
  id = was.job.id
  own = try current.dig_with(id)
  near = vicinity.around(current, own, own.opening.jobs.filter(it => it.id != id), policy)
  staying = near.street.jobs.filter(it => it.id != id)
  if short_cuts.strands_a_job(near, staying, policy) or troubles_among(near.bookings()) == 0 {
    return none
  }

  rest = plan.coordinated(Street { ..near.street, jobs: staying }, policy)
  if not trial.is_harmless(near, rest, today) { return none }
  day = try day_alone(was, near, rest.bookings(), policy, today)
  trial.try_out(
    near,
    Idea { movers: [was.job], adjustments: [:move_job(id, day), :mark(id)] },
    policy,
    today,
  )
}

pub fn find(current: StreetPlan, policy: Policy, today: Int) -> List<Suggestion> {
  current.bookings().filter_map(booking => for_job(current, booking, policy, today))
}
