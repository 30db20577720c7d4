// What's promised of every suggestion. None of this is built: trial.stet has the checks that run,
// which are proved to agree with it.
import ../no_dig
import ../plan { Booking, StreetPlan }
import ../warnings/clashes
import ../works { Job, Paving, Policy }
import ./suggestion { Suggestion }

// How far a dig gets in a project's way, exempt or not: 2 if its trench is open while the pavers
// are there, 1 if it only cuts their new surface, and otherwise 0.
pub spec fn intrusion(booking: Booking, paving: Paving) -> Int {
  if not no_dig.digs_protected_road(booking.job, booking.open, paving) { return 0 }
  if booking.open.from < paving.start + paving.work_days { 2 } else { 1 }
}

// The job already clashed with each job that it clashes with now.
pub spec fn has_no_new_clash(
  was: Booking,
  earlier: [Booking],
  now: Booking,
  later: [Booking],
) -> Bool {
  every other in later {
    if clashes.is_clash(now, other) {
      any same in earlier { same.job.id == other.job.id and clashes.is_clash(was, same) }
    }
  }
}

spec fn is_leeway_broken(booking: Booking) -> Bool {
  (booking.turn.from - booking.job.requested).abs() > booking.job.leeway
}

// A suggestion makes no new flag, clash or broken leeway. Any job that it moves ends up with no
// flags and within its leeway, and isn't moved into or out of the past. Issued jobs and the
// repaving stay as they are.
pub spec fn does_no_harm(before: StreetPlan, later: StreetPlan, today: Int) -> Bool {
  later.street.pavings == before.street.pavings and every now in later.bookings() {
    any was in before.bookings() {
      was.job.id == now.job.id
        and (not was.job.is_issued() or now == was)
        and (not is_leeway_broken(now) or is_leeway_broken(was))
        and (every paving in now.flags { was.flags.has(paving) })
        and (every paving in before.street.pavings {
          intrusion(now, paving) <= intrusion(was, paving)
        })
        and has_no_new_clash(was, before.bookings(), now, later.bookings())
        and if now.turn != was.turn {
          now.flags.size == 0
            and (now.turn.from - now.job.requested).abs() <= now.job.leeway
            and min(now.turn.from, was.turn.from) >= today
        }
    }
  }
}

// What the page says of a suggestion is true of the plan that it leads to, and it's a gain.
pub spec fn is_as_shown(shown: Suggestion, before: StreetPlan, later: StreetPlan) -> Bool {
  lead = shown.movers.first() else return false
  shown.saving == plan.cents_charged(before) - plan.cents_charged(later)
    and shown.flags_cleared == plan.flags_raised(before) - plan.flags_raised(later)
    and shown.clashes_mended
      == clashes.pairs_among(before.bookings()) - clashes.pairs_among(later.bookings())
    and shown.leeways_mended
      == before.bookings().count(is_leeway_broken) - later.bookings().count(is_leeway_broken)
    and shown.from.street_id == before.street.id
    and (shown.saving > 0
      or shown.flags_cleared > 0
      or shown.clashes_mended > 0
      or shown.leeways_mended > 0)
    and before.bookings().any(it => it.job.id == lead.id and it.turn == shown.from.period)
    and later.bookings().any(it => it.job.id == lead.id and it.turn == shown.to.period)
    and later.digs.any(
      dig => dig.opening.has(lead.id)
        and are_partners(shown.partners, shown.movers, dig.opening.jobs)
    )
}

// The partners are just the opening's other jobs that dig some of the same road as one that's
// moved.
pub spec fn are_partners(partners: [Job], movers: [Job], opening: [Job]) -> Bool {
  opaque
  every job: Job {
    meets = movers.any(it => it.stretch.common(job.stretch) is not none)
    partners.has(job) == (opening.has(job) and meets and movers.all(it => it.id != job.id))
  }
}

pub spec fn is_good_advice(
  found: Suggestion,
  current: StreetPlan,
  policy: Policy,
  today: Int,
) -> Bool {
  opaque
  if plan.after(current, found.adjustments, policy) returns later {
    does_no_harm(current, later, today) and is_as_shown(found, current, later)
  }
}
