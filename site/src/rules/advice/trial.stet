// Tries an idea out by the full rules, and makes a suggestion of it only if it keeps the promises.
import ../adjustments { Adjustment }
import ../moves
import ../no_dig
import ../plan { Booking, StreetPlan }
import ../warnings/clashes
import ../works { Job, Paving, Policy }
import ./promises { are_partners, does_no_harm, has_no_new_clash, intrusion, is_good_advice }
import ./suggestion { Suggestion }

// Some jobs that could be picked up together, and the adjustments to try with them.
pub data Idea { movers: List<Job>, adjustments: List<Adjustment> }

// An exemption lifts a flag, so flags alone wouldn't show this.
fn intrudes_further(was: Booking, now: Booking, paving: Paving) -> Bool {
  claim result == (intrusion(now, paving) > intrusion(was, paving))

  if not no_dig.cuts_into(now.job, now.open, paving) { return false }
  repaving = no_dig.repaving_days(paving)
  not no_dig.cuts_into(was.job, was.open, paving)
    or (now.open.overlaps(repaving) and not was.open.overlaps(repaving))
}

fn clashes_anew(was: Booking, earlier: [Booking], now: Booking, later: [Booking]) -> Bool {
  claim result == not has_no_new_clash(was, earlier, now, later)

  known = clashes.find(was, earlier)
  clashes.find(now, later).any(other => known.all(it => it.job.id != other.job.id))
}

fn is_acceptable(was: Booking, now: Booking, pavings: [Paving], today: Int) -> Bool {
  if was.job.is_issued() and now != was { return false }
  if now.is_past_leeway() and not was.is_past_leeway() { return false }
  if pavings.any(paving => intrudes_further(was, now, paving)) { return false }
  if now.turn == was.turn { return now.flags.all(paving => was.flags.has(paving)) }
  if was.turn.from < today or now.turn.from < today { return false }
  now.flags.is_empty() and not now.is_past_leeway()
}

pub fn is_harmless(before: StreetPlan, later: StreetPlan, today: Int) -> Bool {
  claim result == does_no_harm(before, later, today)

  (earlier, booked, pavings) = (before.bookings(), later.bookings(), before.street.pavings)
  later.street.pavings == pavings and booked.all(now => {
    earlier.any(
      was => was.job.id == now.job.id
        and is_acceptable(was, now, pavings, today)
        and not clashes_anew(was, earlier, now, booked)
    )
  })
}

// Its flags, its clashes and its broken leeway.
pub fn troubles(booking: Booking, bookings: [Booking]) -> Int {
  booking.flags.size
    + clashes.find(booking, bookings).size
    + (if booking.is_past_leeway() { 1 } else { 0 })
}

fn helped(earlier: [Booking], booked: [Booking]) -> List<Job> {
  left = Map.of(booked, now => (now.job.id, troubles(now, booked)))
  earlier.filter(was => left[was.job.id] < troubles(was, earlier)).map(was => was.job)
}

// It's none if the idea would do harm, or would do no good.
pub fn try_out(current: StreetPlan, idea: Idea, policy: Policy, today: Int) -> Suggestion? {
  claim if result is some(found) { is_good_advice(found, current, policy, today) }

  later = plan.after(current, idea.adjustments, policy)
  if not is_harmless(current, later, today) { return none }
  (earlier, booked) = (current.bookings(), later.bookings())
  flags_cleared = current.flag_count() - later.flag_count()
  clashes_mended = clashes.pair_count(earlier) - clashes.pair_count(booked)
  leeways_mended =
    earlier.count(it => it.is_past_leeway()) - booked.count(it => it.is_past_leeway())
  saving = current.cost() - later.cost()
  if flags_cleared <= 0 and clashes_mended <= 0 and leeways_mended <= 0 and saving <= 0 {
    return none
  }

  lead = idea.movers[0].id
  landing = try later.dig_with(lead)
  others = landing.opening.jobs.filter(job => idea.movers.all(it => it.id != job.id))
  partners = others.filter(job => idea.movers.any(it => it.stretch.overlaps(job.stretch)))
  prove later.digs.has(landing) and landing.opening.has(lead)
  prove are_partners(partners, idea.movers, landing.opening.jobs)
  Suggestion {
    adjustments: idea.adjustments,
    movers: idea.movers,
    others,
    partners,
    helped: helped(earlier, booked),
    from: try moves.footprint(current, :job(lead)),
    to: try moves.footprint(later, :job(lead)),
    flags_cleared,
    clashes_mended,
    leeways_mended,
    saving,
    days_shifted: booked.sum(it => it.shift().abs()) - earlier.sum(it => it.shift().abs()),
  }
}
