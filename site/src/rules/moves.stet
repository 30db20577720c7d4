// Turns "take this so many days along the calendar" into adjustments to the register.
import ./adjustments { Adjustment }
import ./days { Day }
import ./no_dig
import ./plan { StreetPlan }
import ./span { Span }
import ./works { Policy }

// What the clerk can take hold of. An opening is found by any of its jobs.
pub type Handle = job(Int) | opening(job_id: Int) | paving(Int)

pub data Footprint { street_id: Int, period: Span, stretch: Span }

// Where the thing is now. It's none if it isn't on this street.
pub fn footprint(current: StreetPlan, handle: Handle) -> Footprint? {
  street_id = current.street.id
  match handle {
    :job(id) => {
      booking = try current.booking(id)
      Footprint { street_id, period: booking.turn, stretch: booking.job.stretch }
    }
    :opening(job_id) => {
      dig = try current.dig_with(job_id)
      Footprint { street_id, period: dig.opening.days, stretch: dig.opening.stretch() }
    }
    :paving(id) => {
      paving = try current.street.pavings.first_where(it => it.id == id)
      Footprint { street_id, period: no_dig.repaving_days(paving), stretch: paving.stretch }
    }
  }
}

pub fn is_issued(current: StreetPlan, handle: Handle) -> Bool {
  match handle {
    :job(id) | :opening(id) => current.street.jobs.any(job => job.id == id and job.is_issued())
    :paving(_) => false
  }
}

// It's none if the thing is issued, or would leave the calendar.
pub fn shift(current: StreetPlan, handle: Handle, count: Int) -> List<Adjustment>? {
  if is_issued(current, handle) { return none }
  to = (try footprint(current, handle)).period.from + count
  var chosen = List<Adjustment>()
  match handle {
    :job(id) => chosen.push(:move_job(id, try Day.of(to)))
    :paving(id) => chosen.push(:move_paving(id, try Day.of(to)))
    :opening(job_id) => for job in (try current.dig_with(job_id)).opening.jobs {
      chosen.push(:move_job(job.id, try Day.of(job.pencilled + count)))
    }
  }

  chosen
}

// Whether a drop that leads to `later` should be saved. It isn't if the job only falls back into
// its old turn. Jobs can also merge with no change of turn, and then only their trenches' last days
// differ.
pub fn is_worth_keeping(before: StreetPlan, later: StreetPlan) -> Bool {
  before.street.pavings != later.street.pavings or before.bookings().any(booking => {
    now = later.booking(booking.job.id)
    now?.turn != booking.turn or now?.open != booking.open
  })
}

// Takes the thing `step` days along, and then on to the first date that it can have. So the arrow
// keys can take a job out of an opening, although a small move would leave it where it was.
pub fn nudge(current: StreetPlan, handle: Handle, step: Int, policy: Policy) -> List<Adjustment>? {
  require step != 0

  start = (try footprint(current, handle)).period.from
  direction = if step < 0 { -1 } else { 1 }
  var count = step
  loop {
    chosen = try shift(current, handle, count)
    landed = (try footprint(plan.after(current, chosen, policy), handle)).period.from
    if (landed - start) * direction > 0 { return chosen }
    count += direction
  }
}
