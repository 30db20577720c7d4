// Ways to try an idea, or to drop it, without planning the whole street again.
import ../adjustments
import ../advice/suggestion { Suggestion }
import ../advice/trial { Idea }
import ../plan { StreetPlan }
import ../works { Job, Policy, Street }
import ./forecast
import ./vicinity

// Whether one of these jobs would get a new date that's beyond its leeway, if they were all that
// merged.
pub fn strands_a_job(current: StreetPlan, jobs: [Job], policy: Policy) -> Bool {
  starts = forecast.starts(jobs, policy)
  current.bookings().any(was => {
    start = starts.get(was.job.id) else return false
    start != was.turn.from and (start - was.job.requested).abs() > was.job.leeway
  })
}

// Tries the idea on just the part of the street that it could affect.
pub fn try_nearby(current: StreetPlan, idea: Idea, policy: Policy, today: Int) -> Suggestion? {
  own = try current.dig_with(idea.movers[0].id)
  changed =
    adjustments.applied(Street { ..current.street, jobs: own.opening.jobs }, idea.adjustments).jobs
  near = vicinity.around(current, own, changed, policy)
  if strands_a_job(near, adjustments.applied(near.street, idea.adjustments).jobs, policy) {
    return none
  }

  trial.try_out(near, idea, policy, today)
}
