import ../helpers { Sketch, Small, jobs_from, street_with }
import ../plan

test "the forecast gives each job the date that merging does" (
  sketches: List<Sketch>,
  merge_gap: Small,
  resurfacing_days: Small,
) {
  (jobs, policy) = (jobs_from(sketches), Policy { merge_gap, resurfacing_days })
  planned = plan.coordinated(street_with(jobs), policy)
  expect starts(jobs, policy) == Map.of(planned.bookings(), it => (it.job.id, it.turn.from))
  expect groups(jobs, policy).map(it => (it.road, it.closed_days))
    == planned.digs.map(it => (it.opening.stretch(), it.opening.days.size()))
}
