import ../advice { suggestions }
import ../helpers { day_zero, marked }
import ../works { Job }
import ./model { Scene, keeps_promises, mends_harmlessly, street_of, troubles_in }

fn with_job(before: StreetPlan, changed: Job, rules: Policy) -> StreetPlan {
  jobs = before.street.jobs.map(it => if it.id == changed.id { copy changed } else { copy it })
  plan.coordinated(Street { ..before.street, jobs }, rules)
}

// Lower is better.
fn score(later: StreetPlan, marked_metres: Int) -> (Int, Int, Int, Bool, Int, Int) {
  left = troubles_in(later)
  flags = left.count(it => it is :flag(_, _))
  days_out = later.bookings().sum(it => (it.turn.from - it.job.requested).abs())
  (flags, left.size - flags, later.cost(), marked_metres > 0, days_out, marked_metres)
}

test "each job's mark is on the model's date, and none beats the first suggestion" (scene: Scene) {
  set_time_limit(120s)
  rules = scene.policy()
  (before, today) = (plan.coordinated(street_of(scene), rules), scene.today())
  scores = suggestions(before, rules, today).map(it => {
    later = plan.after(before, it.adjustments, rules)
    expect keeps_promises(before, later, today)
    expect it.flags_cleared + it.mended() == troubles_in(before).size - troubles_in(later).size
    marks = later.street.jobs.filter(
      job => job.digs_alone
        and before.street.jobs.any(was => was.id == job.id and not was.digs_alone)
    )
    expect marks.map(job => job.id) == if it.marks() { [it.movers[0].id] } else { [] }
    score(later, marks.sum(job => job.stretch.size()))
  })

  expect scores.is_sorted()
  for was in before.bookings().filter(it => it.job.permit is none and not it.job.digs_alone) {
    every_day =
      List.filled_by(200, i => day_zero - 30 + i).sorted_by(day => (day - was.job.requested).abs())
    nearest = every_day.first_where(day => {
      mends_harmlessly(
        before,
        with_job(before, marked(Job { ..was.job, pencilled: day }), rules),
        today,
      )
    })

    expect for_job(before, was, rules, today)?.to.period.from == nearest
    if nearest is some(day) {
      later = with_job(before, marked(Job { ..was.job, pencilled: day }), rules)
      expect scores.first() is some(best) and best <= score(later, was.job.stretch.size())
    }
  }
}
