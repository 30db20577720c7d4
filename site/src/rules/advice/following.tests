import ../helpers {
  Sketch, Small, day_zero, jobs_from, paving, register_with, street_with, with_permit,
}
import ../warnings/clashes
import ../works { Job }

const policy = Policy { merge_gap: 7, resurfacing_days: 4 }

// It costs more only if it has fewer flags or broken leeways.
fn standing(planned: StreetPlan) -> (Int, Int, Int) {
  (planned.flag_count(), planned.bookings().count(it => it.is_past_leeway()), planned.cost())
}

// Leeway may be ample or run out, and today may fall before the jobs or among them.
test "following every suggestion leaves none, and does no harm" (
  sketches: [Sketch],
  week: u8,
  this_week: Small,
  is_tight: Bool,
) {
  jobs = jobs_from(sketches)
    .map(it => Job { ..it, leeway: if is_tight { it.stretch.size() * 7 } else { 90 } })
  street = street_with(jobs, pavings: [paving(99, 3, 9, week)])
  today = day_zero + this_week * 7
  var register = register_with(street)
  follow_all(edit register, today)

  (before, later) =
    (plan.coordinated(street, policy), plan.coordinated(register.streets[0], policy))
  expect suggestions(later, policy, today).is_empty()
  expect standing(later) <= standing(before)
  for was in before.bookings() {
    now = later.booking(was.job.id) else panic("no job is lost")
    expect now.flags.size <= was.flags.size
    if now.turn != was.turn {
      expect was.turn.from >= today and now.turn.from >= today
      expect (now.turn.from - was.job.requested).abs() <= was.job.leeway and now.flags.is_empty()
    }
  }
}

test "following every suggestion leaves issued jobs as they were, and makes no clash" (
  sketches: [Sketch],
  week: u8,
) {
  jobs = jobs_from(sketches).map(it => if it.id % 3 == 1 {
    with_permit(it)
  } else {
    Job { ..it, digs_alone: it.id % 4 == 2 }
  })

  street = street_with(jobs, pavings: [paving(99, 3, 9, week)])
  var register = register_with(street)
  follow_all(edit register, day_zero)

  (before, later) =
    (plan.coordinated(street, policy), plan.coordinated(register.streets[0], policy))
  for was in before.bookings() {
    now = later.booking(was.job.id) else panic("no job is lost")
    if was.job.is_issued() { expect now == was }
    known = clashes.find(was, before.bookings()).map(it => it.job.id)
    expect clashes.find(now, later.bookings()).all(it => known.has(it.job.id))
  }
}
