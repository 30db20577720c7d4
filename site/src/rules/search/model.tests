// Generated streets, and a slow model of what README.md says that a suggestion may do. Keep it
// apart from the search and its checks, however alike they look.
import ../helpers { Sketch, Small, day_zero, leak_exemption, paving, street_with, with_permit }
import ../no_dig
import ../plan { StreetPlan }
import ../works { Job, Paving, Policy, Street }

pub data Request { job: Sketch, leeway: Small, dragged: Small, standing: Small }

pub type Requests = List<Request> where 2 <= it.size <= 8

pub data Scene {
  requests: Requests,
  project: Sketch?,
  this_week: Small,
  gap: Small,
  resurfacing: Small,
}

pub fn Scene.policy(self) -> Policy { Policy { merge_gap: @gap, resurfacing_days: @resurfacing } }

pub fn Scene.today(self) -> Int { day_zero + @this_week * 5 - 40 }

// The jobs are within seven weeks, so they merge and clash often. Some are issued, marked or
// exempt.
pub fn street_of(scene: Scene) -> Street {
  jobs = helpers.jobs_from(scene.requests.map(it => it.job)).map(plain => {
    it = scene.requests[plain.id - 1]
    requested = day_zero + it.job.week * 4
    made = Job {
      ..plain,
      requested,
      leeway: it.leeway * 2,
      pencilled: requested + if it.dragged > 8 { it.dragged * 9 - 95 } else { 0 },
      exemptions: if it.standing % 4 == 3 and scene.project is not none {
        [leak_exemption(9)]
      } else {
        []
      },
      digs_alone: it.standing >= 10,
    }

    if it.standing is 9 | 12 { with_permit(made) } else { made }
  })

  if scene.project is some(it) {
    project = paving(9, it.from, it.from + it.metres + 1, it.week * 9 - 30)
    return street_with(jobs, pavings: [Paving { ..project, no_dig_months: 1 }])
  }

  street_with(jobs)
}

pub type Trouble = flag(job: Int, paving: Int) | clash(Int, Int) | leeway(Int)

pub fn troubles_in(planned: StreetPlan) -> List<Trouble> {
  var found = List<Trouble>()
  for dig in planned.digs {
    for it in dig.bookings {
      for project in it.flags { found.push(:flag(it.job.id, project.id)) }
      if (it.turn.from - it.job.requested).abs() > it.job.leeway { found.push(:leeway(it.job.id)) }
      for other in planned.digs.filter(rival => rival != dig).flat_map(rival => rival.bookings) {
        meets = it.open.overlaps(other.open) and it.job.stretch.overlaps(other.job.stretch)
        if meets
            and it.job.id < other.job.id
            and (it.job.permit is none or other.job.permit is none) {
          found.push(:clash(it.job.id, other.job.id))
        }
      }
    }
  }

  found
}

pub fn keeps_promises(before: StreetPlan, later: StreetPlan, today: Int) -> Bool {
  known = troubles_in(before)
  troubles_in(later).all(it => known.has(it)) and later.bookings().all(now => {
    was = before.booking(now.job.id) else panic("no job is made up")
    is_sound = now.flags.is_empty()
      and not now.is_past_leeway()
      and min(was.turn.from, now.turn.from) >= today
    (now.turn == was.turn or is_sound) and before.street.pavings.all(project => {
      no_dig.cuts_into(was.job, was.open, project)
        or not no_dig.cuts_into(now.job, now.open, project)
    })
  })
}

pub fn mends_harmlessly(before: StreetPlan, later: StreetPlan, today: Int) -> Bool {
  troubles_in(later).size < troubles_in(before).size and keeps_promises(before, later, today)
}
