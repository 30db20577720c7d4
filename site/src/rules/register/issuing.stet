// Giving jobs a permit, and withdrawing it. permits.stet first checks what the clerk was shown.
part of register

// Gives one new permit, at today's rate, policy and repaving, to those of the jobs that have none.
pub fn Register.issue(edit self, street_id: Int, job_ids: [Int]) {
  at = @position_of(street_id)
  id = @new_id()
  pavings =
    waivers.ahead_of(@streets[at].jobs.filter(it => job_ids.has(it.id)), @streets[at].pavings)
  permit = Permit { id, rate: @streets[at].rate, policy: @policy, pavings }
  give_permit(edit @streets[at].jobs, job_ids, permit)
}

fn give_permit(edit jobs: List<Job>, job_ids: [Int], permit: Permit) {
  claim jobs.size == (old jobs).size and every i, was in old jobs {
    is_given = job_ids.has(was.id) and not was.is_issued()
    jobs[i] == Job { ..was, permit: jobs[i].permit }
      and if is_given { jobs[i].permit == permit } else { jobs[i].permit == was.permit }
  }

  for edit job in jobs {
    if job_ids.has(job.id) and not job.is_issued() { job.permit = permit }
  }
}

pub fn Register.withdraw(edit self, street_id: Int, permit: Permit) {
  // Only that permit's jobs change, and they keep the dates that they'd been put on.
  claim @streets.size == (old @streets).size and every at, was in old @streets {
    @streets[at].jobs.size == was.jobs.size and every i, job in was.jobs {
      is_freed = was.id == street_id and job.permit == permit
      now = @streets[at].jobs[i]
      now == Job { ..job, permit: now.permit }
        and if is_freed { now.permit is none } else { now.permit == job.permit }
    }
  }

  at = @position_of(street_id)
  prove every other, street in @streets { (street.id == street_id) == (other == at) }
  if not @streets[at].jobs.any(job => job.permit == permit) { fail Refusal.overtaken }
  drop_permit(edit @streets[at].jobs, permit)
}

fn drop_permit(edit jobs: List<Job>, permit: Permit) {
  claim jobs.size == (old jobs).size and every i, was in old jobs {
    jobs[i] == Job { ..was, permit: jobs[i].permit }
      and if was.permit == permit { jobs[i].permit is none } else { jobs[i].permit == was.permit }
  }

  for edit job in jobs {
    if job.permit == permit { job.permit = none }
  }
}
