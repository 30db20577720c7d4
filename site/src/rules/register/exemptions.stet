// Recording and withdrawing a job's exemptions.
part of register

// Every job still has all of its exemptions, apart from this job's from this project.
spec fn keeps_other_exemptions(
  before: [Street],
  later: [Street],
  job_id: Int,
  paving_id: Int,
) -> Bool {
  later.size == before.size and every at, street in before {
    later[at].jobs.size == street.jobs.size and every i, job in street.jobs {
      later[at].jobs[i].id == job.id and every held in job.exemptions {
        (job.id == job_id and held.paving_id == paving_id) or later[at].jobs[i].exemptions.has(held)
      }
    }
  }
}

pub fn Register.exempt(edit self, job_id: Int, exemption: Exemption) {
  claim keeps_other_exemptions(old @streets, @streets, job_id, exemption.paving_id)

  // It goes to this job, and no other job or project gains one.
  claim if succeeds {
    any street in @streets {
      any job in street.jobs { job.id == job_id and job.exemptions.has(exemption) }
    }
  }

  claim every street in @streets {
    every job in street.jobs {
      every held in job.exemptions {
        (job.id == job_id and held == exemption) or was_approved(old @streets, street.id, job, held)
      }
    }
  }

  (at, position) = @place_of(job_id)
  if not @streets[at].pavings.any(it => it.id == exemption.paving_id) { fail Refusal.gone }
  @revoke(job_id, exemption.paving_id)
  @streets[at].jobs[position].exemptions.push(exemption)
}

pub fn Register.revoke(edit self, job_id: Int, paving_id: Int) {
  claim keeps_other_exemptions(old @streets, @streets, job_id, paving_id)
  claim every street in @streets {
    every job in street.jobs {
      job.id != job_id or job.exemptions.all(it => it.paving_id != paving_id)
    }
  }

  for edit street in @streets {
    for edit job in street.jobs {
      if job.id == job_id { job.exemptions.retain(it => it.paving_id != paving_id) }
    }
  }
}
