// The terms of the register's claims: what has to be true of its streets for an id to name just one
// thing, and what an edit has to keep.
import ./works { Exemption, Job, Paving, Street }

pub fn have_own_job_ids(streets: [Street]) -> Bool {
  every a, one in streets {
    every b, other in streets {
      every i, job in one.jobs {
        every j, rival in other.jobs { job.id != rival.id or (a == b and i == j) }
      }
    }
  }
}

pub spec fn have_different_ids(jobs: [Job]) -> Bool {
  every i, job in jobs {
    every j, rival in jobs { job.id != rival.id or i == j }
  }
}

pub proof fn job_ids_differ_on_a_street(streets: [Street], at: Size) {
  require have_own_job_ids(streets) and at < streets.size
  claim have_different_ids(streets[at].jobs)
}

pub fn have_own_paving_ids(streets: [Street]) -> Bool {
  every a, one in streets {
    every b, other in streets {
      every i, paving in one.pavings {
        every j, rival in other.pavings { paving.id != rival.id or (a == b and i == j) }
      }
    }
  }
}

// Streets and repaving projects take their ids from the same counter.
pub fn have_own_street_ids(streets: [Street]) -> Bool {
  every a, one in streets {
    every b, other in streets {
      (one.id != other.id or a == b) and other.pavings.all(paving => paving.id != one.id)
    }
  }
}

pub fn has_issued_ids(street: Street, next_job_id: Int, next_id: Int) -> Bool {
  0 < street.id < next_id
    and (street.jobs.all(job => 0 < job.id < next_job_id))
    and street.pavings.all(paving => 0 < paving.id < next_id)
}

// Permits take their ids from the streets' counter, so a new one is held by no other job.
pub fn has_numbered_permits(street: Street, next_id: Int) -> Bool {
  street.jobs.all(job => if job.permit is some(permit) { 0 < permit.id < next_id } else { true })
}

// Its works lie within it, and each exemption is from one of its own repaving projects.
pub fn is_sound(street: Street) -> Bool {
  (street.pavings.all(paving => paving.stretch.to <= street.length)) and street.jobs.all(job => {
    job.stretch.to <= street.length and job.exemptions.all(exemption => {
      street.pavings.any(paving => paving.id == exemption.paving_id)
    })
  })
}

// That street has the job, which differs at most in its exemptions and its applicant's spelling.
pub spec fn is_on_file(streets: [Street], street_id: Int, job: Job) -> Bool {
  any street in streets {
    street.id == street_id and any filed in street.jobs {
      filed == Job { ..job, applicant: filed.applicant, exemptions: filed.exemptions }
    }
  }
}

// The same job, on the same street, already had this exemption for every metre that it now digs.
pub spec fn was_approved(before: [Street], street_id: Int, job: Job, exemption: Exemption) -> Bool {
  any street in before {
    street.id == street_id and any was in street.jobs {
      was.id == job.id
        and was.exemptions.has(exemption)
        and was.stretch.from <= job.stretch.from
        and job.stretch.to <= was.stretch.to
    }
  }
}

// The same project already had every metre that it now has in common with the job.
pub spec fn was_repaved(before: [Street], job: Job, paving: Paving) -> Bool {
  (from, to) = (max(job.stretch.from, paving.stretch.from), min(job.stretch.to, paving.stretch.to))
  any street in before {
    any was in street.pavings {
      was.id == paving.id and (to <= from or (was.stretch.from <= from and to <= was.stretch.to))
    }
  }
}
