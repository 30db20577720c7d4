// What has to be true of a register's streets, for an id to name just one thing.
import ./works { Job, Street }

pub fn have_own_job_ids(streets: [Street]) -> Bool {
  every a, one in streets {
    every b, other in streets {
      every i, job in one.jobs {
        every j, rival in other.jobs { job.id != rival.id or (a == b and i == j) }
      }
    }
  }
}

pub spec fn have_different_ids(jobs: [Job]) -> Bool {
  every i, job in jobs {
    every j, rival in jobs { job.id != rival.id or i == j }
  }
}

pub proof fn job_ids_differ_on_a_street(streets: [Street], at: Size) {
  require have_own_job_ids(streets) and at < streets.size
  claim have_different_ids(streets[at].jobs)
}

pub fn have_own_paving_ids(streets: [Street]) -> Bool {
  every a, one in streets {
    every b, other in streets {
      every i, paving in one.pavings {
        every j, rival in other.pavings { paving.id != rival.id or (a == b and i == j) }
      }
    }
  }
}

// Streets and repaving projects take their ids from the same counter.
pub fn have_own_street_ids(streets: [Street]) -> Bool {
  every a, one in streets {
    every b, other in streets {
      (one.id != other.id or a == b) and other.pavings.all(paving => paving.id != one.id)
    }
  }
}

pub fn has_issued_ids(street: Street, next_job_id: Int, next_id: Int) -> Bool {
  0 < street.id < next_id
    and (street.jobs.all(job => 0 < job.id < next_job_id))
    and street.pavings.all(paving => 0 < paving.id < next_id)
}

// Permits take their ids from the streets' counter, so a new one is held by no other job.
pub fn has_numbered_permits(street: Street, next_id: Int) -> Bool {
  street.jobs.all(job => if job.permit is some(permit) { 0 < permit.id < next_id } else { true })
}

// Its works lie within it, and each exemption is from one of its own repaving projects.
pub fn is_sound(street: Street) -> Bool {
  (street.pavings.all(paving => paving.stretch.to <= street.length)) and street.jobs.all(job => {
    job.stretch.to <= street.length and job.exemptions.all(exemption => {
      street.pavings.any(paving => paving.id == exemption.paving_id)
    })
  })
}
