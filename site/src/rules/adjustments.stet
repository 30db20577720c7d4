// Changes to where works are put on the calendar and which jobs dig alone, as drags, arrow keys and
// suggestions make them.
import ./days { Day }
import ./works { Job, Paving, Street }

pub type Adjustment = move_job(id: Int, to: Day) | move_paving(id: Int, to: Day) | mark(id: Int)

// Where the adjustments leave a job or a repaving project. The last one that names it counts, but
// an issued job stays put.
spec fn job_date(job: Job, chosen: [Adjustment]) -> Int {
  if job.is_issued() { return job.pencilled }
  last = chosen.last() else return job.pencilled
  if last is :move_job(id, to) and id == job.id {
    to
  } else {
    job_date(job, chosen[..chosen.size - 1])
  }
}

// No adjustment takes a mark off, or marks an issued job.
spec fn is_marked(job: Job, chosen: [Adjustment]) -> Bool {
  job.digs_alone or (not job.is_issued() and chosen.has(Adjustment.mark(job.id)))
}

spec fn paving_date(paving: Paving, chosen: [Adjustment]) -> Int {
  last = chosen.last() else return paving.start
  if last is :move_paving(id, to) and id == paving.id { return to }
  paving_date(paving, chosen[..chosen.size - 1])
}

// The things that are named have their new dates and marks, and nothing else has changed.
pub spec fn is_adjusted(before: Street, later: Street, chosen: [Adjustment]) -> Bool {
  later == Street { ..before, jobs: later.jobs, pavings: later.pavings }
    and later.jobs.size == before.jobs.size
    and later.pavings.size == before.pavings.size
    and (every i, job in later.jobs {
      job == Job { ..before.jobs[i], pencilled: job.pencilled, digs_alone: job.digs_alone }
        and job.digs_alone == is_marked(before.jobs[i], chosen)
        and job.pencilled == job_date(before.jobs[i], chosen)
    })
    and every i, paving in later.pavings {
      paving == Paving { ..before.pavings[i], start: paving.start }
        and paving.start == paving_date(before.pavings[i], chosen)
    }
}

pub fn apply(edit street: Street, chosen: [Adjustment]) {
  claim is_adjusted(old street, street, chosen)

  for adjustment in chosen {
    match adjustment {
      :move_job(id, to) => for edit job in street.jobs {
        if job.id == id and not job.is_issued() { job.pencilled = to }
      }
      :mark(id) => for edit job in street.jobs {
        if job.id == id and not job.is_issued() { job.digs_alone = true }
      }
      :move_paving(id, to) => for edit paving in street.pavings {
        if paving.id == id { paving.start = to }
      }
    }
  }
}

pub fn applied(take street: Street, chosen: [Adjustment]) -> Street {
  claim is_adjusted(old street, result, chosen)

  apply(edit street, chosen)
  street
}
