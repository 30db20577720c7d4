// A form keeps what it was opened on, so that it isn't saved over a change that the clerk hasn't
// seen.
import ./refusals { Refusal }
import ./register { Register }
import ./works { Job, Name, Paving, Policy, Street }

// One that's given a record changes it, and one that isn't adds a new one.
pub type Form =
  | job(street_id: Int, Job?)
  | paving(Street, Paving?)
  | exemption(street_id: Int, Job, Paving)
  | street(Street?)
  | policy(office: Name, Policy)
  | file
  | help

// Fails if what the form was opened on has since been changed or deleted.
pub fn Form.check(self, register: Register) {
  is_current = match self {
    :job(street_id, some(job)) => has_job(register, street_id, job)
    :paving(street, none) => find_street(register, street.id).name == street.name
    :paving(street, some(paving)) => has_paving(register, street.id, paving)
    :exemption(street_id, job, paving) =>
      has_job(register, street_id, job) and has_paving(register, street_id, paving)
    :street(some(street)) => {
      now = find_street(register, street.id)
      now == Street { ..street, jobs: now.jobs, pavings: now.pavings }
    }
    :policy(office, policy) => register.office == office and register.policy == policy
    :job(_, none) | :street(none) | :file | :help => true
  }

  if not is_current { fail Refusal.changed }
}

fn find_street(register: Register, id: Int) -> read Street {
  register.street(id) else fail Refusal.gone
}

// No form shows where a job has been put, or its mark, so those may have changed. It may also
// have been issued, which allows an exemption, and the register itself refuses an edit.
fn has_job(register: Register, street_id: Int, job: Job) -> Bool {
  jobs = register.jobs()
  now = jobs.first_where(it => it.id == job.id) else fail Refusal.gone
  now == Job { ..job, pencilled: now.pencilled, permit: now.permit, digs_alone: now.digs_alone }
    and find_street(register, street_id).jobs.has(now)
}

fn has_paving(register: Register, street_id: Int, paving: Paving) -> Bool {
  pavings = find_street(register, street_id).pavings
  paving == (pavings.first_where(it => it.id == paving.id) else fail Refusal.gone)
}
