// Adding, editing, marking and deleting a job.
part of register

// The job is on that street as it was entered, under that id. It kept its exemptions if it takes in
// no other road.
pub spec fn is_filed(before: [Street], later: [Street], street_id: Int, job: Job, id: Int) -> Bool {
  any street in later {
    street.id == street_id and any filed in street.jobs {
      filed == Job {
        ..job,
        id,
        applicant: filed.applicant,
        pencilled: filed.pencilled,
        exemptions: filed.exemptions,
        permit: none,
        digs_alone: filed.digs_alone,
      }
        and every exemption: Exemption {
          filed.exemptions.has(exemption) == was_approved(before, street_id, job, exemption)
        }
    }
  }
}

// Returns the job's new id. The page calls this and `edit_job` through applicants.stet, which
// settles the spelling of the name.
pub fn Register.add_job(edit self, street_id: Int, job: Job) -> Int {
  require job.id == unsaved
  claim if succeeds { is_filed(old @streets, @streets, street_id, job, result) }
  claim if fails { identical(self, old self) }

  at = @position_with_room(street_id, job.stretch)
  id = @next_job_id
  @next_job_id = next_after(id)
  @streets[at].jobs.push(Job { ..job, id, exemptions: [], permit: none, digs_alone: false })
  id
}

// The job goes to the end of that street's list, and may come from another street.
pub fn Register.edit_job(edit self, street_id: Int, job: Job) {
  claim if succeeds { is_filed(old @streets, @streets, street_id, job, job.id) }
  claim if fails { identical(self, old self) }

  at = @position_with_room(street_id, job.stretch)
  (was_at, position) = @place_of(job.id)
  if @streets[was_at].jobs[position].is_issued() { fail Refusal.issued }
  before = @streets[was_at].jobs.remove(position)
  prove @streets[was_at].jobs.all(it => it.id != job.id)
  prove every other, street in @streets {
    other == was_at or street.jobs.all(it => it.id != job.id)
  }

  // An exemption was granted for a certain length of road, and doesn't extend to any other.
  is_still_covered = was_at == at and before.stretch.covers(job.stretch)
  edited = Job {
    ..job,
    pencilled: if before.requested == job.requested { before.pencilled } else { job.pencilled },
    exemptions: if is_still_covered { before.exemptions } else { [] },
    permit: none,
    digs_alone: before.digs_alone,
  }

  // The job has been taken out, so putting it back can't make two alike.
  prove have_own_job_ids(@streets)
  prove @streets.all(street => street.jobs.all(it => it.id != edited.id))
  @streets[at].jobs.push(edited)
}

// Marks the job to dig alone, or takes its mark off.
pub fn Register.set_mark(edit self, job_id: Int, digs_alone: Bool) {
  claim succeeds == any street in old @streets {
    any job in street.jobs { job.id == job_id and not job.is_issued() }
  }

  claim if fails { identical(self, old self) }

  // Nothing changes about any job but this one's mark.
  claim @streets.size == (old @streets).size and every at, was in old @streets {
    @streets[at].jobs.size == was.jobs.size and every i, job in was.jobs {
      @streets[at].jobs[i]
        == if succeeds and job.id == job_id { Job { ..job, digs_alone } } else { job }
    }
  }

  (at, position) = @place_of(job_id)
  if @streets[at].jobs[position].is_issued() { fail Refusal.issued }
  @streets[at].jobs[position].digs_alone = digs_alone
}

// Gives this spelling to all of the applicant's jobs.
pub fn Register.respell_applicant(edit self, name: Name) {
  for edit street in @streets {
    for edit job in street.jobs {
      if works.is_same_name(job.applicant, name) { job.applicant = name }
    }
  }
}

pub fn Register.remove_job(edit self, id: Int) {
  (at, position) = @place_of(id) catch _ { return }
  if @streets[at].jobs[position].is_issued() { fail Refusal.issued }
  _ = @streets[at].jobs.remove(position)
}
