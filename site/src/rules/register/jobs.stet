// Adding, editing, marking and deleting a job.
part of register

pub fn Register.save_job(edit self, street_id: Int, job: Job) -> Int {
  // The job is filed as it was entered, and keeps its exemptions if it takes in no other road.
  claim if succeeds {
    any street in @streets {
      street.id == street_id and any filed in street.jobs {
        filed == Job {
          ..job,
          id: result,
          applicant: filed.applicant,
          pencilled: filed.pencilled,
          exemptions: filed.exemptions,
          permit: none,
          digs_alone: filed.digs_alone,
        }
          and every exemption: Exemption {
            filed.exemptions.has(exemption) == was_approved(old @streets, street_id, job, exemption)
          }
      }
    }
  }

  claim if fails { identical(self, old self) }

  at = @position_of(street_id)
  if job.stretch.to > @streets[at].length { fail Refusal.past_the_end(@streets[at].length) }

  // An applicant gets one letter, however their name was typed.
  others = @jobs().filter(it => it.id != job.id)
  var saved = Job { ..job, permit: none }
  if others.first_where(it => works.is_same_name(it.applicant, job.applicant)) is some(namesake) {
    saved.applicant = namesake.applicant
  }

  if job.id == unsaved {
    (saved.id, saved.exemptions, saved.digs_alone) = (@next_job_id, [], false)
    @next_job_id = next_after(@next_job_id)
  } else {
    (was_at, position) = @place_of(job.id)
    if @streets[was_at].jobs[position].is_issued() { fail Refusal.issued }
    before = @streets[was_at].jobs.remove(position)
    prove @streets[was_at].jobs.all(it => it.id != job.id)
    prove every other, street in @streets {
      other == was_at or street.jobs.all(it => it.id != job.id)
    }

    if before.requested == job.requested { saved.pencilled = before.pencilled }
    saved.digs_alone = before.digs_alone

    // An exemption was granted for a certain length of road, and doesn't extend to any other.
    is_still_covered = was_at == at and before.stretch.covers(job.stretch)
    saved.exemptions = if is_still_covered { before.exemptions } else { [] }
  }

  // The job has been taken out, or has a new id, so putting it back can't make two alike.
  prove have_own_job_ids(@streets)
  prove @streets.all(street => street.jobs.all(it => it.id != saved.id))
  id = saved.id
  @streets[at].jobs.push(saved)
  id
}

// Marks the job to dig alone, or takes its mark off.
pub fn Register.set_mark(edit self, job_id: Int, digs_alone: Bool) {
  claim succeeds == any street in old @streets {
    any job in street.jobs { job.id == job_id and not job.is_issued() }
  }

  claim if fails { identical(self, old self) }

  // Nothing changes about any job but this one's mark.
  claim @streets.size == (old @streets).size and every at, was in old @streets {
    @streets[at].jobs.size == was.jobs.size and every i, job in was.jobs {
      @streets[at].jobs[i]
        == if succeeds and job.id == job_id { Job { ..job, digs_alone } } else { job }
    }
  }

  (at, position) = @place_of(job_id)
  if @streets[at].jobs[position].is_issued() { fail Refusal.issued }
  @streets[at].jobs[position].digs_alone = digs_alone
}

// Gives this spelling to all of the applicant's jobs.
pub fn Register.respell_applicant(edit self, name: Name) {
  for edit street in @streets {
    for edit job in street.jobs {
      if works.is_same_name(job.applicant, name) { job.applicant = name }
    }
  }
}

pub fn Register.remove_job(edit self, id: Int) {
  (at, position) = @place_of(id) catch _ { return }
  if @streets[at].jobs[position].is_issued() { fail Refusal.issued }
  _ = @streets[at].jobs.remove(position)
}
