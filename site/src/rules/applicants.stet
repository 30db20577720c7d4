// Whose each job is, and how their name is spelled. An applicant gets one letter, however their
// name was typed. An older plan may spell one in several ways, and then the first on file stands
// for them all.
import ./register { Register, is_filed, unsaved }
import ./works { Job, Street }

pub type Applicants { by_key: Map<Text, Text> }

pub fn Applicants.new(streets: [Street]) -> Applicants {
  var by_key = Map<Text, Text>()
  for street in streets {
    for job in street.jobs {
      _ = by_key.get_or_insert(works.name_key(job.applicant), job.applicant)
    }
  }

  Applicants { by_key }
}

pub fn Applicants.names(self) -> List<Text> { @by_key.values().sorted() }

pub fn Applicants.name_for(self, job: Job) -> Text {
  @by_key.get(works.name_key(job.applicant)) else panic("the job is on one of the streets")
}

// A job that's new to an applicant takes the spelling that's on file. Saving one that's already
// theirs gives its spelling to all of their jobs, which is how a name is corrected.
pub fn save_job(edit register: Register, street_id: Int, job: Job) -> Int {
  claim if succeeds {
    is_filed((old register).streets, register.streets, street_id, job, result)
  }

  claim if fails { identical(register, old register) }

  theirs = register.jobs().filter(it => works.is_same_name(it.applicant, job.applicant))
  respelled = Job { ..job, applicant: theirs.first()?.applicant else job.applicant }
  if job.id == unsaved { return register.add_job(street_id, respelled) }

  register.edit_job(street_id, respelled)
  if theirs.any(it => it.id == job.id) { register.respell_applicant(job.applicant) }
  job.id
}
