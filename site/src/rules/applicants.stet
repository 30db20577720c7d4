// Whose each job is. An older plan may spell an applicant in several ways, and then the first on
// file stands for them all.
import ./works { Job, Street }

pub type Applicants { by_key: Map<Text, Text> }

pub fn Applicants.new(streets: [Street]) -> Applicants {
  var by_key = Map<Text, Text>()
  for street in streets {
    for job in street.jobs {
      _ = by_key.get_or_insert(works.name_key(job.applicant), job.applicant)
    }
  }

  Applicants { by_key }
}

pub fn Applicants.names(self) -> List<Text> { @by_key.values().sorted() }

pub fn Applicants.name_for(self, job: Job) -> Text {
  @by_key.get(works.name_key(job.applicant)) else panic("the job is on one of the streets")
}
