import ../state/forms
import ./job_form { JobForm }

pub view OpenForm() {
  form = forms.current else return

  match form {
    :job(street_id, job) => <JobForm key={job?.id} first_street_id={street_id} original={job}/>
  }
}
