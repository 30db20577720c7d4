import ../state/forms
import ./exemption_form { ExemptionForm }
import ./help_dialog { HelpDialog }
import ./job_form { JobForm }
import ./open_file_dialog { OpenFileDialog }
import ./paving_form { PavingForm }
import ./policy_form { PolicyForm }
import ./street_form { StreetForm }

pub view OpenForm() {
  form = forms.current else return

  match form {
    :job(street_id, job) => <JobForm key={job?.id} first_street_id={street_id} original={job}/>
    :paving(street, paving) => <PavingForm
      key={(street.id, paving?.id)}
      street={street}
      original={paving}
    />
    :exemption(_, job, paving) => <ExemptionForm
      key={(job.id, paving.id)}
      job={job}
      paving={paving}
    />
    :street(street) => <StreetForm key={street?.id} original={street}/>
    :policy(office, policy) => <PolicyForm first_office={office} original={policy}/>
    :file => <OpenFileDialog/>
    :help => <HelpDialog/>
  }
}
