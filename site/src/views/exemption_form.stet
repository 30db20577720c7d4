import ../rules/entry
import ../rules/words
import ../rules/works { Exemption, Job, Paving }
import ../state/forms
import ./form_dialog { FormDialog }

pub view ExemptionForm(job: Job, paving: Paving) {
  var reason = ""
  var approved_by = ""
  var problem: Text? = none

  fn record() {
    job_id = job.id
    exemption = Exemption {
      paving_id: paving.id,
      reason: entry.name(@reason, "the reason"),
      approved_by: entry.name(@approved_by, "who approved it"),
    }

    forms.save(it => it.exempt(job_id, exemption))
  }

  <FormDialog
    title="Exempt {job.code()}"
    accept="Record"
    problem={@problem}
    on.accept={@problem = entry.attempt(() => record())}
    on.close={forms.close()}
  >
    <label class="whole">"Reason" <textarea autofocus value={edit @reason}></textarea></label>
    <label class="whole">"Approved by" <input value={edit @approved_by}/></label>
    <p class="whole muted">
      "It covers this job in the no-dig period after the repaving of {words.date(paving.start)}, and nothing else."
    </p>
  </FormDialog>
}
