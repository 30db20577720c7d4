import text_search
import time
import widgets/combobox
import ../rules/applicants { Applicants }
import ../rules/days
import ../rules/entry
import ../rules/register
import ../rules/words
import ../rules/works { Depth, Job, Leeway, Utility, WorkDays }
import ../state/desk
import ../state/focus
import ../state/forms
import ./fields { DateField, StretchFields }
import ./form_dialog { FormDialog }

pub view JobForm(first_street_id: Int, original: Job?) {
  var title: Text = original?.title else ""
  var applicant: Text = original?.applicant else ""
  var utility: Utility = original?.utility else :water
  var street_id = first_street_id
  var from: Int? = original?.stretch.from
  var to: Int? = original?.stretch.to
  var depth: Depth? = original?.depth
  var start: time.Date? = original.map(job => days.date_of(job.requested))
  var work_days: WorkDays? = original?.work_days
  var leeway: Leeway? = original?.leeway else 30
  var problem: Text? = none

  fn entered() -> Job {
    (name, who) = (entry.name(@title, "what the work is"), entry.name(@applicant, "the applicant"))
    stretch = entry.stretch(@from, @to)
    centimetres = entry.given(@depth, "the depth")
    requested = entry.day(@start, "the requested start")
    Job {
      id: original?.id else register.unsaved,
      title: name,
      applicant: who,
      utility: @utility,
      stretch,
      depth: centimetres,
      work_days: entry.given(@work_days, "the days of work"),
      requested,
      leeway: entry.given(@leeway, "the leeway, or 0 if the date is fixed"),
      pencilled: requested,
      permit: none,
      digs_alone: false,
    }
  }

  fn save() {
    (chosen_street, job) = (@street_id, entered())
    focus.go_to(:job(forms.save(it => applicants.save_job(edit it, chosen_street, job))))
  }

  <FormDialog
    title={if original is some(job) { "Edit {job.code()}" } else { "Add a job" }}
    accept="Save"
    problem={@problem}
    on.accept={@problem = entry.attempt(() => save())}
    on.close={forms.close()}
  >
    <label class="whole">
      "Work" <input autofocus placeholder="Replace water main" value={edit @title}/>
    </label>
    <ApplicantField name={edit @applicant}/>
    <label class="half">
      "Utility"
      <select value={edit @utility}>
        for choice in Utility.all { <option value={choice.name}>{choice.label}</option> }
      </select>
    </label>
    <label class="whole">
      "Street"
      <select value={edit @street_id}>
        for street in desk.saved.streets {
          <option value={street.id}>"{street.name} ({words.metres(street.length)})"</option>
        }
      </select>
    </label>
    <StretchFields from={edit @from} to={edit @to}/>
    <label>"Depth (cm)" <input inputmode="numeric" value={edit @depth}/></label>
    <DateField label="Requested start" date={edit @start}/>
    <label>"Days of work" <input inputmode="numeric" value={edit @work_days}/></label>
    <label>"Leeway (days)" <input inputmode="numeric" value={edit @leeway}/></label>
    <small class="whole muted">
      "Leeway is how much earlier or later the applicant could start. Suggestions keep within it."
    </small>
    if original is some(job) and not job.exemptions.is_empty() {
      <p class="whole alert warning">
        "Its exemption lapses if it takes in any other length of road."
      </p>
    }
  </FormDialog>
}

view ApplicantField(edit name: Text) {
  live known = Applicants(desk.saved.streets).names().filter(it => text_search.contains(it, @name))

  <label class="half">
    "Applicant"
    <combobox.Combobox
      text={@name}
      options={@known}
      on.input={@name = value}
      on.pick={@name = value}
    >
      view row(option) { {option} }
    </combobox.Combobox>
  </label>
}
