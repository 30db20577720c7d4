import time
import ../rules/days
import ../rules/entry
import ../rules/no_dig
import ../rules/register
import ../rules/works { NoDigMonths, Paving, Street, WorkDays }
import ../state/focus
import ../state/forms
import ./fields { DateField, StretchFields }
import ./form_dialog { FormDialog }

pub view PavingForm(street: Street, original: Paving?) {
  var from: Int? = original?.stretch.from else 0
  var to: Int? = original?.stretch.to else street.length
  var start: time.Date? = original.map(paving => days.date_of(paving.start))
  var work_days: WorkDays? = original?.work_days else 10
  var months: NoDigMonths? = original?.no_dig_months else 36
  var problem: Text? = none

  fn save() {
    street_id = street.id
    paving = Paving {
      id: original?.id else register.unsaved,
      stretch: entry.stretch(@from, @to),
      start: entry.day(@start, "the first day"),
      work_days: entry.given(@work_days, "the days of work"),
      no_dig_months: entry.given(@months, "the no-dig period"),
    }

    focus.go_to(:paving(forms.save(it => it.save_paving(street_id, paving))))
  }

  <FormDialog
    title="Repave {street.name}"
    accept="Save"
    problem={@problem}
    on.accept={@problem = entry.attempt(() => save())}
    on.close={forms.close()}
  >
    <DateField label="First day" date={edit @start}/>
    <label>"Days of work" <input inputmode="numeric" value={edit @work_days}/></label>
    <label>"No digging (months)" <input inputmode="numeric" value={edit @months}/></label>
    <StretchFields from={edit @from} to={edit @to}/>
    <small class="whole muted">
      "Enter past repaving too, if its no-dig period is still running."
    </small>
    if original is some(paving)
        and street.jobs.any(job => no_dig.exemption_for(job, paving) is not none) {
      <p class="whole alert warning">
        "A job's exemption lapses if the repaving takes in more of that job's road."
      </p>
    }
  </FormDialog>
}
