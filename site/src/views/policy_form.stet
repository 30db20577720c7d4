import ../rules/entry
import ../rules/works { Policy, PolicyDays }
import ../state/forms
import ./form_dialog { FormDialog }

pub view PolicyForm(first_office: Str, original: Policy) {
  var office: Text = first_office
  var merge_gap: PolicyDays? = original.merge_gap
  var resurfacing_days: PolicyDays? = original.resurfacing_days
  var problem: Text? = none

  fn save() {
    name = entry.name(@office, "the office's name")
    policy = Policy {
      merge_gap: entry.given(@merge_gap, "the longest gap"),
      resurfacing_days: entry.given(@resurfacing_days, "the days for resurfacing"),
    }

    forms.save(it => { (it.office, it.policy) = (name, policy) })
  }

  <FormDialog
    title="Office policy"
    accept="Save"
    problem={@problem}
    on.accept={@problem = entry.attempt(() => save())}
    on.close={forms.close()}
  >
    <label class="whole">"Office's name" <input value={edit @office}/></label>
    <label class="half">
      "Longest gap (days)" <input inputmode="numeric" value={edit @merge_gap}/>
    </label>
    <label class="half">
      "Resurfacing (days)" <input inputmode="numeric" value={edit @resurfacing_days}/>
    </label>
    <small class="half muted">
      "Digs on the same stretch merge if no more days than this lie between them."
    </small>
    <small class="half muted">
      "Each opening closes its street for this long after the last crew leaves."
    </small>
  </FormDialog>
}
