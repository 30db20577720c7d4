// A job's flags, and the exemptions that lift them.
import icons { Icon }
import ../rules/entry
import ../rules/no_dig
import ../rules/plan { Booking }
import ../rules/words
import ../rules/works { Exemption, Job, Paving }
import ../state/desk
import ./form_dialog { FormDialog }

pub view NoDigNotices(booking: Booking, pavings: [Paving]) {
  for paving in booking.flags { <Flag booking={booking} paving={paving}/> }
  for paving in pavings {
    if no_dig.exemption_for(booking.job, paving) is some(exemption) {
      <Granted job={booking.job} paving={paving} exemption={exemption}/>
    }
  }
}

view Flag(booking: Booking, paving: Paving) {
  var is_recording = false

  <div class="notice flag">
    <Icon name={icons.flag}/>
    <div>
      <p>"This dig {booking.describe_flag(paving)}."</p>
      <button class="small" on.click={@is_recording = true}>"Record an exemption"</button>
    </div>
  </div>
  if @is_recording {
    <ExemptionForm job={booking.job} paving={paving} on.close={@is_recording = false}/>
  }
}

view Granted(job: Job, paving: Paving, exemption: Exemption) {
  fn withdraw() {
    (job_id, paving_id) = (job.id, paving.id)
    desk.change(it => it.revoke(job_id, paving_id))
  }

  <div class="notice exempt">
    <Icon name={icons.shield_check}/>
    <div>
      <p>"Exempt from the no-dig period after the repaving of {words.date(paving.start)}."</p>
      <p class="muted">"“{exemption.reason}” Approved by {exemption.approved_by}."</p>
      <button class="small" on.click={withdraw()}>"Withdraw the exemption"</button>
    </div>
  </div>
}

view ExemptionForm(job: Job, paving: Paving, on.close) {
  var reason = ""
  var approved_by = ""
  var problem: Text? = none

  fn record() {
    job_id = job.id
    exemption = Exemption {
      paving_id: paving.id,
      reason: entry.name(@reason, "the reason"),
      approved_by: entry.name(@approved_by, "who approved it"),
    }

    desk.change(it => it.exempt(job_id, exemption))
    on.close()
  }

  <FormDialog
    title="Exempt {job.code()}"
    accept="Record"
    problem={@problem}
    on.accept={@problem = entry.attempt(() => record())}
    on.close={on.close()}
  >
    <label class="whole">"Reason" <textarea autofocus value={edit @reason}></textarea></label>
    <label class="whole">"Approved by" <input value={edit @approved_by}/></label>
    <p class="whole muted">
      "It covers this job and the repaving of {words.date(paving.start)}, and nothing else."
    </p>
  </FormDialog>
}
