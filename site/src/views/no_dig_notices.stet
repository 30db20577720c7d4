// A job's flags, and the exemptions that lift them.
import icons { Icon }
import ../rules/no_dig
import ../rules/plan { Booking }
import ../rules/warnings/flags
import ../rules/words
import ../rules/works { Exemption, Job, Paving, Street }
import ../state/desk
import ../state/forms

pub view NoDigNotices(booking: Booking, street: Street) {
  for paving in booking.flags {
    <Flag booking={booking} paving={paving} street_id={street.id}/>
  }
  for paving in street.pavings {
    if no_dig.exemption_for(booking.job, paving) is some(exemption) {
      <Granted job={booking.job} paving={paving} exemption={exemption}/>
    }
  }
}

view Flag(booking: Booking, paving: Paving, street_id: Int) {
  <div class="notice flag">
    <Icon name={icons.flag}/>
    <div>
      <p>{flags.warning(booking, paving)}</p>
      if no_dig.can_be_exempt(booking.open, paving) {
        <button class="small" on.click={forms.open(:exemption(street_id, booking.job, paving))}>
          "Record an exemption"
        </button>
      }
    </div>
  </div>
}

view Granted(job: Job, paving: Paving, exemption: Exemption) {
  fn withdraw() {
    (job_id, paving_id) = (job.id, paving.id)
    desk.change(it => it.revoke(job_id, paving_id))
  }

  <div class="notice exempt">
    <Icon name={icons.shield_check}/>
    <div>
      <p>"Exempt from the no-dig period after the repaving of {words.date(paving.start)}."</p>
      <p class="muted">"“{exemption.reason}” Approved by {exemption.approved_by}."</p>
      <button class="small" on.click={withdraw()}>"Withdraw the exemption"</button>
    </div>
  </div>
}
