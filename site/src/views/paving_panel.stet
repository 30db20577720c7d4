// A repaving project, and the digs that would cut into it.
import icons { Icon }
import widgets/toasts
import ../rules/no_dig
import ../rules/plan { StreetPlan }
import ../rules/words
import ../rules/works { Paving }
import ../state/desk
import ../state/focus
import ../state/forms
import ./job_code { JobCode }
import ./panel_heading { PanelHeading }

fn delete(id: Int) {
  desk.change(it => it.remove_paving(id))
  toasts.show("Deleted the repaving. Undo brings it back.")
}

pub view PavingPanel(plan: StreetPlan, paving: Paving) {
  live cutting = plan.bookings().filter(it => no_dig.cuts_into(it.job, it.open, paving))

  <article class="stack" aria-label="Repaving">
    <PanelHeading title="Repaving of {plan.street.name}">
      {words.stretch(paving.stretch)}
    </PanelHeading>
    <dl>
      <dt>"Repaving"</dt>
      <dd>{words.dates(no_dig.repaving_days(paving))}</dd>
      <dt>"No digging"</dt>
      <dd>{words.dates(no_dig.no_dig_days(paving))}</dd>
    </dl>
    if @cutting.is_empty() { <p class="saving">"No dig cuts into it."</p> }
    for booking in @cutting key booking.job.id {
      <button class="plain cutter" on.click={focus.go_to(:job(booking.job.id))}>
        <JobCode job={booking.job}/>
        <span class="title">{booking.job.title}</span>
        if booking.flags.has(paving) {
          <span class="badge danger">"Flagged"</span>
        } else {
          <span class="badge success">"Exempt"</span>
        }
      </button>
    }
    <footer class="row">
      <button class="small" on.click={forms.open(:paving(plan.street, paving))}>
        <Icon name={icons.pencil}/>"Edit repaving"
      </button>
      <button class="small ghost" on.click={delete(paving.id)}>
        <Icon name={icons.trash_2}/>"Delete repaving"
      </button>
    </footer>
  </article>
}
