import ../state/drag
import ../state/focus
import ./job_panel { JobPanel }

pub view SidePanel() {
  live open_on =
    drag.plans.first_where(plan => plan.street.jobs.any(it => it.id == focus.selected_job))

  <aside class="panel" tabindex="-1">
    if @open_on is some(plan) and focus.selected_job is some(id) {
      <JobPanel key={id} plan={plan} job_id={id}/>
    } else {
      <p class="muted">"Drag a job along its street, or click it to see its trench."</p>
    }
  </aside>
}
