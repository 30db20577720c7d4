import ../rules/moves
import ../state/drag
import ../state/focus
import ./job_panel { JobPanel }
import ./overview { Overview }
import ./paving_panel { PavingPanel }

pub view SidePanel() {
  <aside class="panel" tabindex="-1">
    if focus.selected is some(handle)
        and drag.plans.first_where(it => moves.footprint(it, handle) is not none) is some(plan) {
      match handle {
        :job(id) | :opening(id) => <JobPanel key={id} plan={plan} job_id={id}/>
        :paving(id) => for paving in plan.street.pavings {
          if paving.id == id { <PavingPanel plan={plan} paving={paving}/> }
        }
      }
    } else {
      <Overview/>
    }
  </aside>
}
