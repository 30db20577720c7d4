import ../rules/moves
import ../state/drag
import ../state/focus
import ./job_panel { JobPanel }
import ./overview { Overview }
import ./paving_panel { PavingPanel }

pub view SidePanel() {
  live street_plan = drag.plans.first_where(plan => {
    focus.selected is some(handle) and moves.footprint(plan, handle) is not none
  })

  <aside
    id="side-panel"
    class="panel"
    class.has-selection={@street_plan is not none}
    class.tucked={drag.is_dragging}
    tabindex="-1"
  >
    if focus.selected is some(handle) and @street_plan is some(plan) {
      match handle {
        :job(id) | :opening(id) => <JobPanel key={id} plan={plan} job_id={id}/>
        :paving(id) => for paving in plan.street.pavings {
          if paving.id == id { <PavingPanel plan={plan} paving={paving}/> }
        }
      }
    } else {
      <Overview/>
    }
  </aside>
}
