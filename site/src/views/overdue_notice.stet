// A reminder of the openings that have begun without a permit.
import ../rules/permits
import ../rules/warnings
import ../state/desk
import ../state/drag

pub view OverdueNotice() {
  // Its counts follow a drag, but it comes and goes only at the drop, since that shifts the lanes.
  live is_shown = not permits.overdue(desk.plans, desk.today).is_empty()
  live overdue = permits.overdue(drag.plans, desk.today)

  // An opening begins no later than its jobs do, so the offer includes all of these.
  live passed = warnings.listed(:passed_start, drag.plans, desk.today).size

  fn issue() {
    shown = copy @overdue
    desk.attempt(it => permits.issue(edit it, shown))
  }

  if @is_shown {
    is_one = @overdue.size == 1
    <div class="alert warning overdue">
      <div class="message">
        <p>
          "{@overdue.size.with_noun("opening", "openings")} began before today and "
          if is_one { "isn't issued." } else { "aren't issued." }
        </p>
        if @passed > 0 {
          <b class="includes">
            "That includes {@passed.with_noun("job", "jobs")} whose proposed start has passed."
          </b>
        }
      </div>
      <button class="small" on.click={issue()}>
        if is_one { "Issue its permit" } else { "Issue their permits" }
      </button>
    </div>
  }
}
