// A reminder of the openings that have begun without a permit.
import ../rules/permits
import ../state/desk

pub view OverdueNotice() {
  live overdue = permits.overdue(desk.plans, desk.today)

  fn issue() {
    shown = copy @overdue
    desk.attempt(it => permits.issue(edit it, shown))
  }

  if not @overdue.is_empty() {
    is_one = @overdue.size == 1
    <div class="alert warning overdue">
      <p>
        "{@overdue.size.with_noun("opening", "openings")} began before today and "
        if is_one { "isn't issued." } else { "aren't issued." }
      </p>
      <button class="small" on.click={issue()}>
        if is_one { "Issue its permit" } else { "Issue their permits" }
      </button>
    </div>
  }
}
