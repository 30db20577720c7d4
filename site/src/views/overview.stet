// What needs the clerk's attention, which the side panel shows while nothing is selected.
import icons { Icon }
import ../rules/moves { Handle }
import ../rules/warnings { Warning }
import ../state/advisor
import ../state/desk
import ../state/focus
import ../state/forms
import ./job_code { JobCode }
import ./suggestion_list { SuggestionList }

pub view Overview() {
  <div class="overview">
    <p class="muted">
      if desk.is_first_visit {
        "This town is made up, and the Office menu starts your own. "
      }
      "Drag a job along its street, or click it to see its trench. "
      <button class="link" on.click={forms.open(:help)}>"How it works"</button>
    </p>
    for kind in Warning.all { <Concern kind={kind}/> }
    <header>
      <h2>"Suggestions"</h2>
      if advisor.suggestions.size > 1 {
        <button class="small" on.click={advisor.apply_all()}>
          <Icon name={icons.wand_sparkles}/>"Coordinate them all"
        </button>
      }
    </header>
    if advisor.suggestions.is_empty() {
      <p class="settled">
        "Nothing was found that would save money, clear a flag, or mend a clash or a leeway without doing harm."
      </p>
    } else {
      <SuggestionList suggestions={advisor.suggestions}/>
    }
  </div>
}

view Concern(kind: Warning) {
  live bookings = warnings.listed(kind, desk.plans, desk.today)

  if not @bookings.is_empty() {
    <div class="concern" data-warning={kind} role="group" aria-label={kind.heading}>
      <b>{kind.heading}</b>
      for booking in @bookings key booking.job.id {
        <button
          class="plain"
          aria-label="Show {booking.job.code()}"
          on.click={focus.go_to(Handle.job(booking.job.id))}
        >
          <JobCode job={booking.job}/>
        </button>
      }
    </div>
  }
}
