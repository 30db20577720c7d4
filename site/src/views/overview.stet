// What needs the clerk's attention, which the side panel shows while nothing is selected.
import icons { Icon }
import ../rules/clashes
import ../rules/misfits
import ../rules/moves { Handle }
import ../rules/plan { Booking }
import ../state/advisor
import ../state/desk
import ../state/focus
import ../state/forms
import ./job_code { JobCode }
import ./suggestion_list { SuggestionList }

pub view Overview() {
  live bookings = desk.plans.flat_map(it => it.bookings())
  live clashing = desk.plans.flat_map(it => clashes.among(it.bookings()))

  <div class="overview">
    <p class="muted">
      if desk.is_first_visit {
        "This town is made up, and the Office menu starts your own. "
      }
      "Drag a job along its street, or click it to see its trench. "
      <button class="link" on.click={forms.open(:help)}>"How it works"</button>
    </p>
    <Concern
      kind="cutting"
      label="Flagged for new surface"
      bookings={@bookings.filter(it => not it.flags.is_empty())}
    />
    <Concern kind="clashing" label="Clashing with another job" bookings={@clashing}/>
    <Concern
      kind="stretched"
      label="Moved past their leeway"
      bookings={@bookings.filter(it => it.is_past_leeway() and not it.job.is_issued())}
    />
    <Concern
      kind="passed"
      label="Proposed start has passed"
      bookings={plan.passed_starts(desk.plans, desk.today)}
    />
    <Concern
      kind="misfit"
      label="Permit doesn't fit the repaving"
      bookings={desk.plans.flat_map(it => misfits.among(it))}
    />
    <header>
      <h2>"Suggestions"</h2>
      if advisor.suggestions.size > 1 {
        <button class="small" on.click={advisor.apply_all()}>
          <Icon name={icons.wand_sparkles}/>"Coordinate them all"
        </button>
      }
    </header>
    if advisor.suggestions.is_empty() {
      <p class="settled">
        "Nothing was found that would save money, clear a flag, or mend a clash or a leeway without doing harm."
      </p>
    } else {
      <SuggestionList suggestions={advisor.suggestions}/>
    }
  </div>
}

view Concern(kind: Literal, label: Str, bookings: [Booking]) {
  if not bookings.is_empty() {
    <div class="concern {kind}" role="group" aria-label={label}>
      <b>{label}</b>
      for booking in bookings key booking.job.id {
        <button
          class="plain"
          aria-label="Show {booking.job.code()}"
          on.click={focus.go_to(Handle.job(booking.job.id))}
        >
          <JobCode job={booking.job}/>
        </button>
      }
    </div>
  }
}
