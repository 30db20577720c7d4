// Everything about one job: its dates, its flags and the trench that it's in.
import icons { Icon }
import time
import widgets/toasts
import ../rules/adjustments { Adjustment }
import ../rules/days { Day }
import ../rules/plan { Booking, StreetPlan }
import ../rules/waivers
import ../rules/warnings/clashes
import ../rules/warnings/leeways
import ../rules/warnings/misfits
import ../rules/warnings/passed_starts
import ../rules/words
import ../rules/works { Job }
import ../state/advisor
import ../state/desk
import ../state/drag
import ../state/forms
import ../state/focus
import ./mark_card { MarkCard }
import ./no_dig_notices { NoDigNotices }
import ./panel_heading { PanelHeading }
import ./permit_card { PermitCard }
import ./suggestion_list { SuggestionList }
import ./trench_card { TrenchCard }

fn delete(job: Job) {
  (id, code) = (job.id, job.code())
  if desk.attempt(it => it.remove_job(id)) { toasts.show("Deleted {code}. Undo brings it back.") }
}

pub view JobPanel(plan: StreetPlan, job_id: Int) {
  if plan.booking(job_id) is some(booking) and plan.dig_with(job_id) is some(dig) {
    job = booking.job
    <article aria-label="Job {job.code()}">
      <PanelHeading title={job.title} job={job}>
        {job.applicant}
        <br/>
        "{plan.street.name}, {words.stretch(job.stretch)}, {words.depth(job.depth)} deep"
      </PanelHeading>
      <Dates booking={booking}/>
      for other in clashes.find(booking, plan.bookings()) key other.job.id {
        <p class="alert warning clash">{clashes.warning(other)}</p>
      }
      <NoDigNotices booking={booking} street={plan.street}/>
      if waivers.notice(job, booking.metres_waived) is some(text) {
        <p class="alert success waiver">{text}</p>
      }
      if misfits.warning(booking, plan.street.pavings) is some(text) {
        <p class="alert warning misfit">{text}</p>
      }
      suggestions = advisor.suggestions.filter(it => it.involves(job_id) or it.helped.has(job))
      if not suggestions.is_empty() and drag.outline is none {
        <SuggestionList suggestions={suggestions}/>
      }
      <MarkCard job={job}/>
      <PermitCard dig={dig} street_id={plan.street.id}/>
      <TrenchCard dig={dig} street={plan.street}/>
      <footer class="row">
        <button
          class="small"
          disabled={job.is_issued()}
          on.click={forms.open(:job(plan.street.id, job))}
        >
          <Icon name={icons.pencil}/>"Edit job"
        </button>
        <button class="small ghost" disabled={job.is_issued()} on.click={delete(job)}>
          <Icon name={icons.trash_2}/>"Delete job"
        </button>
      </footer>
    </article>
  }
}

view Dates(booking: Booking) {
  var wanted: time.Date? = none
  live job = booking.job

  fn move_to(day: Day) {
    desk.adjust([Adjustment.move_job(@job.id, day)])
    focus.go_to(:job(@job.id))
  }

  fn submit() {
    move_to(Day.of((@wanted else return).day_number()) else return)
    @wanted = none
  }

  <section aria-label="Dates">
    <p class="dates"><b>{words.dates(booking.turn)}</b>", {words.shift(booking.shift())}"</p>
    <p class="muted request">
      "Asked for {words.date(@job.requested)}, "
      if @job.leeway == 0 {
        "and can't move."
      } else {
        "give or take {words.day_count(@job.leeway)}."
      }
      if @job.pencilled != @job.requested and not @job.is_issued() {
        " "
        <button class="link" on.click={move_to(@job.requested)}>"Put it back"</button>
      }
    </p>
    if @job.pencilled != booking.turn.from {
      <p class="muted turn-note">
        "It was put on {words.short_date(@job.pencilled)}, and takes its turn in the shared opening."
      </p>
    }
    if passed_starts.warning(booking, desk.today) is some(text) {
      <p class="alert warning passed">{text}</p>
    }
    if leeways.warning(booking) is some(text) { <p class="alert warning">{text}</p> }
    <form on.submit={submit()}>
      <input
        type="date"
        aria-label="New start"
        min={days.date_of(days.first_day)}
        max={days.date_of(days.last_day)}
        disabled={@job.is_issued()}
        value={edit @wanted}
      />
      <button class="small" disabled={@wanted is none or @job.is_issued()}>"Move there"</button>
    </form>
  </section>
}
