// The plan beside what would happen if every job dug alone on the dates that it asked for.
import extra/data_table { column }
import ../rules/comparison
import ../rules/span { Span }
import ../rules/words
import ../state/desk
import ../state/focus
import ./calendar { Months, YearPicker }
import ./scale

pub view ComparisonPage() {
  <div class="comparison">
    <section class="panel" aria-label="By street">
      <h2>"By street"</h2>
      <p class="muted">"“Alone” is each job in its own trench, on the dates that it asked for."</p>
      <StreetTable/>
    </section>
    <section class="panel" aria-label="By applicant">
      <h2>"By applicant"</h2>
      <p class="muted">
        "Each length of trench is paid for in equal parts by the jobs that lie in it, unless it's waived. A job whose new dates miss a waiver can pay more than it would alone."
      </p>
      <ApplicantTable/>
    </section>
    <section class="panel closures" aria-label="Closures">
      <header><h2>"When each street is closed for digging"</h2><YearPicker/></header>
      <Closures/>
    </section>
  </div>
}

view StreetTable() {
  live columns = [
    column("street", "Street"),
    column("baseline_days", "Days alone", numeric: true),
    column("planned_days", "Days planned", numeric: true),
    column("baseline_cost", "Cost alone", numeric: true),
    column("planned_cost", "Cost planned", numeric: true),
    column("saving", "Saved", numeric: true),
  ]

  live rows = desk.plans.map(plan => comparison.street_row(plan, desk.saved.policy))
  live table = data_table.table(@rows, row => "{row.id}", @columns, is_paged: false)

  <data_table.Table table={@table} label="Streets" empty="There are no streets yet.">
    view cell(row, field) {
      match field {
        "baseline_cost" => "{words.money(row.baseline_cost)}"
        "planned_cost" => "{words.money(row.planned_cost)}"
        "saving" => <Saving cents={row.saving}/>
        else => "{@table.cell_text(row, field)}"
      }
    }
  </data_table.Table>
}

view ApplicantTable() {
  live columns = [
    column("applicant", "Applicant"),
    column("jobs", "Jobs", numeric: true),
    column("moved", "Dates changed", numeric: true),
    column("baseline_cost", "Cost alone", numeric: true),
    column("planned_cost", "Cost planned", numeric: true),
    column("saving", "Saved", numeric: true),
  ]

  live rows = comparison.applicant_rows(desk.plans, desk.saved.policy)
  live table = data_table.table(@rows, row => row.applicant, @columns, is_paged: false)

  <data_table.Table table={@table} label="Applicants" empty="There are no jobs yet.">
    view cell(row, field) {
      match field {
        "baseline_cost" => "{words.money(row.baseline_cost)}"
        "planned_cost" => "{words.money(row.planned_cost)}"
        "saving" => <Saving cents={row.saving}/>
        else => "{@table.cell_text(row, field)}"
      }
    }
  </data_table.Table>
}

view Saving(cents: Int) {
  <span class.saving={cents > 0} class.danger={cents < 0}>
    if cents < 0 { "Loss: " }
    {words.money(cents)}
  </span>
}

view Closures() {
  <div class="chart">
    <Months/>
    for i, planned in desk.plans key planned.street.id {
      <div class="street" role="group" aria-label={planned.street.name}>
        <b>{planned.street.name}</b>
        <Strip kind="baseline" label="Alone" closures={desk.baselines[i].closures()}/>
        <Strip kind="planned" label="Planned" closures={planned.closures()}/>
      </div>
    }
  </div>
}

view Strip(kind: Literal, label: Str, closures: [Span]) {
  <small>{label}</small>
  <div class="strip {kind}">
    for closure in closures key closure.from {
      if not closure.overlaps(focus.window) { continue }
      across = scale.extent(closure, focus.window)
      <i
        role="img"
        tabindex="0"
        aria-label={words.dates(closure)}
        data-tip={words.dates(closure)}
        style.left="{across.start}%"
        style.width="{across.size}%"
      ></i>
    }
  </div>
}
