// Every job in every year, to search and sort.
import fields
import time
import extra/data_table { DataTable, column }
import ../rules/applicants { Applicants }
import ../rules/days
import ../rules/moves { Handle }
import ../rules/plan { Booking, Dig }
import ../rules/words
import ../state/desk
import ../state/focus

table Status  | label: Str    | tone: Literal {
  flagged     | "Flagged"     | "danger"
  past_leeway | "Past leeway" | "warning"
  exempt      | "Exempt"      | "hue-1"
  sharing     | "Sharing"     | "success"
  unshared    | "Alone"       | "muted"
}

data Row {
  id: Int,
  job: Text,
  applicant: Text,
  street: Text,
  stretch: Text,
  depth: Int,
  start: time.Date,
  shift: Int,
  charge: Int,
  status: Status,
  mark: Text,
  permit: Text,
}

Row is fields.Fields

fn status(booking: Booking, dig: Dig) -> Status {
  if booking.is_flagged() { return :flagged }
  if booking.is_past_leeway() { return :past_leeway }
  if not booking.job.exemptions.is_empty() { return :exempt }
  if dig.opening.is_shared() { :sharing } else { :unshared }
}

fn row(booking: Booking, dig: Dig, street: Str, applicants: Applicants) -> Row {
  job = booking.job
  Row {
    id: job.id,
    job: "{job.code()} {job.title}",
    applicant: applicants.name_for(job),
    street,
    stretch: words.stretch(job.stretch),
    depth: job.depth,
    start: days.date_of(booking.turn.from),
    shift: booking.shift(),
    charge: booking.charge,
    status: status(booking, dig),
    mark: if job.digs_alone { "Digs alone" } else { "None" },
    permit: if job.is_issued() { "Issued" } else { "Not issued" },
  }
}

live on_file = Applicants(desk.saved.streets)

live rows = desk.plans.flat_map(plan => {
  plan.digs.flat_map(
    dig => dig.bookings.map(booking => row(booking, dig, plan.street.name, @on_file))
  )
})

pub view JobsPage() {
  live statuses = Status.all.map(it => data_table.FilterOption { value: it.name, label: it.label })
  live columns = [
    column("job", "Job"),
    column("applicant", "Applicant", filter: true),
    column("street", "Street", filter: true),
    column("stretch", "Stretch", sortable: false, searchable: false),
    column("depth", "Depth", numeric: true, searchable: false),
    column("start", "Starts", searchable: false),
    column("shift", "Change", searchable: false),
    column("charge", "Resurfacing", numeric: true, searchable: false),
    column("status", "Status", filter: true, options: @statuses),
    column("mark", "Mark", filter: true, searchable: false),
    column("permit", "Permit", filter: true, searchable: false),
  ]

  live table = data_table.table(@rows, it => "{it.id}", @columns, default_sort: "start")

  <section class="panel" aria-label="All jobs">
    <DataTable table={@table} label="All jobs" empty="There are no jobs yet.">
      view cell(it, field) {
        match field {
          "job" => <button class="link" on.click={focus.go_to(Handle.job(it.id))}>{it.job}</button>
          "depth" => "{words.depth(it.depth)}"
          "start" => "{words.date(it.start.day_number())}"
          "shift" => "{words.shift(it.shift)}"
          "charge" => "{words.money(it.charge)}"
          "status" => <span class="badge {it.status.tone}">{it.status.label}</span>
          else => "{@table.cell_text(it, field)}"
        }
      }
    </DataTable>
  </section>
}
