// What the clerk is looking at.
import ../rules/days
import ../rules/moves { Handle }
import ./desk

// The calendar opens at the next job that's due, or else at the present.
fn first_year() -> Int {
  coming = desk.saved.jobs().map(job => job.pencilled).filter(day => day >= desk.today)
  days.date_of(coming.min() else desk.today).year
}

pub table Screen | label: Str {
  calendar       | "Calendar"
  jobs           | "Jobs"
  comparison     | "Comparison"
  letters        | "Letters"
}

pub var screen = Screen.calendar

pub fn show_screen(chosen: Screen) { @screen = chosen }

pub var year = first_year()
pub live window = days.year(@year)

pub var selected: Handle? = none

// Selecting an opening shows its lead.
pub live selected_job: Int? = match @selected {
  some(:job(id)) | some(:opening(id)) => some(id)
  else => none
}

pub fn select(handle: Handle?) {
  if handle != @selected { Window.scroll("side-panel", 0, 0) }
  @selected = handle
}

// Selects something, and turns to its year on the calendar.
pub fn go_to(handle: Handle) {
  select(handle)
  @screen = :calendar
  period = (desk.footprint(handle) else return).period
  if not period.overlaps(@window) { show_year(days.date_of(period.from).year) }
  scroll_to_selection()
}

pub fn scroll_to_selection() {
  handle = @selected else return
  match handle {
    :job(id) | :opening(id) => Window.scroll_into_view("job-{id}")
    :paving(id) => Window.scroll_into_view("paving-{id}")
  }
}

pub fn show_year(number: Int) { @year = number.clamp(days.first_year, days.last_year) }

pub fn start_over() {
  (@screen, @year, @selected) = (:calendar, first_year(), none)
}
