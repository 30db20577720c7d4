// What the clerk is looking at.
import ../rules/days
import ./desk

// The calendar opens at the next job that's due, or else at the present.
fn first_year() -> Int {
  coming = desk.saved.jobs().map(job => job.pencilled).filter(day => day >= desk.today)
  days.date_of(coming.min() else desk.today).year
}

pub var year = first_year()
pub live window = days.year(@year)

pub var selected_job: Int? = none

pub fn select(job_id: Int?) { @selected_job = job_id }

pub fn show_day(day: Int) { show_year(days.date_of(day).year) }

pub fn show_year(number: Int) { @year = number.clamp(days.first_year, days.last_year) }
