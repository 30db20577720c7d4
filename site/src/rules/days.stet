// The rules count in whole days from 1 January 1970, so that moving a job is plain addition.
import time

pub const first_year = 2000
pub const last_year = 2099

// The first day of `first_year`, and the last day of `last_year`.
pub const first_day = 10_957
pub const last_day = 47_481

pub type Day = Int where first_day <= it <= last_day

pub fn date_of(day: Int) -> time.Date { time.Date.from_day_number(day) }

pub fn day_of(year: Int, month: Int, day: Int) -> Int {
  date = time.Date.of(year, month, day) else panic("there's no such date")
  date.day_number()
}

expect day_of(first_year, 1, 1) == first_day
expect day_of(last_year, 12, 31) == last_day
