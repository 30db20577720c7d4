// The rules count in whole days from 1 January 1970, so that moving a job is plain addition.
import time
import ./span { Span }

pub const first_year = 2000
pub const last_year = 2099

// The first day of `first_year`, and the last day of `last_year`.
pub const first_day = 10_957
pub const last_day = 47_481

pub type Day = Int where first_day <= it <= last_day

pub fn date_of(day: Int) -> time.Date { time.Date.from_day_number(day) }

pub fn day_of(year: Int, month: Int, day: Int) -> Int {
  date = time.Date.of(year, month, day) else panic("there's no such date")
  date.day_number()
}

pub fn year(number: Int) -> Span {
  Span { from: day_of(number, 1, 1), to: day_of(number + 1, 1, 1) }
}

pub fn months(number: Int) -> List<Span> {
  List.filled_by(12, i => {
    to = if i == 11 { year(number).to } else { day_of(number, i + 2, 1) }
    Span { from: day_of(number, i + 1, 1), to }
  })
}

expect months(2028).map(it => it.size()) == [31, 29, 31, 30, 31, 30, 31, 31, 30, 31, 30, 31]
expect day_of(first_year, 1, 1) == first_day
expect day_of(last_year, 12, 31) == last_day
