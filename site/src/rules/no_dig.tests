import ./helpers { day_span, day_zero, job, leak_exemption, paving }

// It's repaved from 11 to 20 April 2027, and can be dug again on 21 April 2028.
const repaved = paving(7, 100, 200, 100)

test "the no-dig period runs for calendar months from the day after repaving" {
  expect no_dig_days(repaved).from == days.day_of(2027, 4, 21)
  expect no_dig_days(repaved).to == days.day_of(2028, 4, 21)
}

test "a period that would end on 31 February ends with the month" {
  short = Paving { ..repaved, start: days.day_of(2027, 1, 21), no_dig_months: 1 }
  expect no_dig_days(short).to == days.day_of(2027, 2, 28)
}

test "the latest repaving that can be entered has a no-dig period" {
  latest = Paving { ..repaved, start: days.last_day, work_days: 365, no_dig_months: 120 }
  expect no_dig_days(latest).to == days.day_of(2110, 12, 31)
}

test "a dig is flagged from the first day of repaving to the last of the no-dig period" {
  dig = job(1, 150, 160)
  free_again = days.day_of(2028, 4, 21) - day_zero
  expect flags(dig, day_span(90, 100), [repaved]) == []
  expect flags(dig, day_span(90, 101), [repaved]) == [repaved]
  expect flags(dig, day_span(free_again - 1, free_again + 5), [repaved]) == [repaved]
  expect flags(dig, day_span(free_again, free_again + 5), [repaved]) == []
}

test "a dig next to the new surface isn't flagged" {
  expect flags(job(1, 0, 100), day_span(120, 130), [repaved]) == []
  expect flags(job(1, 0, 101), day_span(120, 130), [repaved]) == [repaved]
}

test "an exemption covers only the project that it names" {
  other = paving(8, 0, 150, 50)
  dig = Job { ..job(1, 120, 130), exemptions: [leak_exemption(7)] }
  expect flags(dig, day_span(120, 130), [repaved, other]) == [other]
}
