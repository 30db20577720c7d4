// How dates, lengths and money are written, on the page and in letters.
import zone
import ./days
import ./span { Span }

fn format_day(pattern: Str, day: Int) -> Text {
  zone.format(pattern, days.date_of(day).start_of_day())
}

pub fn date(day: Int) -> Text { format_day("%-d %b %Y", day) }

pub fn short_date(day: Int) -> Text { format_day("%-d %b", day) }

pub fn month(day: Int) -> Text { format_day("%b", day) }

// People name the last day of a period, and not the day after it.
pub fn dates(period: Span) -> Text {
  last = period.to - 1
  if last == period.from { return date(last) }
  is_one_year = days.date_of(period.from).year == days.date_of(last).year
  "{if is_one_year { short_date(period.from) } else { date(period.from) }} – {date(last)}"
}

pub fn day_count(count: Int) -> Text { count.with_noun("day", "days") }

pub fn shift(count: Int) -> Text {
  if count == 0 { return "as requested" }
  "{day_count(count.abs())} {if count < 0 { "earlier" } else { "later" }}"
}

pub fn metres(length: Int) -> Text { "{length.with_commas()} m" }

pub fn stretch(along: Span) -> Text { "{along.from.with_commas()}–{metres(along.to)}" }

pub fn depth(centimetres: Int) -> Text { "{centimetres / 100}.{(centimetres % 100).zero_pad(2)} m" }

pub fn money(cents: Int) -> Text {
  sign = if cents < 0 { "−" } else { "" }
  "{sign}${(cents.abs() / 100).with_commas()}.{(cents.abs() % 100).zero_pad(2)}"
}

pub fn list(items: [Text]) -> Text {
  if items.size <= 1 { return items.join("") }
  "{items[..items.size - 1].join(", ")} and {items[items.size - 1]}"
}

expect money(123_456_705) == "$1,234,567.05" and money(-5) == "−$0.05"
expect depth(105) == "1.05 m"
expect shift(-1) == "1 day earlier" and shift(2) == "2 days later"
expect list(["A", "B", "C"]) == "A, B and C" and list(["A"]) == "A"

test "a period names its last day, and both years if it has two" {
  eve = days.day_of(2027, 12, 31)
  expect dates(Span { from: eve, to: eve + 1 }) == "31 Dec 2027"
  expect dates(Span { from: eve - 1, to: eve + 1 }) == "30 Dec – 31 Dec 2027"
  expect dates(Span { from: eve, to: eve + 2 }) == "31 Dec 2027 – 1 Jan 2028"
}
