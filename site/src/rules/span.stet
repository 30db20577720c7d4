// A run of metres along a street, or a run of days. It has `from` and stops short of `to`, so two
// spans that meet end to end have nothing in common.
pub data Span { from: Int, to: Int } where from < to

pub fn Span.size(self) -> Int { @to - @from }

pub fn Span.has(self, point: Int) -> Bool { @from <= point < @to }

pub fn Span.covers(self, other: Span) -> Bool {
  claim result == every point in other.from..other.to { @has(point) }

  @from <= other.from and other.to <= @to
}

pub fn Span.overlaps(self, other: Span) -> Bool {
  claim result == (@has(other.from) or other.has(@from))

  @from < other.to and other.from < @to
}

// The part that both spans have, if there is one.
pub fn Span.common(self, other: Span) -> Span? {
  claim (result is none) == not @overlaps(other)
  claim if result is some(both) {
    every point: Int { both.has(point) == (@has(point) and other.has(point)) }
  }

  if not @overlaps(other) { return none }
  Span { from: max(@from, other.from), to: min(@to, other.to) }
}

// The shortest span that covers both.
pub fn Span.hull(self, other: Span) -> Span {
  Span { from: min(@from, other.from), to: max(@to, other.to) }
}

// Whether the spans overlap, or have no more than `gap` between them.
pub fn Span.is_within(self, gap: Int, other: Span) -> Bool {
  other.from - @to <= gap and @from - other.to <= gap
}

pub fn Span.shifted(self, amount: Int) -> Span { Span { from: @from + amount, to: @to + amount } }

// Joins the spans that overlap or meet, so that no point is in two of them.
pub fn union(spans: [Span]) -> List<Span> {
  var joined = List<Span>()
  for next in spans.sorted_by(it => it.from) {
    if joined.last() is some(last) and next.from <= last.to {
      joined[joined.size - 1] = Span { from: last.from, to: max(last.to, next.to) }
    } else {
      joined.push(next)
    }
  }

  joined
}

test "a union counts each point once" (ends: List<(u8, u8)>) {
  spans = ends.map(((from, size)) => Span { from, to: Int(from) + size + 1 })
  points = List.filled_by(512, point => point)
  expect union(spans).sum(it => it.size()) == points.count(p => spans.any(it => it.has(p)))
}

test "spans that meet end to end don't overlap" {
  first = Span { from: 0, to: 10 }
  expect first.common(Span { from: 10, to: 20 }) is none
  expect first.common(Span { from: 9, to: 20 }) == Span { from: 9, to: 10 }
}
