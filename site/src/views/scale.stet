// Turns days and metres into percentages of the box that they're drawn in.
import ../rules/span { Span }

pub data Extent { start: F64, size: F64 }

pub fn percent(point: Int, whole: Span) -> F64 {
  100.0 * F64(point.clamp(whole.from, whole.to) - whole.from) / F64(whole.size())
}

// Whatever lies outside `whole` is cut off.
pub fn extent(part: Span, whole: Span) -> Extent {
  start = percent(part.from, whole)
  Extent { start, size: percent(part.to, whole) - start }
}

expect extent(Span { from: 0, to: 20 }, Span { from: 10, to: 50 })
  == Extent { start: 0.0, size: 25.0 }
