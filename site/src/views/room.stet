// Finds room for a label among the things that are already drawn. It all goes by pixels.

pub data Rect { left: F64, top: F64, width: F64, height: F64 }

// A label that's further away than this is hard to match with its block.
const longest_reach = 120.0
const gap = 5.0

pub fn Rect.right(self) -> F64 { @left + @width }

pub fn Rect.bottom(self) -> F64 { @top + @height }

pub fn Rect.area(self) -> F64 { @width * @height }

pub fn Rect.middle(self) -> (F64, F64) { (@left + @width / 2.0, @top + @height / 2.0) }

pub fn Rect.overlaps(self, other: Rect) -> Bool {
  @left < other.right()
    and other.left < @right()
    and @top < other.bottom()
    and other.top < @bottom()
}

// Another size, around the same middle.
pub fn Rect.resized(self, width: F64, height: F64) -> Rect {
  (x, y) = @middle()
  Rect { left: x - width / 2.0, top: y - height / 2.0, width, height }
}

// Its point that's nearest to this one.
pub fn Rect.nearest(self, point: (F64, F64)) -> (F64, F64) {
  (point.0.clamp(@left, @right()), point.1.clamp(@top, @bottom()))
}

// Slides the label sideways until it's clear of everything.
fn slid(take label: Rect, taken: [Rect], is_rightward: Bool) -> Rect {
  while taken.first_where(it => it.overlaps(label)) is some(met) {
    label.left = if is_rightward { met.right() + gap } else { met.left - gap - label.width }
  }

  label
}

fn held_in(label: Rect, track: Rect) -> Rect {
  left = label.left.clamp(track.left, track.right() - label.width)
  Rect { ..label, left, top: label.top.clamp(track.top, track.bottom() - label.height) }
}

// The free place that's nearest to `owner`, and level with it if it can be. If there's no room
// within reach, the label goes just after its owner all the same.
pub fn place(width: F64, height: F64, owner: Rect, taken: [Rect], track: Rect) -> Rect {
  centred = held_in(owner.resized(width, height), track)
  in_reach = owner.resized(owner.width + 2.0 * (longest_reach + width), 2.0 * track.height)
  near = taken.filter(it => it.overlaps(in_reach)) + [owner]
  var best = held_in(Rect { ..centred, left: owner.right() + gap }, track), least = longest_reach
  for step in 0..=32 {
    // The rows are half a label apart, and are tried above and below in turn.
    drop = F64(if step % 2 == 0 { step / 2 } else { -(step + 1) / 2 }) * (height + 1.0) / 2.0
    if drop.abs() >= least { break }
    start = held_in(Rect { ..centred, top: centred.top + drop }, track)
    in_row = near.filter(it => it.top < start.bottom() and start.top < it.bottom())
    for is_rightward in [true, false] {
      label = slid(start, in_row, is_rightward)
      distance = max(0.0, max(label.left - owner.right(), owner.left - label.right())) + drop.abs()
      if distance < least - 1.0 and label == held_in(label, track) {
        (best, least) = (label, distance)
      }
    }
  }

  best
}
